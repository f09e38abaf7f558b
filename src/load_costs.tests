// Each load's distance and cost, through the routes.
import keys
import tasks
import server/scenarios { Reply }
import ./earth/soil { Volume }
import ./priced_scene { bund, bund_area, pit_area, quarry, quarry_area, surplus_site, till, works }
import ./scene { TestSite, Trip, hill, with_server }
import ./test_area { TestArea }

with scenarios
with Keys, KeyChecks = scene.fake_keys()

// Its quarry has a fee for clay alone.
fn site_without_rate() -> TestSite {
  site = surplus_site()
  site.revise(quarry, clay_quarry)
  site
}

const clay_quarry = quarry_area.charging([("clay", 8)])

fn site_with_rate() -> TestSite {
  site = site_without_rate()
  site.set_rate(0.5)
  site
}

// The load's ticket names the two areas, as in T1-3.
fn TestSite.carry(self, loose: Volume, from: Int, to: Int) -> Reply {
  reply = @haul(Trip { ticket: "T{from}-{to}", from, to, loose })
  expect reply.status() == 201
  reply
}

fn TestSite.loads(self, query: Str = "") -> Reply { @engineer.get("/sites/1/loads{query}") }

// Each load's `distance_m` and `cost`, with a space between them.
fn figures(page: Reply) -> List<Text> {
  List.filled_by(
    page.int_at("items.size"),
    i => "{page.int_at("items.{i}.distance_m")} {page.json_at("items.{i}.cost")}",
  )
}

test "a load has its distance, in its reply and in the list, and no cost until there's a rate" {
  with_server(() => {
    site = site_without_rate()
    shown =
      `{"id":1,"hauler_id":3,"ticket":"T1-3","from_area_id":1,"to_area_id":3,"loose_m3":12.50,`
        + `"left_at":"2027-02-01T08:00:00.000Z","arrived_at":"2027-02-01T08:20:00.000Z","distance_m":1000}`
    expect site.carry(12.5, hill, bund).body == shown
    expect site.loads().json_at("items.0") == shown
    expect site.hauler.get("/sites/1/loads").json_at("items.0") == shown

    site.set_rate(0.5)
    expect site.loads().json_at("items.0") == shown.replace("}", `,"cost":6.25}`)
  })
}

test "a load has the distance of the forecast's haul, disposal or order between its areas" {
  with_server(() => {
    site = site_with_rate()
    pit = site.add_area(pit_area)
    site.revise(quarry, quarry_area.at(77, 4000).charging([("contaminated", 8)]))
    site.revise(bund, TestArea { ..bund_area, y: 45, design_m3: 2000 }.forbidding(["contaminated"]))
    for (from, to) in [(hill, bund), (works, quarry), (pit, bund)] { _ = site.carry(1, from, to) }

    forecast = site.forecast()
    for i, (line, metres) in [
      ("hauls.0", 1001),
      ("to_dispose.0", 4954),
      ("to_buy.0.orders.0", 2196),
    ] {
      expect forecast.int_at("{line}.distance_m") == metres
      expect site.loads().int_at("items.{i}.distance_m") == metres
    }
  })
}

test "the list follows an area that's moved, and a retry still gets its first reply" {
  with_server(() => {
    site = site_without_rate()
    hauler = site.hauler.with_header("idempotency-key", "k")
    body = Trip { from: hill, to: quarry }.body()
    first = hauler.post("/sites/1/loads", body)
    expect first.int_at("distance_m") == 4000

    site.revise(quarry, clay_quarry.at(0, 1000))
    expect hauler.post("/sites/1/loads", body).body == first.body
    expect site.loads().int_at("items.0.distance_m") == 1000
  })
}

test "a load has the same figures however it's listed" {
  with_server(() => {
    site = site_with_rate()
    heap = site.add_area(TestArea.stockpile("Heap", till).at(100, 100))
    _ = site.carry(10, hill, heap)
    _ = site.carry(10, heap, bund)
    (to_heap, from_heap) = ("141 0.71", "906 4.53")
    expect figures(site.loads(each("", "?area_id={heap}"))) == [to_heap, from_heap]
    expect figures(site.loads("?area_id={hill}")) == [to_heap]
    expect figures(site.loads("?ticket=T{heap}-{bund}")) == [from_heap]

    first = site.loads("?limit=1")
    expect figures(first) == [to_heap]
    expect figures(site.loads("?limit=1&after={first.text_at("next")}")) == [from_heap]
  })
}

test "a load to a tip has no cost until there's a fee for its type, even one of 0" {
  with_server(() => {
    site = site_with_rate()
    for from in [hill, works] { _ = site.carry(12, from, quarry) }
    expect figures(site.loads()) == ["4000 120.00", "5000 null"]

    site.revise(quarry, quarry_area.charging([("clay", 8), ("contaminated", 0)]))
    expect figures(site.loads()) == ["4000 120.00", "5000 30.00"]
  })
}

test "a load from a supplier goes by its price and not its stock, and costs nothing once voided" {
  with_server(() => {
    site = site_with_rate()
    small_pit = TestArea { ..pit_area, stock_m3: 20 }
    pit = site.add_area(small_pit)
    for to in [bund, quarry] { _ = site.carry(15, pit, to) }
    expect figures(site.loads()) == ["2236 76.77", "2000 195.00"]

    site.revise(pit, TestArea { ..small_pit, price: none })
    expect figures(site.loads()) == ["2236 null", "2000 null"]
    expect site.hauler.post("/sites/1/loads/1/void", "").status() == 204
    expect figures(site.loads()) == ["2236 0.00", "2000 null"]
  })
}

test "an old load goes by the rate, the areas and the materials as they are now" {
  with_server(() => {
    site = site_with_rate()
    _ = site.carry(12, hill, quarry)
    site.set_rate(0.25)
    expect figures(site.loads()) == ["4000 108.00"]

    site.revise(quarry, clay_quarry.at(0, 1000))
    expect figures(site.loads()) == ["1000 99.00"]

    expect site.engineer.put("/sites/1/materials/1", `{"name":"Till","soil_type":"silt"}`).status()
      == 200
    expect figures(site.loads()) == ["1000 null"]
  })
}

test "the dearest load doesn't overflow" {
  with_server(() => {
    site = site_without_rate()
    site.set_rate(100)
    far = 10_000_000
    pit = site.add_area(TestArea.supplier("Pit", till, price: 10_000).at(-far, -far))
    site.revise(quarry, quarry_area.at(far, far).charging([("clay", 10_000)]))
    _ = site.carry(1000, pit, quarry)
    expect figures(site.loads()) == ["28284271 2848427100.00"]
  })
}

test "a hauler is shown no cost, whether it's known, null or voided" {
  with_server(() => {
    site = site_with_rate()
    pit = site.add_area(pit_area)
    for from in [hill, works, pit] {
      expect not site.carry(12, from, quarry).body.contains("cost")
    }

    expect site.hauler.post("/sites/1/loads/3/void", "").status() == 204
    expect figures(site.loads()) == ["4000 120.00", "5000 null", "2000 0.00"]

    own = site.hauler.get("/sites/1/loads")
    expect own.int_at("items.size") == 3 and not own.body.contains("cost")
  })
}

test "a page shows one moment, while its tip is moved and the rate is changed" {
  with_server(() => {
    site = site_with_rate()
    _ = site.carry(12, hill, quarry)
    _ = tasks.map_index(3, i => {
      if i == 0 {
        site.revise(quarry, clay_quarry.at(0, 1000))
        site.set_rate(0.25)
      } else {
        for _ in 0..4 {
          // The new rate with the old distance would be 108.
          expect figures(site.loads())[0] is "4000 120.00" | "1000 102.00" | "1000 99.00"
        }
      }
    })

    expect figures(site.loads()) == ["1000 99.00"]
  })
}

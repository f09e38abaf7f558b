// Each load's distance and cost, through the routes.
import keys
import tasks
import server/scenarios { Reply }
import ./earth/soil { Volume }
import ./scene { TestSite, Trip, open_site, with_server }

with scenarios
with Keys, KeyChecks = scene.fake_keys()

const hill = 1
const works = 2
const heap = 3
const bund = 4
const quarry = 5
const pit = 6

const quarry_body: Str = `{"name":"Quarry","kind":"tip","x":0,"y":4000,"fees":{"clay":8}}`

const pit_body: Str =
  `{"name":"Pit","kind":"supplier","x":0,"y":2000,"material_id":1,"price":4,"stock_m3":20}`

fn site_without_rate() -> TestSite {
  site = open_site()
  for material in [
    `{"name":"Till","soil_type":"clay"}`,
    `{"name":"Slag","soil_type":"contaminated"}`,
  ] {
    expect site.engineer.post("/sites/1/materials", material).status() == 201
  }

  for area in [
    `{"name":"Hill","kind":"excavation","x":0,"y":0,"material_id":1,"design_m3":1000}`,
    `{"name":"Works","kind":"excavation","x":3000,"y":0,"material_id":2,"design_m3":1000}`,
    `{"name":"Heap","kind":"stockpile","x":100,"y":100,"material_id":1}`,
    `{"name":"Bund","kind":"fill","x":1000,"y":0,"design_m3":1000,"forbids":[]}`,
    quarry_body,
    pit_body,
  ] {
    expect site.engineer.post("/sites/1/areas", area).status() == 201
  }

  site
}

fn TestSite.revise(self, id: Int, area: Str) {
  expect @engineer.put("/sites/1/areas/{id}", area).status() == 200
}

fn TestSite.set_rate(self, rate: Str) {
  expect @engineer.put("/sites/1/haul-rate", "\{\"per_m3_km\":{rate}}").status() == 200
}

fn site_with_rate() -> TestSite {
  site = site_without_rate()
  site.set_rate("0.5")
  site
}

// The ticket names the two areas, as in T1-4.
fn TestSite.carry(self, loose: Volume, from: Int, to: Int) -> Reply {
  reply = @haul(Trip { ticket: "T{from}-{to}", from, to, loose })
  expect reply.status() == 201
  reply
}

fn TestSite.loads(self, query: Str = "") -> Reply { @engineer.get("/sites/1/loads{query}") }

// Each load's `distance_m` and `cost`, with a space between them.
fn figures(page: Reply) -> List<Text> {
  List.filled_by(
    page.int_at("items.size"),
    i => "{page.int_at("items.{i}.distance_m")} {page.json_at("items.{i}.cost")}",
  )
}

test "a load has its distance, in its reply and in the list, and no cost until there's a rate" {
  with_server(() => {
    site = site_without_rate()
    shown =
      `{"id":1,"hauler_id":3,"ticket":"T1-4","from_area_id":1,"to_area_id":4,"loose_m3":12.50,`
        + `"left_at":"2027-02-01T08:00:00.000Z","arrived_at":"2027-02-01T08:20:00.000Z","distance_m":1000}`
    expect site.carry(12.5, hill, bund).body == shown
    expect site.loads().json_at("items.0") == shown
    expect site.hauler.get("/sites/1/loads").json_at("items.0") == shown

    site.set_rate("0.5")
    expect site.loads().json_at("items.0") == shown.replace("}", `,"cost":6.25}`)
  })
}

test "a load has the distance of the forecast's haul, disposal or order between its areas" {
  with_server(() => {
    site = site_with_rate()
    site.revise(quarry, quarry_body.replace(`"x":0`, `"x":77`).replace("clay", "contaminated"))
    site.revise(
      bund,
      `{"name":"Bund","kind":"fill","x":1000,"y":45,"design_m3":2000,"forbids":["contaminated"]}`,
    )
    for (from, to) in [(hill, bund), (works, quarry), (pit, bund)] { _ = site.carry(1, from, to) }

    forecast = site.engineer.get("/sites/1/forecast")
    for i, (line, metres) in [
      ("hauls.0", 1001),
      ("to_dispose.0", 4954),
      ("to_buy.0.orders.0", 2196),
    ] {
      expect forecast.int_at("{line}.distance_m") == metres
      expect site.loads().int_at("items.{i}.distance_m") == metres
    }
  })
}

test "the list follows an area that's moved, and a retry still gets its first reply" {
  with_server(() => {
    site = site_without_rate()
    hauler = site.hauler.with_header("idempotency-key", "k")
    body = Trip { from: hill, to: quarry }.body()
    first = hauler.post("/sites/1/loads", body)
    expect first.int_at("distance_m") == 4000

    site.revise(quarry, quarry_body.replace("4000", "1000"))
    expect hauler.post("/sites/1/loads", body).body == first.body
    expect site.loads().int_at("items.0.distance_m") == 1000
  })
}

test "a load has the same figures however it's listed" {
  with_server(() => {
    site = site_with_rate()
    _ = site.carry(10, hill, heap)
    _ = site.carry(10, heap, bund)
    (to_heap, from_heap) = ("141 0.71", "906 4.53")
    expect figures(site.loads(each("", "?area_id={heap}"))) == [to_heap, from_heap]
    expect figures(site.loads("?area_id={hill}")) == [to_heap]
    expect figures(site.loads("?ticket=T{heap}-{bund}")) == [from_heap]

    first = site.loads("?limit=1")
    expect figures(first) == [to_heap]
    expect figures(site.loads("?limit=1&after={first.text_at("next")}")) == [from_heap]
  })
}

test "a load to a tip has no cost until there's a fee for its type, even one of 0" {
  with_server(() => {
    site = site_with_rate()
    for from in [hill, works] { _ = site.carry(12, from, quarry) }
    expect figures(site.loads()) == ["4000 120.00", "5000 null"]

    site.revise(quarry, quarry_body.replace(`"clay":8`, `"clay":8,"contaminated":0`))
    expect figures(site.loads()) == ["4000 120.00", "5000 30.00"]
  })
}

test "a load from a supplier goes by its price and not its stock, and costs nothing once voided" {
  with_server(() => {
    site = site_with_rate()
    for to in [bund, quarry] { _ = site.carry(15, pit, to) }
    expect figures(site.loads()) == ["2236 76.77", "2000 195.00"]

    site.revise(pit, pit_body.replace(`"price":4,`, ""))
    expect figures(site.loads()) == ["2236 null", "2000 null"]
    expect site.hauler.post("/sites/1/loads/1/void", "").status() == 204
    expect figures(site.loads()) == ["2236 0.00", "2000 null"]
  })
}

test "an old load goes by the rate, the areas and the materials as they are now" {
  with_server(() => {
    site = site_with_rate()
    _ = site.carry(12, hill, quarry)
    site.set_rate("0.25")
    expect figures(site.loads()) == ["4000 108.00"]

    site.revise(quarry, quarry_body.replace("4000", "1000"))
    expect figures(site.loads()) == ["1000 99.00"]

    expect site.engineer.put("/sites/1/materials/1", `{"name":"Till","soil_type":"silt"}`).status()
      == 200
    expect figures(site.loads()) == ["1000 null"]
  })
}

test "the dearest load doesn't overflow" {
  with_server(() => {
    site = site_without_rate()
    site.set_rate("100")
    site.revise(
      pit,
      `{"name":"Pit","kind":"supplier","x":-10000000,"y":-10000000,"material_id":1,"price":10000}`,
    )
    site.revise(
      quarry,
      `{"name":"Quarry","kind":"tip","x":10000000,"y":10000000,"fees":{"clay":10000}}`,
    )
    _ = site.carry(1000, pit, quarry)
    expect figures(site.loads()) == ["28284271 2848427100.00"]
  })
}

test "a hauler is shown no cost, whether it's known, null or voided" {
  with_server(() => {
    site = site_with_rate()
    for from in [hill, works, pit] {
      expect not site.carry(12, from, quarry).body.contains("cost")
    }

    expect site.hauler.post("/sites/1/loads/3/void", "").status() == 204
    expect figures(site.loads()) == ["4000 120.00", "5000 null", "2000 0.00"]

    own = site.hauler.get("/sites/1/loads")
    expect own.int_at("items.size") == 3 and not own.body.contains("cost")
  })
}

test "a page shows one moment, while its tip is moved and the rate is changed" {
  with_server(() => {
    site = site_with_rate()
    _ = site.carry(12, hill, quarry)
    _ = tasks.map_index(3, i => {
      if i == 0 {
        site.revise(quarry, quarry_body.replace("4000", "1000"))
        site.set_rate("0.25")
      } else {
        for _ in 0..4 {
          // The new rate with the old distance would be 108.
          expect figures(site.loads())[0] is "4000 120.00" | "1000 102.00" | "1000 99.00"
        }
      }
    })

    expect figures(site.loads()) == ["1000 99.00"]
  })
}

// Each load's distance and cost, through the routes.
import keys
import server/scenarios { Reply }
import ./earth/soil { Volume }
import ./scene { TestSite, Trip, open_site, with_server }

with scenarios
with Keys, KeyChecks = scene.fake_keys()

const hill = 1
const works = 2
const heap = 3
const bund = 4
const quarry = 5
const pit = 6

const quarry_body: Str = `{"name":"Quarry","kind":"tip","x":0,"y":4000,"fees":{"clay":8}}`

const pit_body: Str =
  `{"name":"Pit","kind":"supplier","x":0,"y":2000,"material_id":1,"price":4,"stock_m3":20}`

fn site_without_rate() -> TestSite {
  site = open_site()
  for material in [
    `{"name":"Till","soil_type":"clay"}`,
    `{"name":"Slag","soil_type":"contaminated"}`,
  ] {
    expect site.engineer.post("/sites/1/materials", material).status() == 201
  }

  for area in [
    `{"name":"Hill","kind":"excavation","x":0,"y":0,"material_id":1,"design_m3":1000}`,
    `{"name":"Works","kind":"excavation","x":3000,"y":0,"material_id":2,"design_m3":1000}`,
    `{"name":"Heap","kind":"stockpile","x":100,"y":100,"material_id":1}`,
    `{"name":"Bund","kind":"fill","x":1000,"y":0,"design_m3":1000,"forbids":[]}`,
    quarry_body,
    pit_body,
  ] {
    expect site.engineer.post("/sites/1/areas", area).status() == 201
  }

  site
}

fn TestSite.revise(self, id: Int, area: Str) {
  expect @engineer.put("/sites/1/areas/{id}", area).status() == 200
}

fn TestSite.set_rate(self, rate: Str) {
  expect @engineer.put("/sites/1/haul-rate", "\{\"per_m3_km\":{rate}}").status() == 200
}

// The ticket names the two areas, as in T1-4.
fn TestSite.carry(self, loose: Volume, from: Int, to: Int) -> Reply {
  reply = @haul(Trip { ticket: "T{from}-{to}", from, to, loose })
  expect reply.status() == 201
  reply
}

fn TestSite.loads(self, query: Str = "") -> Reply { @engineer.get("/sites/1/loads{query}") }

test "a load has its distance, in its reply and in the list, and no cost until there's a rate" {
  with_server(() => {
    site = site_without_rate()
    shown =
      `{"id":1,"hauler_id":3,"ticket":"T1-4","from_area_id":1,"to_area_id":4,"loose_m3":12.50,`
        + `"left_at":"2027-02-01T08:00:00.000Z","arrived_at":"2027-02-01T08:20:00.000Z","distance_m":1000}`
    expect site.carry(12.5, hill, bund).body == shown
    expect site.loads().json_at("items.0") == shown
    expect site.hauler.get("/sites/1/loads").json_at("items.0") == shown
  })
}

test "a load has the distance of the forecast's haul, disposal or order between its areas" {
  with_server(() => {
    site = site_without_rate()
    site.set_rate("0.5")
    site.revise(quarry, quarry_body.replace(`"x":0`, `"x":77`).replace("clay", "contaminated"))
    site.revise(
      bund,
      `{"name":"Bund","kind":"fill","x":1000,"y":45,"design_m3":2000,"forbids":["contaminated"]}`,
    )
    for (from, to) in [(hill, bund), (works, quarry), (pit, bund)] { _ = site.carry(1, from, to) }

    forecast = site.engineer.get("/sites/1/forecast")
    for i, (line, metres) in [
      ("hauls.0", 1001),
      ("to_dispose.0", 4954),
      ("to_buy.0.orders.0", 2196),
    ] {
      expect forecast.int_at("{line}.distance_m") == metres
      expect site.loads().int_at("items.{i}.distance_m") == metres
    }
  })
}

test "the list follows an area that's moved, and a retry still gets its first reply" {
  with_server(() => {
    site = site_without_rate()
    hauler = site.hauler.with_header("idempotency-key", "k")
    body = Trip { from: hill, to: quarry }.body()
    first = hauler.post("/sites/1/loads", body)
    expect first.int_at("distance_m") == 4000

    site.revise(quarry, quarry_body.replace("4000", "1000"))
    expect hauler.post("/sites/1/loads", body).body == first.body
    expect site.loads().int_at("items.0.distance_m") == 1000
  })
}

// Helpers for tests that run the real server beside an empty database, on a simulated network and
// clock. The clock starts on 2027-03-01.
import json
import keys { FakeKeys }
import server/db { Schema }
import server/scenarios { Reply, TestClient, as_user }
import server/test_db
import ./database
import ./earth/prices { Rate }
import ./earth/soil { Volume }
import ./main as server
import ./test_area { TestArea }

const admin_token: Str = "the admin's token for tests"

// The test database accepts any client, so its password is empty.
pub fn fake_keys() -> FakeKeys {
  FakeKeys.with_keys([("DATABASE_URL", "".bytes), ("ADMIN_TOKEN", admin_token.bytes)])
}

pub fn with_server(scene: fn()) { test_db.run(server.main, database.Migrations.steps, scene) }

pub fn with_token(name: Str, token: Str) -> TestClient {
  as_user(name).with_header("authorization", "Bearer {token}")
}

pub fn admin() -> TestClient { with_token("admin", admin_token) }

pub data Person { id: Int, client: TestClient }

pub fn add_account(name: Str, role: Str = "member") -> Person {
  body = json.object().put("name", name).put("role", role).finish()
  id = admin().post("/accounts", body).int_at("id")
  Person { id, client: with_token(name, admin().post("/accounts/{id}/token", "").text_at("token")) }
}

// A site with one member in each job.
pub data TestSite { path: Text, engineer: TestClient, hauler: TestClient, surveyor: TestClient }

pub fn join(engineer: TestClient, site_path: Str, name: Str, job: Str) -> Person {
  person = add_account(name)
  body = json.object().put("job", job).finish()
  expect engineer.put("{site_path}/members/{person.id}", body).status() == 200
  person
}

pub fn open_site(name: Str = "Bypass") -> TestSite {
  engineer = add_account("{name} engineer")
  body = json.object().put("name", name).put("engineer_id", engineer.id).finish()
  path = "/sites/{admin().post("/sites", body).int_at("id")}"
  TestSite {
    path,
    engineer: engineer.client,
    hauler: join(engineer.client, path, "{name} hauler", "hauler").client,
    surveyor: join(engineer.client, path, "{name} surveyor", "surveyor").client,
  }
}

// This and `add_area` return the new row's id.
pub fn TestSite.add_material(self, soil_type: Str) -> Int {
  body = json.object().put("name", soil_type).put("soil_type", soil_type).finish()
  @engineer.post("{@path}/materials", body).int_at("id")
}

pub fn TestSite.add_area(self, area: TestArea) -> Int { @post_area(area).int_at("id") }

pub fn TestSite.post_area(self, area: TestArea) -> Reply {
  @engineer.post("{@path}/areas", area.body())
}

pub fn TestSite.put_area(self, id: Int, area: TestArea) -> Reply {
  @engineer.put("{@path}/areas/{id}", area.body())
}

pub fn TestSite.revise(self, id: Int, area: TestArea) { expect @put_area(id, area).status() == 200 }

pub fn TestSite.set_rate(self, per_m3_km: Rate) {
  body = json.object().put("per_m3_km", per_m3_km).finish()
  expect @engineer.put("{@path}/haul-rate", body).status() == 200
}

pub fn TestSite.forecast(self) -> Reply { @engineer.get("{@path}/forecast") }

// The ids of a small site's areas. The core is a fill that forbids clay, and the bank takes
// anything.
pub data Layout { clay_cut: Int, sand_cut: Int, clay_pile: Int, bank: Int, core: Int }

pub fn lay_out(name: Str = "Bypass") -> (TestSite, Layout) {
  site = open_site(name)
  (clay, sand) = (site.add_material("clay"), site.add_material("sand"))
  layout = Layout {
    clay_cut: site.add_area(TestArea.excavation("{name} clay cut", clay, 2000)),
    sand_cut: site.add_area(TestArea.excavation("{name} sand cut", sand, 500).at(1000, 0)),
    clay_pile: site.add_area(TestArea.stockpile("{name} pile", clay).at(100, 0)),
    bank: site.add_area(TestArea.fill("{name} bank", 900).at(300, 0)),
    core: site.add_area(TestArea.fill("{name} core", 600).forbidding(["clay"]).at(600, 0)),
  }

  (site, layout)
}

// The areas of `balanced_site`, which has to be its scene's first site.
pub const hill = 1
pub const ramp = 2
pub const pile = 3

// The clay Till from the excavation Hill would just finish the fill Ramp. Pile is for Till.
pub fn balanced_site() -> TestSite { site_with_designs(hill_m3: 10_000, ramp_m3: 9000) }

pub fn site_with_designs(hill_m3: Volume, ramp_m3: Volume) -> TestSite {
  site = open_site()
  _ = site.engineer.post("{site.path}/materials", `{"name":"Till","soil_type":"clay"}`)
  ids = [
    site.add_area(TestArea.excavation("Hill", 1, hill_m3)),
    site.add_area(TestArea.fill("Ramp", ramp_m3).forbidding(["peat"])),
    site.add_area(TestArea.stockpile("Pile", 1)),
  ]
  expect ids == [hill, ramp, pile]
  site
}

pub data Trip {
  ticket: Text = "T1",
  from: Int,
  to: Int,
  loose: Volume = 13,
  left_at: Text = "2027-02-01T08:00:00Z",
  arrived_at: Text = "2027-02-01T08:20:00Z",
}

pub Trip is json.Json {
  from as "from_area_id"
  to as "to_area_id"
  loose as "loose_m3"
}

pub fn Trip.body(self) -> Text { json.encode(self) }

pub fn TestSite.haul(self, trip: Trip) -> Reply { @hauler.post("{@path}/loads", trip.body()) }

// This is after a `Trip`'s usual times.
pub const noon: Str = "2027-02-01T12:00:00Z"

pub fn survey_body(area_id: Int, flown_at: Str, volume: Volume) -> Text {
  json.object().put("area_id", area_id).put("flown_at", flown_at).put("volume_m3", volume).finish()
}

pub fn TestSite.survey(self, area_id: Int, flown_at: Str, volume: Volume) -> Reply {
  @surveyor.post("{@path}/surveys", survey_body(area_id, flown_at, volume))
}

// A day's work, in loads of 1,000 m3 or less. Days are counted from the start of February.
pub fn TestSite.haul_on(self, day: Int, from: Int, to: Int, loose: Int) {
  at = "2027-02-{(day + 1).zero_pad(2)}T08:00:00Z"
  for done in 0..loose by 1000 {
    trip = Trip {
      ticket: "{day}-{from}-{done}-of-{loose}",
      from,
      to,
      loose: Volume(min(loose - done, 1000)),
      left_at: at,
      arrived_at: at,
    }

    expect @haul(trip).status() == 201
  }
}

// It's flown after that day's work. Returns the survey's id.
pub fn TestSite.survey_on(self, day: Int, area_id: Int, volume: Int) -> Int {
  @survey(area_id, "2027-02-{(day + 1).zero_pad(2)}T18:00:00Z", Volume(volume)).int_at("id")
}

// Each period is a day, with the loose volume from Hill and then Ramp's survey. Returns the
// surveys' ids.
pub fn TestSite.build_ramp(self, periods: [(Int, Int)]) -> List<Int> {
  List.filled_by(periods.size, day => {
    @haul_on(day, hill, ramp, periods[day].0)
    @survey_on(day, ramp, periods[day].1)
  })
}

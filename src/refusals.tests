import keys
import server/scenarios { Reply }
import server/test_db
import ./scene { TestSite, Trip, admin, balanced_site, hill, pile, ramp, with_server }

with scenarios
with Keys, KeyChecks = scene.fake_keys()

const noon: Str = "2027-02-01T12:00:00Z"

// Returns the code and the words of a 409 that has changed nothing.
fn refusal_of(send: fn() -> Reply) -> (Text, Text) {
  before = test_db.read_rows()
  reply = send()
  expect reply.status() == 409 and test_db.read_rows() == before
  (reply.text_at("code"), reply.text_at("error"))
}

fn fill_body(name: Str, forbids: Str) -> Text {
  `{"name":"NAME","kind":"fill","x":0,"y":0,"design_m3":9000,"forbids":["TYPE"]}`
    .replace("NAME", name)
    .replace("TYPE", forbids)
}

test "a name that's in use is refused in plain words" {
  with_server(() => {
    site = balanced_site()
    sand = site.add_material("sand")
    expect refusal_of(() => site.engineer.put("/sites/1/areas/{ramp}", fill_body("Hill", "peat")))
      == ("name_taken", "Another area has that name.")

    renamed = `{"name":"Till","soil_type":"sand"}`
    expect refusal_of(() => site.engineer.put("/sites/1/materials/{sand}", renamed))
      == ("name_taken", "Another material has that name.")
  })
}

test "a revision that would forbid a live load is refused in plain words" {
  with_server(() => {
    site = balanced_site()
    _ = site.haul(Trip { from: hill, to: ramp })
    for (path, body) in [
      ("/sites/1/areas/2", fill_body("Ramp", "clay")),
      ("/sites/1/materials/1", `{"name":"Till","soil_type":"peat"}`),
    ] {
      expect refusal_of(() => site.engineer.put(path, body))
        == ("forbidden_soil", "A fill would then hold a type of soil that it forbids.")
    }
  })
}

test "deleting an area with a load or a survey, even a voided one, is refused in plain words" {
  with_server(() => {
    site = balanced_site()
    _ = site.haul(Trip { from: hill, to: ramp })
    _ = site.survey(pile, noon, 0)
    if each(false, true) {
      for entry in ["loads", "surveys"] {
        expect site.engineer.post("/sites/1/{entry}/1/void", "").status() == 204
      }
    }

    for id in [hill, ramp, pile] {
      expect refusal_of(() => site.engineer.delete("/sites/1/areas/{id}"))
        == (
          "area_in_use",
          "An area can't be deleted once it has a load or a survey, even a voided one.",
        )
    }
  })
}

test "a job or a site for an account that doesn't exist is refused in plain words" {
  with_server(() => {
    site = balanced_site()
    unknown = ("unknown_account", "There's no such account.")
    expect refusal_of(() => site.engineer.put("/sites/1/members/999999", `{"job":"hauler"}`))
      == unknown
    expect refusal_of(() => admin().post("/sites", `{"name":"Dam","engineer_id":999999}`))
      == unknown
  })
}

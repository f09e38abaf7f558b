import json
import keys
import server/scenarios { Reply, TestClient, fill_in_path, served_routes }
import server/test_db
import ./scene { TestSite, Trip, admin, balanced_site, hill, noon, pile, ramp, with_server }
import ./test_area { TestArea }

with scenarios
with Keys, KeyChecks = scene.fake_keys()

// Returns the code and the words of a 409 that has changed nothing.
fn refusal_of(send: fn() -> Reply) -> (Text, Text) {
  before = test_db.read_rows()
  reply = send()
  expect reply.status() == 409 and test_db.read_rows() == before
  (reply.text_at("code"), reply.text_at("error"))
}

const ramp_area = TestArea.fill("Ramp", 9000).forbidding(["peat"])

test "a name that's in use is refused in plain words" {
  with_server(() => {
    site = balanced_site()
    sand = site.add_material("sand")
    expect refusal_of(() => site.put_area(ramp, TestArea { ..ramp_area, name: "Hill" }))
      == ("name_taken", "Another area has that name.")

    renamed = `{"name":"Till","soil_type":"sand"}`
    expect refusal_of(() => site.engineer.put("/sites/1/materials/{sand}", renamed))
      == ("name_taken", "Another material has that name.")
  })
}

test "a revision that would forbid a live load is refused in plain words" {
  with_server(() => {
    site = balanced_site()
    _ = site.haul(Trip { from: hill, to: ramp })
    for (path, body) in [
      ("/sites/1/areas/2", ramp_area.forbidding(["clay"]).body()),
      ("/sites/1/materials/1", `{"name":"Till","soil_type":"peat"}`),
    ] {
      expect refusal_of(() => site.engineer.put(path, body))
        == ("forbidden_soil", "A fill or a tip would then hold a type of soil that it forbids.")
    }
  })
}

test "deleting an area with a load or a survey, even a voided one, is refused in plain words" {
  with_server(() => {
    site = balanced_site()
    _ = site.haul(Trip { from: hill, to: ramp })
    _ = site.survey(pile, noon, 0)
    if each(false, true) {
      for entry in ["loads", "surveys"] {
        expect site.engineer.post("/sites/1/{entry}/1/void", "").status() == 204
      }
    }

    for id in [hill, ramp, pile] {
      expect refusal_of(() => site.engineer.delete("/sites/1/areas/{id}"))
        == (
          "area_in_use",
          "An area can't be deleted once it has a load or a survey, even a voided one.",
        )
    }
  })
}

test "a job or a site for an account that doesn't exist is refused in plain words" {
  with_server(() => {
    site = balanced_site()
    unknown = ("unknown_account", "There's no such account.")
    expect refusal_of(() => site.engineer.put("/sites/1/members/999999", `{"job":"hauler"}`))
      == unknown
    expect refusal_of(() => admin().post("/sites", `{"name":"Dam","engineer_id":999999}`))
      == unknown
  })
}

// ## Every route that writes

// `codes` has each that a 409 from this route may have, short of a full site.
data Write { route: Text, by: TestClient, bodies: List<Text> = [""], codes: List<Text> = [] }

const names: [Str] = ["Hill", "Till", "New"]
const ids: [Int] = [1, 2, 3, 4, 99]

// Between them, the bodies repeat each name, ticket and time, and name rows that aren't there.
fn writes(site: TestSite) -> List<Write> {
  (engineer, hauler, surveyor) = (site.engineer, site.hauler, site.surveyor)
  materials = names.flat_map(
    name => ["clay", "peat"].list()
      .map(soil => json.object().put("name", name).put("soil_type", soil).finish())
  )
  areas = names.flat_map(
    name => [
      TestArea { ..ramp_area, name }.body(),
      TestArea { ..ramp_area, name }.forbidding(["clay"]).body(),
      TestArea.stockpile(name, 1).body(),
      TestArea.stockpile(name, 99).body(),
    ].list()
  )
  trips = ids.flat_map(from => ids.map(to => Trip { from, to }.body()))
  [
    Write { route: "POST /accounts", by: admin(), bodies: [`{"name":"admin","role":"staff"}`] },
    Write { route: "POST /accounts/:id/token", by: admin(), codes: ["admin_token"] },
    Write {
      route: "POST /sites",
      by: admin(),
      bodies: ids.map(id => json.object().put("name", "Bypass").put("engineer_id", id).finish()),
      codes: ["unknown_account"],
    },
    Write {
      route: "PUT /sites/:site/members/:account_id",
      by: engineer,
      bodies: [`{"job":"hauler"}`],
      codes: ["own_seat", "unknown_account"],
    },
    Write { route: "DELETE /sites/:site/members/:account_id", by: engineer, codes: ["own_seat"] },
    Write {
      route: "POST /sites/:site/materials",
      by: engineer,
      bodies: materials,
      codes: ["name_taken"],
    },
    Write {
      route: "PUT /sites/:site/materials/:id",
      by: engineer,
      bodies: materials,
      codes: ["name_taken", "forbidden_soil"],
    },
    Write { route: "POST /sites/:site/areas", by: engineer, bodies: areas, codes: ["name_taken"] },
    Write {
      route: "PUT /sites/:site/areas/:id",
      by: engineer,
      bodies: areas,
      codes: ["name_taken", "forbidden_soil", "fixed_field"],
    },
    Write { route: "DELETE /sites/:site/areas/:id", by: engineer, codes: ["area_in_use"] },
    Write { route: "PUT /sites/:site/haul-rate", by: engineer, bodies: [`{"per_m3_km":0.5}`] },
    Write {
      route: "POST /sites/:site/loads",
      by: hauler,
      bodies: trips,
      codes: [
        "same_area", "not_a_source", "not_a_destination", "forbidden_soil", "mixed_stockpile",
        "duplicate_ticket",
      ],
    },
    Write { route: "POST /sites/:site/loads/:id/void", by: hauler },
    Write {
      route: "POST /sites/:site/surveys",
      by: surveyor,
      bodies: ids.map(id => scene.survey_body(id, noon, 1)),
      codes: ["duplicate_survey", "off_site"],
    },
    Write { route: "POST /sites/:site/surveys/:id/void", by: surveyor },
  ]
}

test "each route's conflicts have just the codes that are listed for it" {
  set_time_limit(5m)
  with_server(() => {
    site = balanced_site()
    _ = site.add_area(TestArea.supplier("Bog", site.add_material("peat")))
    _ = site.haul(Trip { from: hill, to: ramp })
    _ = site.survey(pile, noon, 0)

    // So a route that's added later has to be listed too.
    all = writes(site)
    served = served_routes().filter(((method, _)) => method != "GET")
    expect Set.of(all.map(write => write.route))
      == Set.of(served.map(((method, pattern)) => "{method} {pattern}"))

    write = all[each(0..all.size)]
    (method, pattern) = write.route.cut(' ')
    in_site = (pattern else panic("a route has a path")).replace(":site", "1")
    var codes = Set<Text>()
    for path in fill_in_path(in_site, ids.map(id => "{id}")) {
      for body in write.bodies {
        reply = write.by.call(method, path, body)
        expect reply.status() < 500
        if reply.status() == 409 { codes.add(reply.text_at("code")) }
      }
    }

    expect (write.route, codes) == (write.route, Set.of(write.codes))
  })
}

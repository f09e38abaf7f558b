// The forecast's warnings, through the routes.
import keys
import server/scenarios
import ./earth/soil { Volume }
import ./scene { TestSite, Trip, balanced_site, hill, noon, pile, ramp, with_server }
import ./test_area { TestArea }

with scenarios
with Keys, KeyChecks = scene.fake_keys()

const next_noon: Str = "2027-02-02T12:00:00Z"

fn send_loads(site: TestSite, count: Int, from: Int, to: Int) {
  for n in 0..count {
    expect site.haul(Trip { ticket: "{from}-{to}-{n}", from, to, loose: 650 }).status() == 201
  }
}

fn void_survey(site: TestSite, id: Int) {
  expect site.surveyor.post("{site.path}/surveys/{id}/void", "").status() == 204
}

// The surplus, less any shortfall, and the warnings.
fn outlook(site: TestSite) -> (Int, Text) {
  forecast = site.forecast()
  (
    forecast.int_at("surplus_loose_m3") - forecast.int_at("shortfall_compacted_m3"),
    forecast.json_at("warnings"),
  )
}

fn warnings_of(site: TestSite) -> Text { outlook(site).1 }

fn only_doubt(area_id: Int, survey_id: Int, unexplained: Volume) -> Text {
  "[\{\"code\":\"doubtful_survey\",\"area_id\":{area_id},\"survey_id\":{survey_id},\"unexplained_m3\":{unexplained}}]"
}

test "a mistyped survey is doubted, and so is the next one, until it's voided" {
  with_server(() => {
    site = balanced_site()
    send_loads(site, 2, hill, ramp)
    _ = site.survey(hill, noon, 1000)
    mistyped = site.survey(ramp, noon, 9000).int_at("id")
    expect outlook(site) == (11_700, only_doubt(ramp, mistyped, 8100))

    again = site.survey(ramp, next_noon, 900).int_at("id")
    expect outlook(site) == (0, only_doubt(ramp, again, -8100))

    void_survey(site, mistyped)
    expect outlook(site) == (0, "[]")
  })
}

test "a survey is doubted only if it's out by more than a fifth of its loads" {
  with_server(() => {
    site = balanced_site()
    send_loads(site, 2, hill, pile)
    at_limit = site.survey(pile, noon, 1560).int_at("id")
    expect warnings_of(site) == "[]"

    void_survey(site, at_limit)
    past = site.survey(pile, noon, 1560.01).int_at("id")
    expect warnings_of(site) == only_doubt(pile, past, 260.01)
  })
}

test "a survey is doubted only if it's out by more than 250 m3" {
  with_server(() => {
    site = balanced_site()
    send_loads(site, 1, hill, pile)
    for volume in [900, 400] {
      at_limit = site.survey(pile, noon, Volume(volume)).int_at("id")
      expect warnings_of(site) == "[]"
      void_survey(site, at_limit)
    }

    past = site.survey(pile, noon, 399.99).int_at("id")
    expect warnings_of(site) == only_doubt(pile, past, -250.01)
  })
}

test "a baseline isn't doubted, but a later change with no loads is" {
  with_server(() => {
    site = balanced_site()
    baseline = site.survey(ramp, noon, 2000).int_at("id")
    expect warnings_of(site) == "[]"

    later = site.survey(ramp, next_noon, 2300).int_at("id")
    expect warnings_of(site) == only_doubt(ramp, later, 300)

    void_survey(site, baseline)
    expect warnings_of(site) == "[]"
  })
}

test "the latest survey is the last that was flown, and not the last that was entered" {
  with_server(() => {
    site = balanced_site()
    latest = site.survey(hill, next_noon, 300).int_at("id")
    _ = site.survey(hill, noon, 0)
    expect warnings_of(site) == only_doubt(hill, latest, 300)
  })
}

test "an overdrawn pile is warned of until its missing load is entered" {
  with_server(() => {
    site = balanced_site()
    send_loads(site, 1, pile, ramp)
    expect outlook(site) == (650, `[{"code":"overdrawn_stockpile","area_id":3,"now_m3":-650.00}]`)

    send_loads(site, 1, hill, pile)
    expect outlook(site) == (0, "[]")
  })
}

test "a fill that was begun before its records has an unusual factor, until it has a baseline" {
  with_server(() => {
    site = balanced_site()
    send_loads(site, 10, hill, ramp)
    _ = site.survey(ramp, noon, 6500)
    expect warnings_of(site)
      == `[{"code":"unusual_factor","material_id":1,"factor":"compaction","estimate":0.9000,"fitted":1.2846}]`

    _ = site.survey(ramp, "2027-01-01T12:00:00Z", 2000)
    expect outlook(site) == (2889, "[]")
  })
}

test "areas are listed by id, and then materials, with every warning that each has" {
  with_server(() => {
    site = balanced_site()
    sand = site.add_material("sand")
    dune = site.add_area(TestArea.excavation("Dune", sand, 9000))
    tip = site.add_area(TestArea.tip("Tip"))
    send_loads(site, 10, dune, tip)
    send_loads(site, 10, hill, ramp)
    send_loads(site, 1, pile, tip)
    _ = site.survey(dune, noon, 3300)
    _ = site.survey(pile, "2027-01-01T12:00:00Z", 0)
    _ = site.survey(pile, "2027-01-02T12:00:00Z", 300)
    _ = site.survey(ramp, noon, 4500)
    _ = site.survey(hill, noon, 3300)
    _ = site.survey(dune, next_noon, 3000)

    // A row that's been revised may be stored after the others.
    _ = site.engineer.put("{site.path}/materials/1", `{"name":"Clay","soil_type":"clay"}`)
    site.revise(pile, TestArea.stockpile("Pile", 1).at(5, 0))

    // Each estimate counts as 200 m3, so the clay's swell is (6500 + 200 * 1.3) / (3300 + 200).
    expected = [
      `{"code":"doubtful_survey","area_id":3,"survey_id":3,"unexplained_m3":300.00}`,
      `{"code":"overdrawn_stockpile","area_id":3,"now_m3":-350.00}`,
      `{"code":"doubtful_survey","area_id":4,"survey_id":6,"unexplained_m3":-300.00}`,
      `{"code":"unusual_factor","material_id":1,"factor":"swell","estimate":1.3000,"fitted":1.9314}`,
      `{"code":"unusual_factor","material_id":1,"factor":"compaction","estimate":0.9000,"fitted":1.3126}`,
      `{"code":"unusual_factor","material_id":2,"factor":"swell","estimate":1.1200,"fitted":1.9211}`,
    ]
    expect warnings_of(site) == "[{expected.join(",")}]"
  })
}

test "flying again and getting the same figure doesn't hide a warning" {
  with_server(() => {
    site = scene.site_with_designs(hill_m3: 100_000, ramp_m3: 90_000)
    wrong = site.build_ramp([1800, 3600, 5400, 7200, 19_000].map(volume => (2600, Int(volume))))[4]
    doubt = only_doubt(ramp, wrong, 10_000)
    expect outlook(site) == (14_444, doubt)

    _ = site.survey_on(5, ramp, 19_000)
    expect outlook(site) == (14_444, doubt)
    _ = site.survey_on(6, ramp, 19_250)
    expect outlook(site) == (14_806, doubt)

    further = site.survey_on(7, ramp, 19_501)
    expect warnings_of(site) == only_doubt(ramp, further, 251)
    void_survey(site, further)
    expect warnings_of(site) == doubt

    site.haul_on(4, hill, ramp, 14_444)
    expect warnings_of(site) == "[]"
  })
}

test "a repeat of a baseline isn't doubted, and a repeat of a later change doesn't clear it" {
  with_server(() => {
    site = balanced_site()
    for day, volume in [5000, 5100] { _ = site.survey_on(day, ramp, volume) }
    expect warnings_of(site) == "[]"

    jump = site.survey_on(2, ramp, 6000)
    _ = site.survey_on(3, ramp, 5900)
    expect warnings_of(site) == only_doubt(ramp, jump, 900)
  })
}

test "a repeat that's entered late, between two surveys, can clear the later one's warning" {
  with_server(() => {
    site = scene.site_with_designs(hill_m3: 100_000, ramp_m3: 90_000)
    _ = site.survey_on(0, ramp, 5000)
    later = site.survey_on(2, ramp, 5400)
    expect warnings_of(site) == only_doubt(ramp, later, 400)

    _ = site.survey_on(1, ramp, 5200)
    expect warnings_of(site) == "[]"
  })
}

test "a suggested haul is rounded, so following it can overdraw a pile" {
  with_server(() => {
    site = scene.site_with_designs(hill_m3: 0, ramp_m3: 1000)
    _ = site.survey_on(0, pile, 102)
    expect site.forecast().json_at("hauls")
      == `[{"from_area_id":3,"to_area_id":2,"material_id":1,"loose_m3":103,"compacted_m3":71,"distance_m":0}]`

    site.haul_on(1, pile, ramp, 103)
    expect warnings_of(site) == `[{"code":"overdrawn_stockpile","area_id":3,"now_m3":-1.00}]`
  })
}

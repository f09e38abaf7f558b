import keys
import tasks
import server/scenarios
import ./scene { Trip, lay_out, noon, with_server }
import ./test_area { TestArea }

with scenarios
with Keys, KeyChecks = scene.fake_keys()

test "the totals count a stockpile's soil once as excavation, and leave out a voided load" {
  with_server(() => {
    (site, at) = lay_out()
    _ = site.haul(Trip { ticket: "T1", from: at.clay_cut, to: at.clay_pile, loose: 30 })
    _ = site.haul(Trip { ticket: "T2", from: at.clay_pile, to: at.bank, loose: 20 })
    _ = site.haul(Trip { ticket: "T3", from: at.clay_cut, to: at.bank, loose: 99 })
    _ = site.hauler.post("{site.path}/loads/3/void", "")
    expect site.engineer.get("{site.path}/totals").body
      == `{"loads":2,"hauled_m3":50.00,"excavated_m3":30.00,"bought_m3":0.00,`
        + `"stockpiled_m3":10.00,"placed_m3":20.00,"disposed_m3":0.00}`
  })
}

test "only the engineer reads a report" {
  with_server(() => {
    (site, at) = lay_out()
    for report in ["totals", "factors", "progress", "forecast", "areas/{at.bank}/periods"] {
      statuses = [site.engineer, site.hauler, site.surveyor].map(
        who => who.get("{site.path}/{report}").status()
      )
      expect statuses == [200, 403, 403]
    }
  })
}

test "the factors follow the surveys, and go back when those are voided" {
  with_server(() => {
    (site, at) = lay_out()
    _ = site.survey(at.clay_cut, noon, 800)
    _ = site.survey(at.bank, noon, 640)
    _ = site.haul(Trip { from: at.clay_cut, to: at.bank, loose: 1000 })  // A ticket can come late.
    expect site.engineer.get("{site.path}/factors").json_at("items.0")
      == `{"material_id":1,"name":"clay","estimate":{"swell":1.3000,"compaction":0.9000},`
        + `"fitted":{"swell":1.2600,"compaction":0.8252},`
        + `"swell_evidence_m3":1000.00,"compaction_evidence_m3":1000.00}`

    for id in 1..=2 { _ = site.surveyor.post("{site.path}/surveys/{id}/void", "") }
    clay = site.engineer.get("{site.path}/factors")
    expect clay.json_at("items.0.fitted") == clay.json_at("items.0.estimate")
  })
}

test "progress is the latest survey and the loads since" {
  with_server(() => {
    (site, at) = lay_out()
    _ = site.survey(at.clay_cut, "2027-01-01T12:00:00Z", 500)
    _ = site.haul(Trip { from: at.clay_cut, to: at.bank, loose: 130 })
    report = site.engineer.get("{site.path}/progress")
    expect report.json_at("items.0")
      == `{"area_id":1,"measure":"bank","surveyed_at":"2027-01-01T12:00:00.000Z",`
        + `"surveyed_m3":500.00,"now_m3":600.00,"remaining_m3":1400.00}`
    expect report.json_at("items.3")
      == `{"area_id":4,"measure":"compacted","surveyed_at":null,`
        + `"surveyed_m3":null,"now_m3":90.00,"remaining_m3":810.00}`
  })
}

test "a period shows what its loads don't explain" {
  with_server(() => {
    (site, at) = lay_out()
    _ = site.haul(Trip { from: at.clay_cut, to: at.bank, loose: 130 })
    _ = site.survey(at.bank, noon, 900)
    expect site.engineer.get("{site.path}/areas/{at.bank}/periods").json_at("items.0")
      == `{"after":null,"until":"2027-02-01T12:00:00.000Z","loads":1,"arrived_m3":130.00,"left_m3":0.00,`
        + `"expected_change_m3":90.00,"surveyed_change_m3":900.00,"unexplained_m3":810.00,`
        + `"used_in_fit":false}`
    expect site.engineer.get("{site.path}/areas/99/periods").status() == 404
  })
}

test "a mistyped survey that the next one puts right doesn't change the factors" {
  with_server(() => {
    (site, at) = lay_out()
    for i, volume in [180, 436, 540] {  // The second should be 360.
      day = "2027-02-0{i + 1}T12:00:00Z"
      trip = Trip { from: at.clay_cut, to: at.bank, loose: 260, left_at: day, arrived_at: day }
      expect site.haul(Trip { ..trip, ticket: "T{i}" }).status() == 201
      expect site.survey(at.bank, day, Volume(volume)).status() == 201
    }

    expect site.engineer.get("{site.path}/factors").json_at("items.0.fitted.compaction") == "0.9000"
    periods = site.engineer.get("{site.path}/areas/{at.bank}/periods")
    expect List.filled_by(4, i => periods.json_at("items.{i}.unexplained_m3"))
      == ["0.00", "76.00", "-76.00", "null"]
    expect List.filled_by(4, i => periods.json_at("items.{i}.used_in_fit"))
      == ["true", "true", "true", "false"]
  })
}

fn loads_by_period(site: scene.TestSite, area_id: Int) -> List<Int> {
  reply = site.engineer.get("{site.path}/areas/{area_id}/periods")
  List.filled_by(reply.int_at("items.size"), i => reply.int_at("items.{i}.loads"))
}

test "each load is in one period at each end, though loads and surveys come at once and out of order" {
  with_server(() => {
    (site, at) = lay_out()
    times =
      ["12:00:00", "10:00:00", "10:00:00.000001", "08:00:00"].map(time => "2027-02-01T{time}Z")
    statuses = tasks.map_index(8, i => {
      if i < 4 {
        return site.survey([at.clay_cut, at.bank][i / 2], times[i % 2], 50).status()
      }

      trip = Trip {
        ticket: "T{i}",
        from: at.clay_cut,
        to: at.bank,
        left_at: times[i - 4],
        arrived_at: noon,
      }

      site.haul(trip).status()
    })

    expect statuses.all(status => status == 201)
    expect loads_by_period(site, at.clay_cut) == [2, 2, 0]
    expect loads_by_period(site, at.bank) == [0, 4, 0]

    // Voiding a survey joins the periods on each side of it.
    first = site.engineer.get("{site.path}/surveys?area_id={at.clay_cut}").int_at("items.0.id")
    _ = site.engineer.post("{site.path}/surveys/{first}/void", "")
    expect loads_by_period(site, at.clay_cut).size == 2
      and loads_by_period(site, at.clay_cut).sum() == 4
  })
}

test "the forecast suggests hauls, and what to dispose of and to buy" {
  with_server(() => {
    (site, _) = lay_out()
    forecast = site.forecast()
    expect forecast.text_at("outcome") == "surplus_and_shortfall"
    expect forecast.json_at("hauls")
      == `[{"from_area_id":1,"to_area_id":4,"material_id":1,"loose_m3":1300,"compacted_m3":900,"distance_m":300},`
        + `{"from_area_id":2,"to_area_id":5,"material_id":2,"loose_m3":560,"compacted_m3":460,"distance_m":400}]`
    expect forecast.json_at("to_dispose") == `[{"area_id":1,"material_id":1,"loose_m3":1300}]`
    expect forecast.json_at("to_buy")
      == `[{"area_id":5,"compacted_m3":140,"choices":[{"material_id":2,"loose_m3":170}]}]`
  })
}

test "bought and dumped soil reaches the totals, the progress and the forecast" {
  with_server(() => {
    (site, at) = lay_out()
    pit = site.add_area(TestArea.supplier("Pit", 2))
    tip = site.add_area(TestArea.tip("Tip"))
    _ = site.haul(Trip { ticket: "T1", from: pit, to: at.core, loose: 56 })
    _ = site.haul(Trip { ticket: "T2", from: at.clay_cut, to: tip, loose: 130 })
    _ = site.haul(Trip { ticket: "T3", from: at.clay_cut, to: at.clay_pile, loose: 26 })
    expect site.engineer.get("{site.path}/totals").body
      == `{"loads":3,"hauled_m3":212.00,"excavated_m3":156.00,"bought_m3":56.00,`
        + `"stockpiled_m3":26.00,"placed_m3":56.00,"disposed_m3":130.00}`

    standing = site.engineer.get("{site.path}/progress")
    expect List.filled_by(7, i => standing.json_at("items.{i}.remaining_m3"))
      == ["1880.00", "500.00", "26.00", "900.00", "554.00", "null", "null"]

    // The pile is nearer to the bank than the cut is, so it's the cut's clay that's spare.
    forecast = site.forecast()
    expect forecast.json_at("to_dispose") == `[{"area_id":1,"material_id":1,"loose_m3":1170}]`
    expect forecast.json_at("to_buy")
      == `[{"area_id":5,"compacted_m3":94,"choices":[{"material_id":2,"loose_m3":114}]}]`
  })
}

test "the forecast follows a fill that's moved, and a material whose type is corrected" {
  with_server(() => {
    (site, at) = lay_out()
    site.revise(at.core, TestArea.fill("Core", 600).forbidding(["clay"]).at(700, 400))
    expect site.forecast().json_at("hauls.1")
      == `{"from_area_id":2,"to_area_id":5,"material_id":2,"loose_m3":560,"compacted_m3":460,"distance_m":500}`

    corrected = `{"name":"sand","soil_type":"clay"}`
    expect site.engineer.put("{site.path}/materials/2", corrected).status() == 200
    forecast = site.forecast()
    expect forecast.int_at("hauls.size") == 1 and forecast.int_at("hauls.0.to_area_id") == at.bank
    expect forecast.json_at("to_buy") == `[{"area_id":5,"compacted_m3":600,"choices":[]}]`
  })
}

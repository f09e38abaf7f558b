import keys
import server/scenarios
import ./scene { Trip, lay_out, with_server }

with scenarios
with Keys, KeyChecks = scene.fake_keys()

test "the totals count a stockpile's soil once as excavation, and leave out a voided load" {
  with_server(() => {
    (site, at) = lay_out()
    _ = site.haul(Trip { ticket: "T1", from: at.clay_cut, to: at.clay_pile, loose: 30 })
    _ = site.haul(Trip { ticket: "T2", from: at.clay_pile, to: at.bank, loose: 20 })
    _ = site.haul(Trip { ticket: "T3", from: at.clay_cut, to: at.bank, loose: 99 })
    _ = site.hauler.post("{site.path}/loads/3/void", "")
    expect site.engineer.get("{site.path}/totals").body
      == `{"loads":2,"hauled_m3":50.00,"excavated_m3":30.00,"bought_m3":0.00,`
        + `"stockpiled_m3":10.00,"placed_m3":20.00,"disposed_m3":0.00}`
  })
}

test "only the engineer reads a report" {
  with_server(() => {
    (site, _) = lay_out()
    for report in ["totals", "factors"] {
      statuses = [site.engineer, site.hauler, site.surveyor].map(
        who => who.get("{site.path}/{report}").status()
      )
      expect statuses == [200, 403, 403]
    }
  })
}

const noon: Str = "2027-02-01T12:00:00Z"

test "the factors follow the surveys, and go back when those are voided" {
  with_server(() => {
    (site, at) = lay_out()
    _ = site.survey(at.clay_cut, noon, 800)
    _ = site.survey(at.bank, noon, 640)
    _ = site.haul(Trip { from: at.clay_cut, to: at.bank, loose: 1000 })  // A ticket can come late.
    expect site.engineer.get("{site.path}/factors").json_at("items.0")
      == `{"material_id":1,"name":"clay","estimate":{"swell":1.3000,"compaction":0.9000},`
        + `"fitted":{"swell":1.2600,"compaction":0.8252},`
        + `"swell_evidence_m3":1000.00,"compaction_evidence_m3":1000.00}`

    for id in 1..=2 { _ = site.surveyor.post("{site.path}/surveys/{id}/void", "") }
    clay = site.engineer.get("{site.path}/factors")
    expect clay.json_at("items.0.fitted") == clay.json_at("items.0.estimate")
  })
}

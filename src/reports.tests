import keys
import server/scenarios
import ./scene { Trip, lay_out, with_server }

with scenarios
with Keys, KeyChecks = scene.fake_keys()

test "the totals count a stockpile's soil once as excavation, and leave out a voided load" {
  with_server(() => {
    (site, at) = lay_out()
    _ = site.haul(Trip { ticket: "T1", from: at.clay_cut, to: at.clay_pile, loose: 30 })
    _ = site.haul(Trip { ticket: "T2", from: at.clay_pile, to: at.bank, loose: 20 })
    _ = site.haul(Trip { ticket: "T3", from: at.clay_cut, to: at.bank, loose: 99 })
    _ = site.hauler.post("{site.path}/loads/3/void", "")
    expect site.engineer.get("{site.path}/totals").body
      == `{"loads":2,"hauled_m3":50.00,"excavated_m3":30.00,"bought_m3":0.00,`
        + `"stockpiled_m3":10.00,"placed_m3":20.00,"disposed_m3":0.00}`
  })
}

test "only the engineer reads a report" {
  with_server(() => {
    (site, _) = lay_out()
    for report in ["totals"] {
      statuses = [site.engineer, site.hauler, site.surveyor].map(
        who => who.get("{site.path}/{report}").status()
      )
      expect statuses == [200, 403, 403]
    }
  })
}

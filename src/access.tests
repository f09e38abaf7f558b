// Each test plays a scene in two worlds that differ in one entry, and compares all that the others
// are sent. That also finds a leak through a count, an order or a refusal.
import keys
import server/scenarios
import server/two_worlds
import ./scene { Trip, join, lay_out, noon, with_server }
import ./test_area { TestArea }

with scenarios
with Keys, KeyChecks = scene.fake_keys()

// Each write takes two more worlds. These are only for staff or the engineer, which other tests
// check.
const for_others: [Str] = [
  "POST /accounts",
  "POST /accounts/:id/token",
  "POST /sites",
  "PUT /sites/:site/members/:account_id",
  "DELETE /sites/:site/members/:account_id",
  "POST /sites/:site/materials",
  "PUT /sites/:site/materials/:id",
  "POST /sites/:site/areas",
  "PUT /sites/:site/areas/:id",
  "DELETE /sites/:site/areas/:id",
  "PUT /sites/:site/haul-rate",
]

test "a rival and a surveyor can't tell what a hauler has carried" {
  set_time_limit(5m)
  two_worlds.run(with_server, except: for_others, worlds => {
    (site, at) = lay_out()
    rival = join(site.engineer, site.path, "rival", "hauler").client
    trip = Trip { from: at.clay_cut, to: at.bank }
    _ = worlds.secretly_either(
      owner: site.hauler,
      outsiders: [rival, site.surveyor],
      () => site.haul(trip),
      () => site.haul(Trip { ticket: "T2", from: at.sand_cut, to: at.core, loose: 20 }),
    )

    _ = rival.post("{site.path}/loads", trip.body())
    _ = site.survey(at.bank, noon, 9)
    worlds.also_get(["{site.path}/loads?ticket=T2", "{site.path}/loads?area_id={at.core}&limit=1"])
  })
}

test "a hauler can't tell what a surveyor has measured" {
  set_time_limit(5m)
  two_worlds.run(with_server, except: for_others, worlds => {
    (site, at) = lay_out()
    _ = worlds.secretly_either(
      owner: site.surveyor,
      outsiders: [site.hauler],
      () => site.survey(at.bank, noon, 900),
      () => site.survey(at.clay_cut, "2027-01-01T12:00:00Z", 5),
    )

    _ = site.haul(Trip { from: at.clay_cut, to: at.bank })
  })
}

test "a hauler and a surveyor can't tell a site's prices, stocks or rate" {
  set_time_limit(5m)
  (priced, plain) = each(
    (TestArea.tip("Trader").charging([("clay", 8)]), TestArea.tip("Trader")),
    (TestArea.supplier("Trader", 1, price: 4, stock_m3: 1), TestArea.supplier("Trader", 1)),
  )
  two_worlds.run(with_server, except: for_others, worlds => {
    (site, at) = lay_out()
    id = worlds
      .secretly_either(
        owner: site.engineer,
        outsiders: [site.hauler, site.surveyor],
        () => {
          site.set_rate(0.5)
          site.post_area(priced)
        },
        () => site.post_area(plain),
      )
      .int_at("id")

    _ = site.haul(Trip { ticket: "T1", from: at.clay_cut, to: id })
    _ = site.haul(Trip { ticket: "T2", from: id, to: at.bank })
  })
}

// The query strings of the lists and the reports.
import keys
import server/scenarios
import ./scene { TestSite, Trip, balanced_site, hill, ramp, with_server }

with scenarios
with Keys, KeyChecks = scene.fake_keys()

fn site_with_two_loads() -> TestSite {
  site = balanced_site()
  for ticket in ["N9", "N10"] {
    expect site.haul(Trip { ticket, from: hill, to: ramp }).status() == 201
  }

  site
}

test "a misspelt or empty filter is refused by name" {
  with_server(() => {
    site = site_with_two_loads()
    for (target, name) in [
      ("loads?tiket=N9", "tiket"),
      ("loads?ticket=", "ticket"),
      ("loads?ticket", "ticket"),
      ("loads?area_id=", "area_id"),
      ("surveys?area_id=", "area_id"),
      ("surveys?ticket=N9", "ticket"),
      ("areas?kind=tip", "kind"),
      ("totals?hauler_id=3", "hauler_id"),
      ("forecast?as_of=2026-01-01", "as_of"),
    ] {
      reply = site.engineer.get("{site.path}/{target}")
      expect (target, reply.status()) == (target, 400) and reply.text_at("error").contains(name)
    }
  })
}

test "a right filter still works, however it's escaped, and an empty after is the first page" {
  with_server(() => {
    site = site_with_two_loads()
    for query in ["ticket=n9&limit=5&after=", "%74icket=N%39", "&ticket=N9&area_id={hill}&"] {
      reply = site.engineer.get("{site.path}/loads?{query}")
      expect reply.int_at("items.size") == 1 and reply.text_at("items.0.ticket") == "N9"
    }

    expect site.engineer.get("{site.path}/loads?ticket=N11").int_at("items.size") == 0
  })
}

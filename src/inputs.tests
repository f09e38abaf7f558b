// The query strings of the lists and the reports.
import keys
import server/scenarios
import ./scene { TestSite, Trip, balanced_site, hill, ramp, with_server }

with scenarios
with Keys, KeyChecks = scene.fake_keys()

fn site_with_two_loads() -> TestSite {
  site = balanced_site()
  for ticket in ["N9", "N10"] {
    expect site.haul(Trip { ticket, from: hill, to: ramp }).status() == 201
  }

  site
}

test "a misspelt or empty filter is refused by name" {
  with_server(() => {
    site = site_with_two_loads()
    for (target, name) in [
      ("loads?tiket=N9", "tiket"),
      ("loads?ticket=", "ticket"),
      ("loads?ticket", "ticket"),
      ("loads?area_id=", "area_id"),
      ("surveys?area_id=", "area_id"),
      ("surveys?ticket=N9", "ticket"),
      ("areas?kind=tip", "kind"),
      ("totals?hauler_id=3", "hauler_id"),
      ("forecast?as_of=2026-01-01", "as_of"),
    ] {
      reply = site.engineer.get("{site.path}/{target}")
      expect (target, reply.status()) == (target, 400) and reply.text_at("error").contains(name)
    }
  })
}

test "a right filter still works, however it's escaped, and an empty after is the first page" {
  with_server(() => {
    site = site_with_two_loads()
    for query in ["ticket=n9&limit=5&after=", "%74icket=N%39", "&ticket=N9&area_id={hill}&"] {
      reply = site.engineer.get("{site.path}/loads?{query}")
      expect reply.int_at("items.size") == 1 and reply.text_at("items.0.ticket") == "N9"
    }

    expect site.engineer.get("{site.path}/loads?ticket=N11").int_at("items.size") == 0
  })
}

test "a bad query is refused after a stranger is, and before a member in the wrong job" {
  with_server(() => {
    site = balanced_site()
    stranger = scene.add_account("stranger").client
    for (caller, target, status) in [
      (site.hauler, "totals", 403),
      (site.hauler, "totals?x=1", 400),
      (site.surveyor, "loads", 403),
      (site.surveyor, "loads?tiket=N9", 400),
      (stranger, "totals?x=1", 404),
      (stranger, "loads?ticket=", 404),
    ] {
      expect (target, caller.get("{site.path}/{target}").status()) == (target, status)
    }
  })
}

// What README.md says that each route takes. Any other takes nothing.
fn parameters_of(route: Str) -> List<Text> {
  match route.trim_prefix("/sites/:site") {
    "/loads" => ["after", "limit", "area_id", "ticket"]
    "/surveys" => ["after", "limit", "area_id"]
    "/accounts" | "/sites" | "/members" | "/materials" | "/areas" => ["after", "limit"]
    else => []
  }
}

// This finds each route by itself, including any that's added later.
test "every list and report refuses a parameter that it doesn't take, but only to its own callers" {
  with_server(() => {
    site = site_with_two_loads()
    stranger = scene.add_account("stranger").client
    routes =
      scenarios.served_routes().filter(((method, route)) => method == "GET" and route != "/healthz")
    expect routes.size >= 13
    for (_, route) in routes {
      path = route.replace("/sites/:site", site.path).replace(":id", "{ramp}")
      caller = if route == "/accounts" { scene.admin() } else { site.engineer }
      for (name, value) in [
        ("after", ""),
        ("limit", "5"),
        ("area_id", "{ramp}"),
        ("ticket", "N9"),
        ("Ticket", "N9"),
        ("site", "1"),
        ("id", "1"),
        ("colour", ""),
      ] {
        target = "{path}?{name}={value}"
        reply = caller.get(target)
        if parameters_of(route).has(name) {
          expect (target, reply.status()) == (target, 200)
        } else {
          expect (target, reply.status()) == (target, 400) and reply.text_at("error").contains(name)
        }
      }

      expect not route.contains(":site") or stranger.get("{path}?colour=red").status() == 404
    }
  })
}

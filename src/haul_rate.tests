import keys
import server/scenarios
import ./scene { join, open_site, with_server }

with scenarios
with Keys, KeyChecks = scene.fake_keys()

test "a site's rate is null until its engineer sets it, and nobody else can read or set it" {
  with_server(() => {
    (site, other_site) = (open_site(), open_site("Dam"))
    (path, unset) = ("{site.path}/haul-rate", `{"per_m3_km":null}`)
    expect site.engineer.get(path).body == unset
    for rate in [`{"per_m3_km":0.01}`, `{"per_m3_km":100.00}`] {
      expect site.engineer.put(path, rate).body == rate
      for (who, status) in [(site.hauler, 403), (site.surveyor, 403), (other_site.engineer, 404)] {
        expect who.get(path).status() == status
        expect who.put(path, `{"per_m3_km":5}`).status() == status
      }

      expect site.engineer.get(path).body == rate
    }

    expect other_site.engineer.get("{other_site.path}/haul-rate").body == unset
  })
}

test "a rate is from 0.01 to 100, with two decimals at most" {
  with_server(() => {
    site = open_site()
    path = "{site.path}/haul-rate"
    expect site.engineer.put(path, "\{}").status() == 400
    for rate in ["0", "-1", "100.01", "0.505", "null"] {
      expect site.engineer.put(path, "\{\"per_m3_km\":{rate}}").status() == 400
    }
  })
}

test "an engineer who's now a hauler can't learn a new rate by repeating their own write" {
  with_server(() => {
    site = open_site()
    (path, first) = ("{site.path}/haul-rate", `{"per_m3_km":1.00}`)
    former = join(site.engineer, site.path, "former", "engineer")
    repeating = former.client.with_header("idempotency-key", "0123456789abcdef")
    expect repeating.put(path, first).status() == 200
    expect site.engineer.put("{site.path}/members/{former.id}", `{"job":"hauler"}`).status() == 200
    expect site.engineer.put(path, `{"per_m3_km":2}`).status() == 200

    expect former.client.get(path).status() == 403
    expect repeating.put(path, first).body == first
    expect site.engineer.get(path).json_at("per_m3_km") == "2.00"
  })
}

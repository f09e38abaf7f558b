// What a wrong survey or lost tickets do to the factors and the forecast, through the routes.
import keys
import server/scenarios
import ./scene { TestSite, hill, ramp, site_with_designs, with_server }

with scenarios
with Keys, KeyChecks = scene.fake_keys()

// The area's closed periods that the fit didn't use, counting from 0.
fn left_out(site: TestSite, area_id: Int) -> List<Int> {
  periods = site.engineer.get("{site.path}/areas/{area_id}/periods")
  List
    .filled_by(periods.int_at("items.size") - 1, i => Int(i))
    .filter(i => periods.json_at("items.{i}.used_in_fit") == "false")
}

fn expect_true_balance(site: TestSite) {
  expect site.engineer.get("{site.path}/factors").json_at("items.0.fitted")
    == `{"swell":1.3000,"compaction":0.9000}`
  expect left_out(site, hill) == [] and left_out(site, ramp) == []
  forecast = site.engineer.get("{site.path}/forecast")
  expect (forecast.text_at("outcome"), forecast.json_at("warnings")) == ("balanced", "[]")
}

const later_periods: List<(Int, Int)> = [
  (2600, 10_800),
  (2600, 12_600),
  (2600, 14_400),
  (2600, 16_200),
]

test "a late first flight that's wrong is undone by the next, or by flying again" {
  start: List<(Int, Int)> =
    each([(13_000, 10_800)], [(13_000, 7200)], [(13_000, 10_800), (0, 9000)])
  with_server(() => {
    site = site_with_designs(hill_m3: 100_000, ramp_m3: 90_000)
    _ = site.build_ramp(start + later_periods)
    expect_true_balance(site)
  })
}

test "so is one of an excavation" {
  with_server(() => {
    site = site_with_designs(hill_m3: 100_000, ramp_m3: 90_000)
    _ = site.build_ramp([(13_000, 9000)] + later_periods)
    for day, dug in [12_000, 12_000, 14_000, 16_000, 18_000] { _ = site.survey_on(day, hill, dug) }
    expect_true_balance(site)
  })
}

test "so is one that ends a long period in mid-season" {
  with_server(() => {
    site = site_with_designs(hill_m3: 100_000, ramp_m3: 90_000)
    _ = site.build_ramp([
      (1300, 900),
      (1300, 1800),
      (13_000, 12_800),
      (1300, 11_700),
      (1300, 12_600),
      (1300, 13_500),
    ])
    expect_true_balance(site)
  })
}

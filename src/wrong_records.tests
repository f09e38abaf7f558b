// What a wrong survey or lost tickets do to the factors and the forecast, through the routes.
import keys
import server/scenarios
import ./scene { TestSite, hill, ramp, site_with_designs, with_server }
import ./test_area { TestArea }

with scenarios
with Keys, KeyChecks = scene.fake_keys()

// The area's closed periods that the fit didn't use, counting from 0.
fn left_out(site: TestSite, area_id: Int) -> List<Int> {
  periods = site.engineer.get("{site.path}/areas/{area_id}/periods")
  List
    .filled_by(periods.int_at("items.size") - 1, i => Int(i))
    .filter(i => periods.json_at("items.{i}.used_in_fit") == "false")
}

fn expect_true_balance(site: TestSite) {
  expect site.engineer.get("{site.path}/factors").json_at("items.0.fitted")
    == `{"swell":1.3000,"compaction":0.9000}`
  expect left_out(site, hill) == [] and left_out(site, ramp) == []
  forecast = site.forecast()
  expect (forecast.text_at("outcome"), forecast.json_at("warnings")) == ("balanced", "[]")
}

const later_periods: List<(Int, Int)> = [
  (2600, 10_800),
  (2600, 12_600),
  (2600, 14_400),
  (2600, 16_200),
]

test "a late first flight that's wrong is undone by the next, or by flying again" {
  start: List<(Int, Int)> =
    each([(13_000, 10_800)], [(13_000, 7200)], [(13_000, 10_800), (0, 9000)])
  with_server(() => {
    site = site_with_designs(hill_m3: 100_000, ramp_m3: 90_000)
    _ = site.build_ramp(start + later_periods)
    expect_true_balance(site)
  })
}

test "an excavation's late first flight that's wrong is undone by the next" {
  with_server(() => {
    site = site_with_designs(hill_m3: 100_000, ramp_m3: 90_000)
    _ = site.build_ramp([(13_000, 9000)] + later_periods)
    for day, dug in [12_000, 12_000, 14_000, 16_000, 18_000] { _ = site.survey_on(day, hill, dug) }
    expect_true_balance(site)
  })
}

test "a wrong survey that ends a long period in mid-season is undone by the next" {
  with_server(() => {
    site = site_with_designs(hill_m3: 100_000, ramp_m3: 90_000)
    _ = site.build_ramp([
      (1300, 900),
      (1300, 1800),
      (13_000, 12_800),
      (1300, 11_700),
      (1300, 12_600),
      (1300, 13_500),
    ])
    expect_true_balance(site)
  })
}

test "a wrong baseline leaves out the period after it" {
  with_server(() => {
    site = site_with_designs(hill_m3: 100_000, ramp_m3: 90_000)
    _ = site.build_ramp([(0, 0), (0, 1800), (13_000, 9000)] + later_periods)
    expect left_out(site, ramp) == [0, 1, 2]
    expect site.forecast().text_at("outcome") == "balanced"
  })
}

// Ramp's periods that are left out, Till's compaction and the surplus. There's no warning.
fn unwarned_outcome(periods: [(Int, Int)]) -> (List<Int>, Text, Int) {
  site = site_with_designs(hill_m3: 100_000, ramp_m3: 90_000)
  _ = site.build_ramp(periods)
  forecast = site.forecast()
  expect forecast.json_at("warnings") == "[]" and forecast.int_at("shortfall_compacted_m3") == 0
  (
    left_out(site, ramp),
    site.engineer.get("{site.path}/factors").json_at("items.0.fitted.compaction"),
    forecast.int_at("surplus_loose_m3"),
  )
}

test "a wrong latest survey is used if some soil could explain it" {
  // Not 7,200.
  periods: List<(Int, Int)> = [(2600, 1800), (2600, 3600), (2600, 5400), (2600, 7600)]
  with_server(() => { expect unwarned_outcome(periods) == ([], "0.9488", 6700) })
}

test "a little scatter in short periods can hide that a long one undoes a wrong survey" {
  (third, outcome): (Int, (List<Int>, Text, Int)) =
    each((11_700, ([], "0.9000", 0)), (11_720, ([0], "0.9606", 6971)))

  // The first survey is 800 low.
  periods: List<(Int, Int)> = [
    (2600, 1000),
    (13_000, 10_800),
    (1300, third),
    (1300, 12_600),
    (1300, 13_500),
  ]
  with_server(() => { expect unwarned_outcome(periods) == outcome })
}

// ## A fill of two materials
// Loose volumes from Hill and Crag, and then the surveys of Hill, Crag and Ramp.
type MixedDay = (Int, Int, Int, Int, Int)

// Crag is of the rock Stone, which really packs to 1.1, and not the usual 1.3. Returns Ramp's
// periods that are left out, Stone's compaction and the surplus. The first day is all Till, and is
// right.
fn after_mixed_days(later_days: List<MixedDay>) -> (List<Int>, Text, Int) {
  site = site_with_designs(hill_m3: 100_000, ramp_m3: 200_000)
  expect site.add_material("rock") == 2
  crag = site.add_area(TestArea.excavation("Crag", 2, 100_000).at(2000, 0))
  days: List<MixedDay> = [(26_000, 0, 20_000, 0, 18_000)] + later_days
  for day, (till, stone, of_hill, of_crag, of_ramp) in days {
    site.haul_on(day, hill, ramp, till)
    site.haul_on(day, crag, ramp, stone)
    for (area, volume) in [(hill, of_hill), (crag, of_crag), (ramp, of_ramp)] {
      _ = site.survey_on(day, area, volume)
    }
  }

  factors = site.engineer.get("{site.path}/factors")
  expect factors.json_at("items.0.fitted.compaction") == "0.9000"
  (
    left_out(site, ramp),
    factors.json_at("items.1.fitted.compaction"),
    site.forecast().int_at("surplus_loose_m3"),
  )
}

test "lost tickets of clay aren't counted as rock, however much right clay follows" {
  ticketed = each(0, 1300)  // Of 2,600.
  var days: List<MixedDay> = [
    (ticketed, 0, 22_000, 0, 19_800),
    (0, 6200, 22_000, 4000, 24_200),
    (0, 6200, 22_000, 8000, 28_600),
    (0, 6200, 22_000, 12_000, 33_000),
  ]
  for n in 1..=each(0, 4) {
    days.push((2600, 0, 22_000 + 2000 * n, 12_000, 33_000 + 1800 * n))
  }

  with_server(() => { expect after_mixed_days(days) == ([1], "1.1033", 407) })
}

test "right periods of rock don't make up for its lost tickets" {
  days: List<MixedDay> = [
    (0, 3100, 20_000, 2000, 20_200),
    (0, 3100, 20_000, 4000, 22_400),
    (0, 775, 20_000, 5000, 23_500),
    (0, 3100, 20_000, 7000, 25_700),
    (0, 3100, 20_000, 9000, 27_900),
  ]
  with_server(() => { expect after_mixed_days(days) == ([3], "1.1049", 626) })
}

test "a period of rock that undoes a wrong survey is used" {
  days: List<MixedDay> = [
    (0, 7750, 20_000, 5000, 24_500),
    (0, 1550, 20_000, 6000, 24_600),
    (0, 7750, 20_000, 11_000, 30_100),
    (0, 7750, 20_000, 16_000, 35_600),
  ]
  with_server(() => { expect after_mixed_days(days) == ([], "1.1025", 295) })
}

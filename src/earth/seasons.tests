// Draws an area's season with exact records, makes some of them wrong, and looks at which periods
// the fit uses. A period has from 1 to 90,000 m3, and an estimate is anywhere within the limits.
import random { Rng }
import ./calibration
import ./layout { Area, AreaVolume }
import ./samples { book_of, clay, cut, fill, hour }
import ./soil { Factor, Factors, Volume }

// A period's loose volume, by material id. It's empty for a pause.
type Work = Map<Int, Int>

// Survey n ends period n.
data Season { area: Area, estimates: Map<Int, Factors>, periods: List<Work>, surveys: List<Volume> }

fn any_size(edit rng: Rng) -> Int { rng.between(1, 9) * Int(10).pow(rng.below(5)) }

fn any_work(edit rng: Rng, materials: [Int]) -> Work {
  var work = Work()
  for id in materials {
    if rng.chance(0.7) { work[id] = any_size(edit rng) }
  }

  work
}

// Each material has three periods to itself, besides `spare` periods in a row, the first of which
// is also returned. The season starts with a load, so it has no baseline.
fn draw_season(
  edit rng: Rng,
  area: Area,
  materials: [Int],
  spare: Size,
  spare_is_first: Bool = false,
) -> (Season, Int) {
  var periods = List<Work>()
  for id in materials {
    for _ in 0..3 { periods.push(Map.of_pairs([(id, any_size(edit rng))])) }
  }

  for _ in 0..rng.below(5) { periods.push(any_work(edit rng, materials)) }
  rng.shuffle(edit periods)
  at = if spare_is_first { 0 } else { rng.between(0, periods.size) }
  for _ in 0..spare { periods.insert(at, any_work(edit rng, materials)) }
  if periods[0].is_empty() { periods[0][materials[0]] = any_size(edit rng) }

  // What a loose cubic metre really adds to the surveys. It needn't be one that the fit believes.
  var growth = Map<Int, Volume>(), estimates = Map<Int, Factors>()
  for id in materials {
    growth[id] = Volume.units(rng.between(45, 120))
    estimates[id] = Factors {
      swell: Factor.units(rng.between(9000, 20_000)),
      compaction: Factor.units(rng.between(6000, 15_000)),
    }
  }

  changes = periods.map(work => work.map((id, loose) => growth[id] * loose).sum())
  surveys = List.filled_by(periods.size, end => changes[..=end].sum())
  (Season { area, estimates, periods, surveys }, at)
}

// Whether the fit uses each period.
fn Season.used(self) -> List<Bool> {
  var book =
    book_of(@area, List.filled_by(@surveys.size, at => (Int(at), AreaVolume(@surveys[at]))))
  for at, work in @periods {
    for id, loose in work {
      for done in 0..loose by 1000 {
        load = Volume(min(loose - done, 1000))
        if @area.purpose is :fill(_, _) {
          book.arrive(hour(at), id, load)
        } else {
          book.depart(hour(at), load)
        }
      }
    }
  }

  found = calibration.calibrate([book], @estimates)
  List.filled_by(@periods.size, period => found.has_used(book, period))
}

fn Season.with_wrong_survey(self, edit rng: Rng, at: Int) -> Season {
  var season = copy self
  error = Volume(any_size(edit rng) * if rng.chance(0.5) { 1 } else { -1 })
  season.surveys[at] = max(season.surveys[at] + error, 0)
  season
}

// The same work in an area that already held this much, as a survey before it found.
fn Season.with_baseline(self, volume: Volume) -> Season {
  Season {
    ..self,
    periods: [Work()] + @periods,
    surveys: [volume] + @surveys.map(survey => survey + volume),
  }
}

// Each kind of area that the fit learns from, with its materials.
fn each_area() -> (Area, List<Int>) {
  each((cut(1, clay), [1]), (fill(1), [1]), (fill(1), [1, 2]), (fill(1), [1, 2, 3]))
}

test "the two periods around one wrong survey are both used or both left out" (seed: u32) {
  var rng = random.new(seed)
  (area, materials) = each_area()
  (right, at) = draw_season(edit rng, area, materials, spare: 2)
  (was_used, is_used) = (right.used(), right.with_wrong_survey(edit rng, at).used())
  expect is_used[at] == is_used[at + 1]

  // Leaving out more than that would be no cure.
  expect is_used[at] or not (was_used[at] and was_used[at + 1])
  for other, work in right.periods {
    expect other == at or other == at + 1 or work.is_empty() or is_used[other] == was_used[other]
  }
}

test "the two periods around a wrong baseline are both left out" (seed: u32) {
  var rng = random.new(seed)
  (area, materials) = each_area()
  (plain, _) = draw_season(edit rng, area, materials, spare: 1, spare_is_first: true)
  right = plain.with_baseline(200_000)
  expect right.used() == [false] + plain.used()

  // Any less could be the rounding of a short period's surveys, scaled up to the first's size.
  sizes = plain.periods.map(work => work.values().sum()).filter(size => size > 0)
  least = sizes[0] / (10 * (sizes.min() else panic("it has loads")))
  var wrong = copy right
  wrong.surveys[0] += Volume((least + any_size(edit rng)) * each(-1, 1))
  expect wrong.used() == [false, false] + plain.used()[1..]
}

// Each material keeps none, some or all of its tickets.
fn with_lost_tickets(edit rng: Rng, work: Work) -> Work {
  kept = work.map((id, loose) => (id, loose * rng.between(0, 4) / 4))
  Map.of_pairs(kept.filter(((_, loose)) => loose > 0))
}

test "right periods never make up for lost tickets" (seed: u32) {
  var rng = random.new(seed)
  (area, materials) = each_area()
  spare: Size = each(1, 2)
  (right, at) = draw_season(edit rng, area, materials, spare)
  var season = copy right
  for edit work in season.periods[at..at + spare] { work = with_lost_tickets(edit rng, work) }

  // A period is used only if it would be as the area's only one, and a right one always is then.
  for period, is_used in season.used() {
    change = season.surveys[period] - (season.surveys.get(period - 1) else 0)
    alone = Season { ..season, periods: [season.periods[period]], surveys: [change] }
    expect is_used == alone.used()[0] or (not is_used and at <= period < at + spare)
  }
}

// The most that one of these periods' changes differs from what their median ratio would give it.
fn scatter(periods: [(Int, Volume)]) -> F64 {
  ratios = periods.map(((loose, change)) => F64(change) / F64(loose)).sorted_by(ratio => ratio)
  typical = ratios[(ratios.size - 1) / 2]
  periods.map(((loose, change)) => (F64(change) - typical * F64(loose)).abs()).max_by(it => it)
    else panic("there are periods")
}

// This is the limit that README.md gives, for an area of one material.
test "half of an error isn't kept if it's over ten times the other periods' scatter, scaled up" {
  var rng = random.new(1)
  area = each(cut(1, clay), fill(1))
  for _ in 0..3000 {
    // Each period is its loose volume and its surveyed change.
    var periods = List.filled_by(rng.between(5, 7), _ => {
      loose = rng.between(300, 1000) * if rng.chance(0.3) { 10 } else { 1 }
      (loose, Volume.units(70 * loose + rng.between(-500, 500)))
    })

    at = rng.below(periods.size - 1)
    for edit period in periods[at..at + 2] { period.1 = Volume.units(70 * period.0) }
    sizes = periods.map(period => F64(period.0)).sorted_by(size => size)
    limit = 10 * scatter(periods[..at] + periods[at + 2..]) * sizes[sizes.size - 1] / sizes[0]
    error = Volume(limit.ceil().to_int() else panic("it's finite"))

    var surveys = List.filled_by(periods.size, end => periods[..=end].sum(period => period.1))
    surveys[at] += if surveys[at] >= error and rng.chance(0.5) { -error } else { error }
    work = periods.map(period => Map.of_pairs([(1, period.0)]))
    is_used = Season { area, estimates: samples.estimates(), periods: work, surveys }.used()
    expect is_used[at] == is_used[at + 1]
  }
}

import random
import ./layout { AreaVolume }
import ./ledger { Load }
import ./samples { after_loads, book_of, clay, cut, estimates, fill, load, pile, sand }
import ./soil { LoadVolume }

fn calibrated(books: [Book], loads: [Load]) -> Calibration {
  calibrate(after_loads(books, loads), estimates())
}

test "loads that no survey has closed teach nothing" {
  found = calibrated([book_of(cut(1, clay)), book_of(fill(2))], [load(1, 2, 1000, at: 1)])
  expect found.materials[1] == Fitted { factors: estimates()[1] }
}

test "an excavation gives the swell, and a fill the compaction" {
  // 800 m3 swells by 1.25 and packs to 0.8. The estimates of 1.3 and 0.9 count as 200 m3.
  books = [book_of(cut(1, clay), [(5, 800)]), book_of(fill(2), [(5, 640)])]
  found = calibrated(books, [load(1, 2, 1000, at: 1)])
  expect found.factors(1).swell == 1.26         // (1000 + 260) / (800 + 200)
  expect found.factors(1).compaction == 0.8252  // (640 + 180) / (1000 / 1.26 + 200)
  expect found.materials[1].swell_evidence == 1000
    and found.materials[1].compaction_evidence == 1000
  expect found.factors(2) == estimates()[2]
}

test "a stop at a stockpile doesn't change what's learned" {
  books = [
    book_of(cut(1, clay), [(5, 800)]),
    book_of(fill(2), [(5, 640)]),
    book_of(pile(3, clay), [(5, 0)]),
  ]
  expect calibrated(books, [load(1, 3, 1000, at: 1), load(3, 2, 1000, at: 2)])
    == calibrated(books, [load(1, 2, 1000, at: 1)])
}

test "a survey before the first load is a baseline" {
  plain = [book_of(cut(1, clay), [(5, 800)]), book_of(fill(2), [(5, 640)])]
  begun = [book_of(cut(1, clay), [(0, 300), (5, 1100)]), book_of(fill(2), [(0, 60), (5, 700)])]
  expect calibrated(begun, [load(1, 2, 1000, at: 1)])
    == calibrated(plain, [load(1, 2, 1000, at: 1)])
}

test "a period that no soil could explain teaches nothing" {
  measured: AreaVolume = each(0, 80, 8000)
  books = [book_of(cut(1, clay), [(5, measured)]), book_of(fill(2), [(5, measured)])]
  expect calibrated(books, [load(1, 2, 1000, at: 1)]).materials[1]
    == Fitted { factors: estimates()[1] }
}

fn volume(amount: F64) -> Volume {
  Volume.from_float(amount, :half_even) else panic("it's finite")
}

test "a season of noisy tickets and surveys gives the true factors of two mixed soils" {
  var rng = random.new(each(0..20))
  (swells, compactions) = ([1.42, 1.08], [0.8, 0.99])
  var dug = [0.0, 0.0], placed = 0.0, loads = List<Load>()
  var surveys = List.filled(3, List<(Int, AreaVolume)>())
  for week in 0..30 {
    clay_share = rng.float()
    for _ in 0..200 {
      which = if rng.float() < clay_share { 0 } else { 1 }
      bank = 12 * (0.85 + 0.3 * rng.float()) / swells[which]  // A ticket always says 12.
      dug[which] += bank
      placed += bank * compactions[which]
      loads.push(load(which + 1, 3, 12, at: week))
    }

    for i, truth in [dug[0], dug[1], placed] {
      surveys[i].push((week, volume(truth + 40 * rng.float())))
    }
  }

  books = [
    book_of(cut(1, clay), surveys[0]),
    book_of(cut(2, sand), surveys[1]),
    book_of(fill(3), surveys[2]),
  ]
  found = calibrated(books, loads)
  for i in 0..2 {
    expect (F64(found.factors(i + 1).swell) - swells[i]).abs() < 0.015
    expect (F64(found.factors(i + 1).compaction) - compactions[i]).abs() < 0.015
  }
}

// ## When surveys or tickets are wrong
fn is_near(found: Factors, wanted: Factors, within: Factor) -> Bool {
  (found.swell - wanted.swell).abs() <= within
    and (found.compaction - wanted.compaction).abs() <= within
}

// A working day digs 500 m3 on average, and a survey may be out by 40% of that.
test "rough surveys give the true factors, however often they're flown" {
  var rng = random.new(each(0..10))
  (days_apart, is_mixed) = (each(1, 2, 7), each(false, true))
  truths = [Factors { swell: 1.42, compaction: 0.8 }, Factors { swell: 1.08, compaction: 0.99 }]
  var so_far = [0.0, 0.0, 0.0], loads = List<Load>()
  var surveys = List.filled(3, List<(Int, AreaVolume)>())
  for day in 1..=280 {
    which = if is_mixed { day / 20 % 2 } else { 0 }
    if day % 7 != 0 {
      bank = 300 + 400 * rng.float()
      so_far[which] += bank
      so_far[2] += bank * F64(truths[which].compaction)
      loads.push(load(which + 1, 3, volume(bank * F64(truths[which].swell)), at: day))
    }

    if day % days_apart != 0 { continue }
    for i, truth in so_far {
      surveys[i].push((day, volume(max(truth + 400 * rng.float() - 200, 0))))
    }
  }

  books = [
    book_of(cut(1, clay), surveys[0]),
    book_of(cut(2, sand), surveys[1]),
    book_of(fill(3), surveys[2]),
  ]
  found = calibrated(books, loads)
  expect is_near(found.factors(1), truths[0], 0.03)
  expect not is_mixed or is_near(found.factors(2), truths[1], 0.03)
}

type DaysWork = Int where 300 <= it <= 600
type Day = Int where 0 <= it <= 5

// The exact surveys of an area that grows by `factor` for each bank cubic metre.
fn flights(days: [DaysWork], factor: Volume) -> List<(Int, AreaVolume)> {
  List.filled_by(days.size, day => (day, factor * days[..=day].sum(bank => Int(bank))))
}

// This clay swells by 1.25 and packs to 0.8, which isn't what was estimated.
fn days_loads(days: [DaysWork]) -> List<Load> {
  List.filled_by(days.size, day => load(1, 2, Volume.units(125 * days[day]), at: day))
}

test "one wrong survey between right ones changes no factor, however wrong it is" (
  days: [DaysWork; 7],
  wrong_day: Day,
  is_of_fill: Bool,
  error: i16,
) {
  var surveys = [flights(days, 1), flights(days, 0.8)]
  loads = days_loads(days)
  right = calibrated([book_of(cut(1, clay), surveys[0]), book_of(fill(2), surveys[1])], loads)

  edit wrong = surveys[if is_of_fill { 1 } else { 0 }][wrong_day]
  wrong.1 = max(wrong.1 + Volume.units(10 * Int(error)), 0)
  found = calibrated([book_of(cut(1, clay), surveys[0]), book_of(fill(2), surveys[1])], loads)
  expect is_near(found.factors(1), right.factors(1), 0.0001)
}

test "a day whose tickets are lost or doubled teaches nothing, since no later survey undoes that" (
  days: [DaysWork; 6],
  wrong_day: Day,
) {
  var loads = days_loads(days)
  ticketed = loads.remove(wrong_day)
  right_tickets = loads.sum(each_load => Volume(each_load.loose_m3))
  match each(0, 1, 2) {
    0 => {}
    1 => loads.push(Load { ..ticketed, loose_m3: Volume(days[wrong_day] / 2) })
    else => loads.extend([ticketed, ticketed])
  }

  books = [book_of(cut(1, clay), flights(days, 1)), book_of(fill(2), flights(days, 0.8))]
  found = calibrated(books, loads).materials[1]
  expect found.swell_evidence == right_tickets and found.compaction_evidence == right_tickets
}

test "a baseline makes up for nothing" {
  days: [DaysWork; 3] = [500, 500, 500]
  begun = book_of(fill(2), [(-1, 300), (0, 400), (1, 800), (2, 1200)])
  found = calibrated([book_of(cut(1, clay)), begun], days_loads(days))
  expect List.filled_by(5, period => found.has_used(begun, period))
    == [false, false, true, true, false]
}

test "rounded surveys don't make a right baseline look wrong" {
  // Each 100 m3 really adds 69.2308, so the short periods agree on a ratio that's a little low.
  surveys: [(Int, AreaVolume)] = [(-1, 0), (0, 9000), (1, 9069.23), (2, 9138.46), (3, 9207.69)]
  loads = List.filled(13, load(1, 2, 1000, at: 0)) + [1, 2, 3].map(at => load(1, 2, 100, at))
  found = calibrated([book_of(cut(1, clay)), book_of(fill(2), surveys)], loads)
  expect found.materials[1].compaction_evidence == 13_300
}

// ## At the limits
test "periods at the limits count as evidence, and leave the factors at the limits" {
  // 11 m3 of bank is 9.9 loose and 6.6 compacted at the least, and 22 and 16.5 at the most.
  cases: List<(LoadVolume, AreaVolume, Factors)> = [
    (9.9, 6.6, Factors { swell: 0.9, compaction: 0.6 }),
    (22, 16.5, Factors { swell: 2, compaction: 1.5 }),
  ]
  for (loose, compacted, factors) in cases {
    surveyed = [book_of(cut(1, clay), [(5, 11)]), book_of(fill(2), [(5, compacted)])]
    books = after_loads(surveyed, [load(1, 2, loose, at: 1)])
    expect calibrate(books, Map.of_pairs([(1, factors)])).materials[1]
      == Fitted { factors, swell_evidence: loose, compaction_evidence: loose }
  }
}

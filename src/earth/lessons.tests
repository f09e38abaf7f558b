import ./samples { clay, cut, estimates, fill }
import ./soil { Swell }

fn believes(area: Area, period: Period, surveyed_change: Volume, swells: [Swell] = []) -> Bool {
  var known = estimates()
  for i, swell in swells { known[i + 1].swell = swell }
  is_believable(area, period, surveyed_change, known)
}

const least: Volume = 0.01

type Multiple = Int where 1 <= it <= 1_000_000

test "a swell that's exactly at a limit is believable, and one just past it isn't" (n: Multiple) {
  bank = least * 10 * n
  expect believes(cut(1, clay), Period { left: least * 9 * n }, bank)
  expect believes(cut(1, clay), Period { left: least * 20 * n }, bank)
  expect not believes(cut(1, clay), Period { left: least * (9 * n - 1) }, bank)
  expect not believes(cut(1, clay), Period { left: least * (20 * n + 1) }, bank)
}

type Step = Int where 3 <= it <= 6

// A swell is 0.9, 1.2, 1.5 or 1.8, so the bank volume is in thirtieths, and has no exact decimal.
test "a compaction that's exactly at a limit is believable, of one material or of two" (
  parts: [(Multiple, Step); 2],
  is_mixed: Bool,
) {
  var period = Period {}, swells = List<Swell>(), thirtieths = 0
  for (n, step) in parts.first_items(if is_mixed { 2 } else { 1 }) {
    swells.push(Factor.units(3000 * step))
    period.arrived[swells.size] = least * step * n
    thirtieths += n
  }

  (densest, loosest) = (least * 2 * thirtieths, least * 5 * thirtieths)
  expect believes(fill(3), period, densest, swells) and believes(fill(3), period, loosest, swells)
  expect not believes(fill(3), period, densest - least, swells)
  expect not believes(fill(3), period, loosest + least, swells)
}

test "the most that a site can record in one period is no trouble" {
  all_loads: Volume = 1_000_000_000
  expect not believes(cut(1, clay), Period { left: all_loads }, each(-100_000_000, 100_000_000))
  expect not believes(fill(2), Period { arrived: Map.of_pairs([(1, all_loads)]) }, 100_000_000, [
    0.9,
  ])
}

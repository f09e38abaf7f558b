// How far each of an area's periods is out of line with the others.
//
// Loads are converted by factors that are only estimates, so even a right period's survey differs
// from them. What right periods share is the ratio of the one to the other, and a period's misfit
// is what that ratio doesn't explain.
import ./least_squares

// What the loads of one period say that the area grew by, and what the surveys say.
pub data Reading { expected: F64, surveyed: F64, is_believable: Bool }

// A wrong survey spoils two periods, and it takes three right ones to outvote those.
const spoiled = 2
const quorum = spoiled + 1

// The vote by volume stands unless the other does better by this many times its typical misfit.
// Rough surveys seldom give that by chance.
const clear_margin = 10.0

// Each period's misfit, in whole hundredths of a cubic metre.
//
// There are two ways to find the ratio. A vote by volume is best for rough surveys, but a long
// period wins it even if it's wrong. A vote by number is then right, but is at the mercy of short
// periods' noise. So both are tried.
pub fn find(readings: [Reading]) -> List<F64> {
  worked = readings.filter(reading => reading.expected > 0)
  usual = ratio_by_volume(worked)
  by_volume = misfits(readings, usual)
  if worked.size < quorum { return by_volume }

  agreed = median(worked.map(reading => reading.ratio()).sorted_by(ratio => ratio))
  is_better = is_clearly_better(misfits(worked, agreed), than: misfits(worked, usual))
  if is_better { misfits(readings, agreed) } else { by_volume }
}

fn Reading.ratio(self) -> F64 { @surveyed / @expected }

fn misfits(readings: [Reading], ratio: F64) -> List<F64> {
  readings.map(reading => ((reading.surveyed - ratio * reading.expected) * 100).round())
}

// It's better in all but the worst periods taken together, or in the typical one.
fn is_clearly_better(misfits: [F64], than: [F64]) -> Bool {
  (ours, theirs) = (sorted_sizes(misfits), sorted_sizes(than))
  kept = ours.size - spoiled
  max(theirs[..kept].sum() - ours[..kept].sum(), median(theirs)) >= clear_margin * median(ours)
}

fn sorted_sizes(misfits: [F64]) -> List<F64> {
  misfits.map(misfit => misfit.abs()).sorted_by(size => size)
}

fn median(sorted: [F64]) -> F64 { sorted[(sorted.size - 1) / 2] }

// The median by volume. The estimates have a vote too, which settles it between two periods of one
// size.
fn ratio_by_volume(worked: [Reading]) -> F64 {
  var votes = worked.map(reading => (reading.ratio(), reading.expected))
  votes.push((1.0, least_squares.weight_of_estimate))
  votes.sort_by(vote => vote.0)

  var to_middle = votes.sum(vote => vote.1) / 2
  for (ratio, volume) in votes {
    to_middle -= volume
    if to_middle <= 0 { return ratio }
  }

  panic("the votes add up to more than half of their total")
}

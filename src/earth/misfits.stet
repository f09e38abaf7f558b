// How far each of an area's periods is out of line with the others.
//
// Loads are converted by factors that are only estimates, so even a right period's survey differs
// from them. What a material's right periods share is the ratio of the one to the other, and a
// period's misfit is what its materials' ratios don't explain.
import ./least_squares

// What the loads of one period say that the area grew by, for each material's id, and what the
// surveys say.
pub data Reading { parts: List<(Int, F64)>, surveyed: F64, is_believable: Bool }

pub fn Reading.expected(self) -> F64 { @parts.sum(part => part.1) }

fn Reading.ratio(self) -> F64 { @surveyed / @expected() }

// A wrong survey spoils two periods, and it takes three right ones to outvote those.
const spoiled = 2
const quorum = spoiled + 1

// A difference is clear if it's this many times the misfits that it's compared with. Rough surveys
// seldom give that by chance.
const clear_margin = 10.0

// Each period's misfit, in whole hundredths of a cubic metre.
//
// There are two ways to find the ratios. One vote by volume, for all materials, is best for rough
// surveys. But a long period wins it even if it's wrong, and so does one material over another. A
// vote by number for each material is then right, but is at the mercy of short periods' noise. So
// both are tried.
pub fn find(readings: [Reading]) -> List<F64> {
  worked = readings.filter(reading => reading.expected() > 0)
  by_volume = Ratios { usual: ratio_by_volume(worked) }
  by_number = Ratios { ..by_volume, own: ratios_by_number(worked) }
  is_better = not by_number.own.is_empty()
    and is_clearly_better(by_number.misfits(worked), than: by_volume.misfits(worked))
  if is_better { by_number.misfits(readings) } else { by_volume.misfits(readings) }
}

// Whether the first period is clearly out of line with every other, and its materials have enough
// periods to themselves to show it. `misfits` is what `find` gave.
pub fn is_only_first_wrong(readings: [Reading], misfits: [F64]) -> Bool {
  [first, ..] = readings else return false
  var witnesses = Map<Int, Int>()
  for at in 1..readings.size {
    // A shorter period's noise, and its surveys' rounding, count for more at the first's size.
    expected = readings[at].expected()
    scale = if expected > 0 { max(first.expected() / expected, 1) } else { 1.0 }
    scaled_down = misfits[0].abs() / scale
    if scaled_down <= clear_margin * misfits[at].abs() { return false }
    if scaled_down > 1 and readings[at].parts is [(id, _)] and expected > 0 {
      witnesses.increment(id)
    }
  }

  first.parts.all(((id, _)) => (witnesses.get(id) else 0) >= quorum)
}

// `own` is by material id, and any other material has the usual ratio.
data Ratios { usual: F64, own: Map<Int, F64> = Map() }

fn Ratios.misfits(self, readings: [Reading]) -> List<F64> {
  readings.map(reading => {
    explained = reading.parts.sum(((id, expected)) => expected * (@own.get(id) else @usual))
    ((reading.surveyed - explained) * 100).round()
  })
}

// It's better in all but the worst periods taken together, or in the typical one.
fn is_clearly_better(misfits: [F64], than: [F64]) -> Bool {
  (ours, theirs) = (sorted_sizes(misfits), sorted_sizes(than))
  kept = ours.size - spoiled
  max(theirs[..kept].sum() - ours[..kept].sum(), median(theirs)) >= clear_margin * median(ours)
}

fn sorted_sizes(misfits: [F64]) -> List<F64> {
  misfits.map(misfit => misfit.abs()).sorted_by(size => size)
}

fn median(sorted: [F64]) -> F64 { sorted[(sorted.size - 1) / 2] }

// The median by volume. The estimates have a vote too, which settles it between two periods of one
// size.
fn ratio_by_volume(worked: [Reading]) -> F64 {
  var votes = worked.map(reading => (reading.ratio(), reading.expected()))
  votes.push((1.0, least_squares.weight_of_estimate))
  votes.sort_by(vote => vote.0)

  var to_middle = votes.sum(vote => vote.1) / 2
  for (ratio, volume) in votes {
    to_middle -= volume
    if to_middle <= 0 { return ratio }
  }

  panic("the votes add up to more than half of their total")
}

// The median of the periods that each material has to itself, if it has enough of them.
fn ratios_by_number(worked: [Reading]) -> Map<Int, F64> {
  var votes = Map<Int, List<F64>>()
  for reading in worked {
    if reading.parts is [(id, _)] { votes.get_or_insert(id, []).push(reading.ratio()) }
  }

  votes.retain((_, ratios) => ratios.size >= quorum)
  Map.of_pairs(votes.map((id, ratios) => (id, median(ratios.sorted_by(ratio => ratio)))))
}

// How far each of an area's periods is out of line with the others.
//
// Loads are converted by factors that are only estimates, so even a right period's survey differs
// from them. What a material's right periods share is the ratio of the one to the other, and a
// period's misfit is what its materials' ratios don't explain.
import ./least_squares

// What the loads of one period say that the area grew by, for each material's id, and what the
// surveys say.
pub data Reading { parts: List<(Int, F64)>, surveyed: F64, is_believable: Bool }

fn Reading.expected(self) -> F64 { @parts.sum(part => part.1) }

pub fn Reading.is_pause(self) -> Bool { @expected() == 0 }

fn Reading.ratio(self) -> F64 { @surveyed / @expected() }

// The id of the material that has this period to itself.
fn Reading.only_material(self) -> Int? {
  if @parts is [(id, _)] and not @is_pause() { id } else { none }
}

// A wrong survey spoils two periods, and it takes three right ones to outvote those.
const spoiled = 2
const quorum = spoiled + 1

// A difference is clear if it's this many times the misfits that it's compared with. Rough surveys
// seldom give that by chance.
const clear_margin = 10.0

// Each period's misfit, in whole hundredths of a cubic metre.
//
// There are two ways to find the ratios. One vote by volume, for all materials, is best for rough
// surveys. But a long period wins it even if it's wrong, and so does one material over another. A
// vote by number for each material is then right, but is at the mercy of short periods' noise. So
// both are tried.
pub fn find(readings: [Reading]) -> List<F64> {
  (usual, own) = (ratio_by_volume(readings), ratios_by_number(readings))
  by_volume = misfits_by(readings, _ => usual)
  if own.is_empty() { return by_volume }

  by_number = misfits_by(readings, id => own.get(id) else usual)
  if is_clearly_better(readings, by_number, than: by_volume) { by_number } else { by_volume }
}

// Whether the first period is clearly out of line with every other, and its materials have enough
// periods to themselves to show it. `misfits` is what `find` gave.
pub fn is_only_first_wrong(readings: [Reading], misfits: [F64]) -> Bool {
  [first, ..] = readings else return false
  var witnesses = Map<Int, Int>()
  for at in 1..readings.size {
    other = readings[at]

    // A shorter period's noise counts for more at the first's size, and so does its surveys'
    // rounding, which is up to one hundredth.
    scale = if other.is_pause() { 1.0 } else { max(first.expected() / other.expected(), 1) }
    scaled_down = misfits[0].abs() / scale
    if scaled_down <= clear_margin * misfits[at].abs() { return false }
    if scaled_down > 1 and other.only_material() is some(id) { witnesses.increment(id) }
  }

  first.parts.all(((id, _)) => (witnesses.get(id) else 0) >= quorum)
}

fn misfits_by(readings: [Reading], ratio_of: fn(Int) -> F64) -> List<F64> {
  readings.map(reading => {
    explained = reading.parts.sum(((id, expected)) => expected * ratio_of(id))
    ((reading.surveyed - explained) * 100).round()
  })
}

// It's better in all but the worst periods taken together, or in the typical one.
fn is_clearly_better(readings: [Reading], misfits: [F64], than: [F64]) -> Bool {
  (ours, theirs) = (sorted_sizes(readings, misfits), sorted_sizes(readings, than))
  kept = ours.size - spoiled
  max(theirs[..kept].sum() - ours[..kept].sum(), median(theirs)) >= clear_margin * median(ours)
}

// Pauses are left out, since no ratio changes their misfits.
fn sorted_sizes(readings: [Reading], misfits: [F64]) -> List<F64> {
  var sizes = List<F64>()
  for at, reading in readings {
    if not reading.is_pause() { sizes.push(misfits[at].abs()) }
  }

  sizes.sort_by(size => size)
  sizes
}

fn median(sorted: [F64]) -> F64 { sorted[(sorted.size - 1) / 2] }

// The median by volume. The estimates have a vote too, which settles it between two periods of one
// size.
fn ratio_by_volume(readings: [Reading]) -> F64 {
  var votes = readings.filter_map(reading => {
    if reading.is_pause() { none } else { (reading.ratio(), reading.expected()) }
  })

  votes.push((1.0, least_squares.weight_of_estimate))
  votes.sort_by(vote => vote.0)

  var to_middle = votes.sum(vote => vote.1) / 2
  for (ratio, volume) in votes {
    to_middle -= volume
    if to_middle <= 0 { return ratio }
  }

  panic("the votes add up to more than half of their total")
}

// The median of the periods that each material has to itself, if it has enough of them.
fn ratios_by_number(readings: [Reading]) -> Map<Int, F64> {
  var votes = Map<Int, List<F64>>()
  for reading in readings {
    if reading.only_material() is some(id) { votes.get_or_insert(id, []).push(reading.ratio()) }
  }

  votes.retain((_, ratios) => ratios.size >= quorum)
  Map.of_pairs(votes.map((id, ratios) => (id, median(ratios.sorted_by(ratio => ratio)))))
}

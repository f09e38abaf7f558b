// How far each of an area's periods is out of line with the others.
//
// Loads are converted by factors that are only estimates, so even a right period's survey differs
// from them. What a material's right periods share is the ratio of the one to the other, and a
// period's misfit is what its materials' ratios don't explain.
import ./least_squares
import ./readings { Reading }

// Hundredths of a cubic metre. A period's is a whole number, so that sums of them are exact. It's a
// float because a short period's wild ratio, applied to a long one, can be too large for a Volume.
pub type Misfit = distinct F64

pub fn Misfit.nearest(cubic_metres: F64) -> Misfit { Misfit((cubic_metres * 100).round()) }

pub fn Misfit.abs(self) -> Misfit { Misfit(F64(self).abs()) }

// A wrong survey spoils two periods, and it takes three right ones to outvote those.
const spoiled = 2
pub const quorum = spoiled + 1

// A difference is clear if it's this many times the misfits that it's compared with. Rough surveys
// seldom give that by chance.
pub const clear_margin = 10.0

// Each period's misfit.
//
// There are two ways to find the ratios. One vote by volume, for all materials, is best for rough
// surveys. But a long period wins it even if it's wrong, and so does one material over another. A
// vote by number for each material is then right, but is at the mercy of short periods' noise. So
// both are tried.
pub fn find(readings: [Reading]) -> List<Misfit> {
  (usual, own) = (ratio_by_volume(readings), ratios_by_number(readings))
  by_volume = misfits_by(readings, _ => usual)
  if own.is_empty() { return by_volume }

  by_number = misfits_by(readings, id => own.get(id) else usual)
  if is_clearly_better(readings, by_number, than: by_volume) { by_number } else { by_volume }
}

fn misfits_by(readings: [Reading], ratio_of: fn(Int) -> F64) -> List<Misfit> {
  readings.map(reading => {
    explained = reading.by_material.sum(((id, expected)) => expected * ratio_of(id))
    Misfit.nearest(reading.surveyed - explained)
  })
}

// If our ratios are the right ones, our typical misfit is just the surveys' noise, and a gain has
// to stand clear of that. There are two to look for, as the vote by volume fails in two ways.
fn is_clearly_better(readings: [Reading], misfits: [Misfit], than: [Misfit]) -> Bool {
  (ours, theirs) = (sorted_sizes(readings, misfits), sorted_sizes(readings, than))
  clear_gain = clear_margin * median(ours)

  // When a long period that's wrong wins that vote, every right one has a misfit.
  is_better_typically = median(theirs) >= clear_gain

  // When one material wins it, only the others' periods do, and those may be too few to move the
  // median. The worst are left out of the total, since a wrong survey spoils them by any ratio.
  kept = ours.size - spoiled
  is_better_in_total = theirs[..kept].sum() - ours[..kept].sum() >= clear_gain

  is_better_typically or is_better_in_total
}

// Pauses are left out, since no ratio changes their misfits.
fn sorted_sizes(readings: [Reading], misfits: [Misfit]) -> List<Misfit> {
  var sizes = List<Misfit>()
  for at, reading in readings {
    if not reading.is_pause() { sizes.push(misfits[at].abs()) }
  }

  sizes.sort_by(size => size)
  sizes
}

fn median<T: Copy>(sorted: [T]) -> T { sorted[(sorted.size - 1) / 2] }

// The median by volume. The estimates have a vote too, which settles it between two periods of one
// size.
fn ratio_by_volume(readings: [Reading]) -> F64 {
  var votes = readings.filter_map(reading => {
    if reading.is_pause() { none } else { (reading.ratio(), reading.expected()) }
  })

  votes.push((1.0, least_squares.weight_of_estimate))
  votes.sort_by(vote => vote.0)

  var to_middle = votes.sum(vote => vote.1) / 2
  for (ratio, volume) in votes {
    to_middle -= volume
    if to_middle <= 0 { return ratio }
  }

  panic("the votes add up to more than half of their total")
}

// The median of the periods that each material has to itself, if it has enough of them.
fn ratios_by_number(readings: [Reading]) -> Map<Int, F64> {
  var votes = Map<Int, List<F64>>()
  for reading in readings {
    if reading.only_material() is some(id) { votes.get_or_insert(id, []).push(reading.ratio()) }
  }

  votes.retain((_, ratios) => ratios.size >= quorum)
  Map.of_pairs(votes.map((id, ratios) => (id, median(ratios.sorted_by(ratio => ratio)))))
}

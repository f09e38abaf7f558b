// Groups an area's periods into stretches, which the fit uses or leaves out whole.
//
// A survey that's too high adds to the period that it ends, and takes as much from the next. The
// fit has to have both of those or neither, or it keeps half of an error that would have canceled.
// A lost ticket is different, since no other period makes up for it.
import ./misfits { Reading }

// The periods in `start..end`.
pub data Stretch { start: Size, end: Size }

// How many periods away an error may be made up for. Further off, that's likely to be chance.
const reach = 4

// Each period is in one stretch. One that isn't believable is joined to those that make up for it.
// The exception is the period after a wrong baseline, which is in none, since the other half of its
// error is in the baseline.
pub fn group(readings: [Reading], has_baseline: Bool = false) -> List<Stretch> {
  // A pause in the work counts as one period, however often it was surveyed.
  var joins_previous = List.filled_by(readings.size, at => {
    at > 0 and readings[at - 1].is_pause() and readings[at].is_pause()
  })

  parts = split(joins_previous)
  by_period = misfits.find(readings)
  errors = parts.map(part => by_period[part.start..part.end].sum())

  for at, part in parts {
    if readings[part.start].is_believable { continue }
    around = canceling(errors, at) else continue
    for later in parts[around.start + 1..around.end] { joins_previous[later.start] = true }
  }

  is_baseline_wrong = has_baseline and misfits.is_only_first_wrong(readings, by_period)
  split(joins_previous).filter(stretch => stretch.end > 1 or not is_baseline_wrong)
}

fn split(joins_previous: [Bool]) -> List<Stretch> {
  var stretches = List<Stretch>(), start: Size = 0
  for end in 1..=joins_previous.size {
    if end < joins_previous.size and joins_previous[end] { continue }
    stretches.push(Stretch { start, end })
    start = end
  }

  stretches
}

// The shortest stretch around a period in which more than half of its error cancels.
fn canceling(errors: [F64], at: Size) -> Stretch? {
  for others in 1..=2 * reach {
    for before in max(others - reach, 0)..=min(others, reach) {
      (start, end) = (at - before, at + 1 + others - before)
      if start >= 0
          and end <= errors.size
          and errors[start..end].sum().abs() < errors[at].abs() / 2 {
        return Stretch { start, end }
      }
    }
  }

  none
}

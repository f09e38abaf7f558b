// Groups an area's periods into stretches, which the fit uses or leaves out whole.
//
// A survey that's too high adds to the period that it ends, and takes as much from the next. The
// fit has to have both of those or neither, or it keeps half of an error that would have canceled.
// A lost ticket is different, since no other period makes up for it.
import ./misfits { Misfit }
import ./readings { Reading }

// The periods in `start..end`.
pub data Stretch { start: Size, end: Size }

// How many periods away a misfit may be made up for. Further off, that's likely to be chance.
const reach = 4

// Each period is in one stretch. One that isn't believable is joined to those that make up for it.
pub fn group(readings: [Reading], misfits: [Misfit]) -> List<Stretch> {
  // A pause in the work counts as one period, however often it was surveyed.
  var joins_previous = List.filled_by(readings.size, at => {
    at > 0 and readings[at - 1].is_pause() and readings[at].is_pause()
  })

  // So each run is one period with loads, or a whole pause.
  runs = split(joins_previous)
  by_run = runs.map(run => misfits[run.start..run.end].sum())

  for at, run in runs {
    if readings[run.start].is_believable { continue }
    around = canceling(by_run, at) else continue
    for later in runs[around.start + 1..around.end] { joins_previous[later.start] = true }
  }

  split(joins_previous)
}

fn split(joins_previous: [Bool]) -> List<Stretch> {
  var stretches = List<Stretch>(), start: Size = 0
  for end in 1..=joins_previous.size {
    if end < joins_previous.size and joins_previous[end] { continue }
    stretches.push(Stretch { start, end })
    start = end
  }

  stretches
}

// The fewest runs around this one in which more than half of its misfit cancels.
fn canceling(misfits: [Misfit], at: Size) -> Stretch? {
  for others in 1..=2 * reach {
    for before in max(others - reach, 0)..=min(others, reach) {
      (start, end) = (at - before, at + 1 + others - before)
      if start >= 0
          and end <= misfits.size
          and misfits[start..end].sum().abs() < misfits[at].abs() / 2 {
        return Stretch { start, end }
      }
    }
  }

  none
}

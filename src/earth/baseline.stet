// Finds a wrong baseline, which is the last survey before an area's first load.
//
// A wrong survey spoils the period that it ends, and the next. The fit never has the one that a
// baseline ends, so nothing would cancel the error in the next, which has to be left out too.
import ./misfits { Misfit, clear_margin, quorum }
import ./readings { Reading }
import ./stretches { Stretch }

// Surveys are entered to 0.01 m3, so even a right period can have this much.
const rounding = Misfit.nearest(0.01)

// The arguments are for the periods after the baseline. If the first has been joined to others,
// those make up for it, and the baseline isn't to blame.
pub fn spoils_first_stretch(grouped: [Stretch], readings: [Reading], misfits: [Misfit]) -> Bool {
  grouped.first() == Stretch { start: 0, end: 1 } and is_only_first_wrong(readings, misfits)
}

// Whether the first period is clearly out of line with every other, and its materials have enough
// periods to themselves to show it.
fn is_only_first_wrong(readings: [Reading], misfits: [Misfit]) -> Bool {
  first = readings[0]
  var witnesses = Map<Int, Int>()
  for at in 1..readings.size {
    other = readings[at]

    // A shorter period's noise counts for more at the first's size, and so does its rounding.
    scale = if other.is_pause() { 1.0 } else { max(first.expected() / other.expected(), 1) }
    scaled_down = misfits[0].abs() / scale
    if scaled_down <= clear_margin * misfits[at].abs() { return false }
    if scaled_down > rounding and other.only_material() is some(id) { witnesses.increment(id) }
  }

  first.by_material.all(((id, _)) => (witnesses.get(id) else 0) >= quorum)
}

// How far each area has got. Volumes here are in the area's own measure.
import json { Json }
import ./book { Book, Period }
import ./calibration { Calibration }
import ./layout { Area }
import ./soil { Volume }

pub type Measure = bank | loose | compacted
pub Measure is Json

pub fn measure(area: Area) -> Measure {
  match area.purpose {
    :excavation(_, _) => :bank
    :fill(_, _) => :compacted
    :stockpile(_) | :supplier(_) | :tip => :loose
  }
}

// How much a survey should find that the area's volume has grown, going by a period's loads.
pub fn expected_change(area: Area, period: Period, calibration: Calibration) -> Volume {
  match area.purpose {
    :excavation(soil, _) => calibration.factors(soil.material_id).bank_from_loose(period.left)
    :fill(_, _) =>
      period.arrived.map((id, loose) => calibration.factors(id).compacted_from_loose(loose)).sum()
    :stockpile(_) | :tip => period.total_arrived() - period.left
    :supplier(_) => period.left
  }
}

// What has been dug, piled or placed so far. The latest survey overrules every load before it.
pub fn volume_now(book: Book, calibration: Calibration) -> Volume {
  since = expected_change(book.area, book.periods[book.surveys.size], calibration)
  if book.surveys.last() is some(latest) { latest.volume + since } else { since }
}

// What's still to be dug from an excavation, taken from a stockpile or placed in a fill. It's
// negative for an area that's past its design, and for a pile that has given more than it was
// given.
pub fn remaining(area: Area, now: Volume) -> Volume? {
  match area.purpose {
    :excavation(_, design) | :fill(_, design) => design - now
    :stockpile(_) => now
    :supplier(_) | :tip => none
  }
}

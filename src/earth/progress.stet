// How far each area has got. Volumes here are in the area's own measure.
import json { Json }
import ./book { Book, Period }
import ./calibration { Calibration }
import ./layout { Area }
import ./soil { Volume }

pub type Measure = bank | loose | compacted
pub Measure is Json

pub fn measure(area: Area) -> Measure {
  match area.purpose {
    :excavation(_, _) => :bank
    :fill(_, _) => :compacted
    :stockpile(_) | :supplier(_, _) | :tip(_, _) => :loose
  }
}

// What `expected_change` has to give, in hundredths.
pub spec fn exact_change(area: Area, period: Period, calibration: Calibration) -> Int {
  arrived = period.arrived.entry_list()
  match area.purpose {
    :excavation(soil, _) =>
      calibration.exact_factors(soil.material_id).exact_bank_from_loose(period.left.units)
    :fill(_, _) => arrived.sum(
      each_soil => calibration.exact_factors(each_soil.key)
        .exact_compacted_from_loose(each_soil.value.units)
    )
    :stockpile(_) | :tip(_, _) =>
      arrived.sum(each_soil => each_soil.value.units) - period.left.units
    :supplier(_, _) => period.left.units
  }
}

// What `volume_now` has to give, in hundredths. No load from before the latest survey comes into
// it.
pub spec fn exact_volume(book: Book, calibration: Calibration) -> Int {
  surveyed = if book.surveys.last() is some(latest) { latest.volume.units } else { 0 }
  surveyed + exact_change(book.area, book.periods[book.periods.size - 1], calibration)
}

// How much a survey should find that the area's volume has grown, going by a period's loads.
pub fn expected_change(area: Area, period: Period, calibration: Calibration) -> Volume {
  claim result.units == exact_change(area, period, calibration)

  match area.purpose {
    :excavation(soil, _) => calibration.factors(soil.material_id).bank_from_loose(period.left)
    :fill(_, _) =>
      period.arrived.map((id, loose) => calibration.factors(id).compacted_from_loose(loose)).sum()
    :stockpile(_) | :tip(_, _) => period.total_arrived() - period.left
    :supplier(_, _) => period.left
  }
}

// What has been dug, piled or placed so far. The latest survey overrules every load before it.
pub fn volume_now(book: Book, calibration: Calibration) -> Volume {
  claim result.units == exact_volume(book, calibration)

  since = expected_change(book.area, book.periods[book.surveys.size], calibration)
  if book.surveys.last() is some(latest) { latest.volume + since } else { since }
}

// What's still to be dug from an excavation, taken from a stockpile or placed in a fill. It's
// negative for an area that's past its design, and for a pile that has given more than it was
// given.
pub fn remaining(area: Area, now: Volume) -> Volume? {
  claim if area.purpose is :excavation(_, design) | :fill(_, design) {
    result is some(left) and now + left == design
  }

  claim if area.purpose is :stockpile(_) { result == now }
  claim (result is none) == (area.purpose is :supplier(_, _) | :tip(_, _))

  match area.purpose {
    :excavation(_, design) | :fill(_, design) => design - now
    :stockpile(_) => now
    :supplier(_, _) | :tip(_, _) => none
  }
}

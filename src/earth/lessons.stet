// Chooses which of an area's periods the fit learns from.
import ./baseline
import ./book { Book, Period }
import ./layout { Area }
import ./misfits
import ./readings { Reading }
import ./soil { Factor, Factors, Volume }
import ./stretches

// A book's periods in `start..end`, taken as one.
pub data Lesson { start: Size, end: Size, loads: Period, surveyed_change: Volume }

// `known` has each material's factors so far, by id.
pub fn choose(book: Book, known: Map<Int, Factors>) -> List<Lesson> {
  // The surveys before the first load are a baseline, which mustn't make up for a later misfit.
  first = book.periods.find_where(period => period.load_count > 0) else return []
  periods = book.periods[first..]
  changes = List.filled_by(periods.size, i => book.surveyed_change(first + i)).filter_map(it => it)
  readings = List.filled_by(changes.size, i => Reading {
    by_material: expected_by_material(book.area, periods[i], known),
    surveyed: F64(changes[i]),
    is_believable: is_believable(book.area, periods[i], changes[i], known),
  })

  by_period = misfits.find(readings)
  var grouped = stretches.group(readings, by_period)
  if first > 0 and baseline.spoils_first_stretch(grouped, readings, by_period) {
    _ = grouped.remove(0)
  }

  grouped.filter_map(stretch => {
    var loads = Period {}
    for period in periods[stretch.start..stretch.end] { loads.add(period) }
    surveyed_change = changes[stretch.start..stretch.end].sum()
    if not is_believable(book.area, loads, surveyed_change, known) { return none }
    Lesson { start: first + stretch.start, end: first + stretch.end, loads, surveyed_change }
  })
}

// Whether a period's loads and surveys could both be right, with factors that some soil has.
// Periods that have been joined are judged as one.
fn is_believable(
  area: Area,
  period: Period,
  surveyed_change: Volume,
  known: Map<Int, Factors>,
) -> Bool {
  // An excavation's period is believed exactly when its swell is 0.9 to 2.
  claim if area.purpose is :excavation(_, _) {
    result
      == (surveyed_change > 0 and surveyed_change * 9 <= period.left * 10 <= surveyed_change * 20)
  }

  claim if result { area.purpose is :excavation(_, _) | :fill(_, _) }

  match area.purpose {
    :excavation(_, _) => {
      least = finely_scaled(surveyed_change, soil.least_swell, 1, :floor)
      most = finely_scaled(surveyed_change, soil.most_swell, 1, :ceiling)
      surveyed_change > 0 and least <= fine(period.left) <= most
    }
    :fill(_, _) => {
      var least: FineVolume = 0, most: FineVolume = 0
      for id, loose in period.arrived {
        least += finely_scaled(loose, soil.least_compaction, known[id].swell, :floor)
        most += finely_scaled(loose, soil.most_compaction, known[id].swell, :ceiling)
      }

      surveyed_change > 0 and least <= fine(surveyed_change) <= most
    }
    :stockpile(_) | :supplier(_, _) | :tip(_, _) => false
  }
}

// The limits are worked out to these places and rounded outward, so that a period which is exactly
// at one is never lost to rounding.
type FineVolume = Decimal(8)

fn fine(volume: Volume) -> FineVolume { FineVolume.units(volume.units * 1_000_000) }

fn finely_scaled(volume: Volume, times: Factor, over: Factor, rounding: Round) -> FineVolume {
  fine(volume).mul_div_decimal(times, over, rounding)
    else panic("a site's volumes are far too small to overflow")
}

// What each material in a period's loads should add to an excavation's or a fill's surveys. It
// isn't rounded, since a short period's ratio may be applied to a long one.
fn expected_by_material(area: Area, period: Period, known: Map<Int, Factors>) -> List<(Int, F64)> {
  if area.purpose is :excavation(dug, _) {
    return [(dug.material_id, F64(period.left) / F64(known[dug.material_id].swell))]
  }

  period.arrived.map((id, loose) => {
    factors = known[id]
    (id, F64(loose) * F64(factors.compaction) / F64(factors.swell))
  })
}

// Learns each material's factors by comparing loads with surveys. Excavations give the swell. With
// that, the loads into fills are known in bank volume, and the fills give the compaction.
import ./book { Book, Period }
import ./layout { Area }
import ./least_squares { Mixture }
import ./misfits { Reading }
import ./stretches
import ./soil { Compaction, Factor, Factors, Swell, Volume }

// A material's factors, and how much loose volume each one was learned from.
pub data Fitted { factors: Factors, swell_evidence: Volume = 0, compaction_evidence: Volume = 0 }

// `materials` is by id. `used` has the periods that they were learned from, each as its area's id
// and the time of the survey that ends it.
pub data Calibration { materials: Map<Int, Fitted>, used: Set<(Int, Moment)> = Set() }

pub fn Calibration.has_used(self, book: Book, period: Int) -> Bool {
  book.surveys.get(period) is some(end) and @used.has((book.area.id, end.flown_at))
}

pub fn Calibration.factors(self, material_id: Int) -> Factors { @materials[material_id].factors }

// The same for claims, which need a value even for a material that the site doesn't have.
pub spec fn Calibration.exact_factors(self, material_id: Int) -> Factors {
  @materials.get(material_id)?.factors else Factors { swell: 1, compaction: 1 }
}

// `estimates` is by material id, and has every material that the books name.
pub fn calibrate(books: [Book], estimates: Map<Int, Factors>) -> Calibration {
  var calibration = Calibration {
    materials: Map.of_pairs(estimates.map((id, factors) => (id, Fitted { factors }))),
  }

  calibration.fit_swell(books)
  calibration.fit_compaction(books)
  calibration
}

// Whether a period's loads and surveys could both be right, with factors that some soil has.
// Periods that have been joined are judged as one.
fn Calibration.learns_from(self, area: Area, period: Period, surveyed_change: Volume) -> Bool {
  // An excavation's period is believed exactly when its swell is 0.9 to 2.
  claim if area.purpose is :excavation(_, _) {
    result
      == (surveyed_change > 0 and surveyed_change * 9 <= period.left * 10 <= surveyed_change * 20)
  }

  claim if result { area.purpose is :excavation(_, _) | :fill(_, _) }

  match area.purpose {
    :excavation(_, _) => {
      least = finely_scaled(surveyed_change, soil.least_swell, 1, :floor)
      most = finely_scaled(surveyed_change, soil.most_swell, 1, :ceiling)
      surveyed_change > 0 and least <= fine(period.left) <= most
    }
    :fill(_, _) => {
      var least: FineVolume = 0, most: FineVolume = 0
      for id, loose in period.arrived {
        least += finely_scaled(loose, soil.least_compaction, @factors(id).swell, :floor)
        most += finely_scaled(loose, soil.most_compaction, @factors(id).swell, :ceiling)
      }

      surveyed_change > 0 and least <= fine(surveyed_change) <= most
    }
    :stockpile(_) | :supplier(_, _) | :tip(_, _) => false
  }
}

// The limits are worked out to these places and rounded outward, so that a period which is exactly
// at one is never lost to rounding.
type FineVolume = Decimal(8)

fn fine(volume: Volume) -> FineVolume { FineVolume.units(volume.units * 1_000_000) }

fn finely_scaled(volume: Volume, times: Factor, over: Factor, rounding: Round) -> FineVolume {
  fine(volume).mul_div_decimal(times, over, rounding)
    else panic("a site's volumes are far too small to overflow")
}

// What each material in a period's loads should add to an excavation's or a fill's surveys. It
// isn't rounded, since a short period's ratio may be applied to a long one.
fn Calibration.expected_parts(self, area: Area, period: Period) -> List<(Int, F64)> {
  if area.purpose is :excavation(dug, _) {
    return [(dug.material_id, F64(period.left) / F64(@factors(dug.material_id).swell))]
  }

  period.arrived.map((id, loose) => {
    factors = @factors(id)
    (id, F64(loose) * F64(factors.compaction) / F64(factors.swell))
  })
}

// The stretches of one book that the fit uses, each with its loads and its surveyed change. It
// notes their periods in `used`.
fn Calibration.choose_lessons(edit self, book: Book) -> List<(Period, Volume)> {
  // The surveys before the first load are a baseline, which mustn't make up for a later error.
  first = book.periods.find_where(period => period.load_count > 0) else return []
  periods = book.periods[first..]
  changes = List.filled_by(periods.size, i => book.surveyed_change(first + i)).filter_map(it => it)
  readings = List.filled_by(changes.size, i => Reading {
    parts: @expected_parts(book.area, periods[i]),
    surveyed: F64(changes[i]),
    is_believable: @learns_from(book.area, periods[i], changes[i]),
  })

  var lessons = List<(Period, Volume)>()
  for stretch in stretches.group(readings, has_baseline: first > 0) {
    var loads = Period {}
    for period in periods[stretch.start..stretch.end] { loads.add(period) }
    change = changes[stretch.start..stretch.end].sum()
    if not @learns_from(book.area, loads, change) { continue }

    lessons.push((loads, change))
    for i in stretch.start..stretch.end {
      @used.add((book.area.id, book.surveys[first + i].flown_at))
    }
  }

  lessons
}

fn Calibration.position(self, material_id: Int) -> Int {
  @materials.keys().find(material_id) else panic("an area's material is one of its site's")
}

fn Calibration.fit_swell(edit self, books: [Book]) {
  var mixtures = List<Mixture>()
  for book in books {
    :excavation(dug, _) = book.area.purpose else continue
    for (period, bank) in @choose_lessons(book) {
      mixtures.push(Mixture {
        parts: [(@position(dug.material_id), F64(bank))],
        outcome: F64(period.left),
      })

      @materials[dug.material_id].swell_evidence += period.left
    }
  }

  estimates = @materials.map((_, fitted) => F64(fitted.factors.swell))
  swells = least_squares.fit(mixtures, estimates, F64(soil.least_swell), F64(soil.most_swell))
  for i, id in @materials.keys() { @materials[id].factors.swell = rounded(swells[i]) }
}

fn Calibration.fit_compaction(edit self, books: [Book]) {
  var mixtures = List<Mixture>()
  for book in books {
    if book.area.purpose is not :fill(_, _) { continue }
    for (period, compacted) in @choose_lessons(book) {
      parts =
        period.arrived.map((id, loose) => (@position(id), F64(loose) / F64(@factors(id).swell)))
      mixtures.push(Mixture { parts, outcome: F64(compacted) })
      for id, loose in period.arrived { @materials[id].compaction_evidence += loose }
    }
  }

  estimates = @materials.map((_, fitted) => F64(fitted.factors.compaction))
  compactions =
    least_squares.fit(mixtures, estimates, F64(soil.least_compaction), F64(soil.most_compaction))
  for i, id in @materials.keys() { @materials[id].factors.compaction = rounded(compactions[i]) }
}

fn rounded(factor: F64) -> Factor {
  Factor.from_float(factor, :half_even) else panic("a fitted factor is within its limits")
}

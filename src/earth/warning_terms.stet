// The terms that the claims on warnings use. None of this runs. Volumes are in hundredths, and
// factors in ten-thousandths.
part of warnings

spec fn repeats(book: Book, at: Int) -> Bool {
  0 < at < book.surveys.size
    and book.periods[at].load_count == 0
    and size_of(book.surveys[at].volume.units - book.surveys[at - 1].volume.units) <= 25_000
}

// Of the first `count` surveys, the position of the latest that isn't a repeat.
spec fn judged(book: Book, count: Int) -> Int {
  claim if count > 0 { 0 <= result < count and not repeats(book, result) }
  claim every later in result + 1..count { repeats(book, later) }

  if repeats(book, count - 1) { judged(book, count - 1) } else { count - 1 }
}

// What the loads explain of the period that the judged survey ends, and what they leave.
spec fn judged_period(book: Book, calibration: Calibration) -> (Int, Int) {
  if book.surveys.size == 0 { return (0, 0) }
  at = judged(book, book.surveys.size)
  start = if at == 0 { 0 } else { book.surveys[at - 1].volume.units }
  explained = progress.exact_change(book.area, book.periods[at], calibration)
  (explained, book.surveys[at].volume.units - start - explained)
}

spec fn is_doubtful(book: Book, calibration: Calibration) -> Bool {
  (explained, unexplained) = judged_period(book, calibration)
  book.area.purpose is :excavation(_, _) | :fill(_, _) | :stockpile(_)
    and (judged(book, book.surveys.size) > 0 or book.periods[0].load_count != 0)
    and size_of(unexplained) > 25_000
    and 5 * size_of(unexplained) > size_of(explained)
}

spec fn is_overdrawn(book: Book, calibration: Calibration) -> Bool {
  book.area.purpose is :stockpile(_) and progress.exact_volume(book, calibration) < 0
}

spec fn is_unusual(name: FactorName, estimate: Factors, fitted: Factors) -> Bool {
  5 * value_of(name, fitted) < 4 * value_of(name, estimate)
    or 5 * value_of(name, fitted) > 6 * value_of(name, estimate)
}

spec fn size_of(n: Int) -> Int { max(n, -n) }

spec fn value_of(name: FactorName, factors: Factors) -> Int {
  match name {
    :swell => factors.swell.units
    :compaction => factors.compaction.units
  }
}

// Whether the warning is due to this area, and has its figures.
spec fn fits_area(warning: Warning, book: Book, calibration: Calibration) -> Bool {
  match warning {
    :doubtful_survey(doubt) => is_doubtful(book, calibration)
      and doubt.area_id == book.area.id
      and book.surveys.get(judged(book, book.surveys.size)) is some(survey)
      and doubt.survey_id == survey.id
      and doubt.unexplained_m3.units == judged_period(book, calibration).1
    :overdrawn_stockpile(pile) => is_overdrawn(book, calibration)
      and pile.area_id == book.area.id
      and pile.now_m3.units == progress.exact_volume(book, calibration)
    :unusual_factor(_) => false
  }
}

// The same for one of these materials.
spec fn fits_material(
  warning: Warning,
  estimates: Map<Int, Factors>,
  calibration: Calibration,
) -> Bool {
  :unusual_factor(odd) = warning else return false
  estimate = estimates.get(odd.material_id) else return false
  fitted = calibration.exact_factors(odd.material_id)
  is_unusual(odd.factor, estimate, fitted)
    and odd.estimate.units == value_of(odd.factor, estimate)
    and odd.fitted.units == value_of(odd.factor, fitted)
}

spec fn doubts_of(found: [Warning], area_id: Int) -> Int {
  found.count(warning => warning is :doubtful_survey(doubt) and doubt.area_id == area_id)
}

spec fn overdrafts_of(found: [Warning], area_id: Int) -> Int {
  found.count(warning => warning is :overdrawn_stockpile(pile) and pile.area_id == area_id)
}

spec fn mentions_of(found: [Warning], material_id: Int, name: FactorName) -> Int {
  found.count(
    warning => warning is :unusual_factor(odd)
      and odd.material_id == material_id
      and odd.factor == name
  )
}

spec fn once_if(is_due: Bool) -> Int {
  if is_due { 1 } else { 0 }
}

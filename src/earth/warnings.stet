// What in a site's records should make the engineer doubt its forecast. The records can't show
// which of them is wrong, so nothing here corrects one.
part warning_terms

import json { Json }
import ./book { Book }
import ./calibration { Calibration }
import ./progress
import ./soil { Factor, Factors, Volume }

pub type Warning =
  | doubtful_survey(DoubtfulSurvey)
  | overdrawn_stockpile(OverdrawnStockpile)
  | unusual_factor(UnusualFactor)

pub Warning is Json { tag = :member("code") }

pub data DoubtfulSurvey { area_id: Int, survey_id: Int, unexplained_m3: Volume }
pub data OverdrawnStockpile { area_id: Int, now_m3: Volume }
pub data UnusualFactor { material_id: Int, factor: FactorName, estimate: Factor, fitted: Factor }
pub type FactorName = swell | compaction

// A survey is never doubted for this much or less, and a repeat may differ by as much.
const survey_allowance: Volume = 250

// `estimates` is by material id. The warnings are in the order of `books`, and then of `estimates`.
pub fn find(
  books: [Book],
  estimates: Map<Int, Factors>,
  calibration: Calibration,
) -> List<Warning> {
  require every later in 0..books.size {
    every earlier in 0..later { books[earlier].area.id < books[later].area.id }
  }

  // Each area and material is listed once for each rule that it meets.
  claim every book in books {
    doubts_of(result, book.area.id) == once_if(is_doubtful(book, calibration))
      and overdrafts_of(result, book.area.id) == once_if(is_overdrawn(book, calibration))
  }

  claim every id, estimate in estimates {
    every name: FactorName {
      mentions_of(result, id, name)
        == once_if(is_unusual(name, estimate, calibration.exact_factors(id)))
    }
  }

  // Nothing else is, and each warning has the right figures.
  claim every warning in result {
    (any book in books { fits_area(warning, book, calibration) })
      or fits_material(warning, estimates, calibration)
  }

  var found = List<Warning>()
  for at, book in books {
    // The areas so far have their warnings, and the others have none yet.
    invariant every i, each_book in books {
      doubts_of(found, each_book.area.id) == once_if(i < at and is_doubtful(each_book, calibration))
        and overdrafts_of(found, each_book.area.id)
          == once_if(i < at and is_overdrawn(each_book, calibration))
    }

    invariant every warning in found { warning is not :unusual_factor(_) }

    if doubtful_survey(book, calibration) is some(doubt) { found.push(:doubtful_survey(doubt)) }
    if overdraft(book, calibration) is some(pile) { found.push(:overdrawn_stockpile(pile)) }
  }

  found + unusual_factors(estimates, calibration)
}

fn unusual_factors(estimates: Map<Int, Factors>, calibration: Calibration) -> List<Warning> {
  claim every warning in result { fits_material(warning, estimates, calibration) }
  claim every id, estimate in estimates {
    every name: FactorName {
      mentions_of(result, id, name)
        == once_if(is_unusual(name, estimate, calibration.exact_factors(id)))
    }
  }

  var found = List<Warning>()
  for material_id, estimate in estimates {
    // The same for the materials so far.
    invariant every id, each_estimate in estimates {
      every name: FactorName {
        mentions_of(found, id, name) == once_if(
          not _rest.has(id) and is_unusual(name, each_estimate, calibration.exact_factors(id))
        )
      }
    }

    fitted = calibration.factors(material_id)
    swell = UnusualFactor {
      material_id,
      factor: :swell,
      estimate: estimate.swell,
      fitted: fitted.swell,
    }

    compaction = UnusualFactor {
      material_id,
      factor: :compaction,
      estimate: estimate.compaction,
      fitted: fitted.compaction,
    }

    if swell.is_far_off() { found.push(:unusual_factor(swell)) }
    if compaction.is_far_off() { found.push(:unusual_factor(compaction)) }
  }

  found
}

fn UnusualFactor.is_far_off(self) -> Bool { (@fitted - @estimate).abs() * 5 > @estimate }

fn doubtful_survey(book: Book, calibration: Calibration) -> DoubtfulSurvey? {
  claim (result is not none) == is_doubtful(book, calibration)
  claim if result is some(doubt) { fits_area(:doubtful_survey(doubt), book, calibration) }

  if book.area.purpose is :supplier(_, _) | :tip(_, _) { return none }
  index = try latest_new_survey(book)
  period = book.periods[index]
  if index == 0 and period.load_count == 0 { return none }  // It's a baseline.

  expected = progress.expected_change(book.area, period, calibration)
  unexplained = (try book.surveyed_change(index)) - expected
  if unexplained.abs() <= survey_allowance or unexplained.abs() * 5 <= expected.abs() {
    return none
  }

  DoubtfulSurvey {
    area_id: book.area.id,
    survey_id: book.surveys[index].id,
    unexplained_m3: unexplained,
  }
}

// The position of the latest survey that isn't a repeat. A repeat only confirms the one before it,
// so it says nothing of whether that agrees with the loads.
fn latest_new_survey(book: Book) -> Int? {
  claim if book.surveys.is_empty() {
    result is none
  } else {
    result == judged(book, book.surveys.size)
  }

  for index in reverse 0..book.surveys.size {
    is_repeat = index > 0
      and book.periods[index].load_count == 0
      and (book.surveys[index].volume - book.surveys[index - 1].volume).abs() <= survey_allowance
    if not is_repeat { return index }
  }

  none
}

// Flying again, with no more loads and much the same figure, neither raises nor clears a doubt.
pub proof fn a_repeat_changes_no_doubt(before: Book, after: Book, calibration: Calibration) {
  spec count = before.surveys.size

  require count > 0 and after.surveys.size == count + 1 and identical(after.area, before.area)
  require every i in 0..count {
    after.surveys[i] == before.surveys[i] and identical(after.periods[i], before.periods[i])
  }

  require after.periods[count].load_count == 0
  require -250 <= after.surveys[count].volume - before.surveys[count - 1].volume <= 250

  claim doubtful_survey(after, calibration) == doubtful_survey(before, calibration)
}

fn overdraft(book: Book, calibration: Calibration) -> OverdrawnStockpile? {
  claim (result is not none) == is_overdrawn(book, calibration)
  claim if result is some(pile) { fits_area(:overdrawn_stockpile(pile), book, calibration) }

  if book.area.purpose is not :stockpile(_) { return none }
  now = progress.volume_now(book, calibration)
  if now < 0 { OverdrawnStockpile { area_id: book.area.id, now_m3: now } } else { none }
}

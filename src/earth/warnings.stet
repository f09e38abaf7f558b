// What in a site's records should make the engineer doubt its forecast. The records can't show
// which of them is wrong, so nothing here corrects one.
import json { Json }
import ./book { Book }
import ./calibration { Calibration }
import ./progress
import ./soil { Factor, Factors, Volume }

pub type Warning =
  | doubtful_survey(DoubtfulSurvey)
  | overdrawn_stockpile(OverdrawnStockpile)
  | unusual_factor(UnusualFactor)

pub Warning is Json { tag = :member("code") }

pub data DoubtfulSurvey { area_id: Int, survey_id: Int, unexplained_m3: Volume }
pub data OverdrawnStockpile { area_id: Int, now_m3: Volume }
pub data UnusualFactor { material_id: Int, factor: FactorName, estimate: Factor, fitted: Factor }
pub type FactorName = swell | compaction

// A survey is never doubted for this much or less.
const survey_allowance: Volume = 250

// `estimates` is by material id. The warnings are in the order of `books`, and then of `estimates`.
pub fn find(
  books: [Book],
  estimates: Map<Int, Factors>,
  calibration: Calibration,
) -> List<Warning> {
  var found = List<Warning>()
  for book in books {
    if doubtful_survey(book, calibration) is some(doubt) { found.push(:doubtful_survey(doubt)) }
    if overdraft(book, calibration) is some(pile) { found.push(:overdrawn_stockpile(pile)) }
  }

  for material_id, estimate in estimates {
    fitted = calibration.factors(material_id)
    for compared in [
      UnusualFactor { material_id, factor: :swell, estimate: estimate.swell, fitted: fitted.swell },
      UnusualFactor {
        material_id,
        factor: :compaction,
        estimate: estimate.compaction,
        fitted: fitted.compaction,
      },
    ] {
      if (compared.fitted - compared.estimate).abs() * 5 > compared.estimate {
        found.push(:unusual_factor(compared))
      }
    }
  }

  found
}

fn doubtful_survey(book: Book, calibration: Calibration) -> DoubtfulSurvey? {
  if book.area.purpose is :supplier(_) | :tip { return none }
  latest = try book.surveys.last()
  index = book.surveys.size - 1
  period = book.periods[index]
  if index == 0 and period.load_count == 0 { return none }  // It's a baseline.

  expected = progress.expected_change(book.area, period, calibration)
  unexplained = (try book.surveyed_change(index)) - expected
  if unexplained.abs() <= survey_allowance or unexplained.abs() * 5 <= expected.abs() {
    return none
  }

  DoubtfulSurvey { area_id: book.area.id, survey_id: latest.id, unexplained_m3: unexplained }
}

fn overdraft(book: Book, calibration: Calibration) -> OverdrawnStockpile? {
  if book.area.purpose is not :stockpile(_) { return none }
  now = progress.volume_now(book, calibration)
  if now < 0 { OverdrawnStockpile { area_id: book.area.id, now_m3: now } } else { none }
}

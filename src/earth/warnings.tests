import ./calibration { Fitted }
import ./samples { after_loads, book_of, clay, cut, estimates, fill, load }

test "a factor is unusual only if it's more than a fifth of its estimate away, either way" {
  estimate = Factors { swell: 1.25, compaction: 1 }
  cases: [(Factors, List<FactorName>)] = [
    (Factors { swell: 1.5, compaction: 0.8 }, []),
    (Factors { swell: 1, compaction: 1.2 }, []),
    (Factors { swell: 1.5001, compaction: 1 }, [:swell]),
    (Factors { swell: 1.25, compaction: 0.7999 }, [:compaction]),
    (Factors { swell: 0.9999, compaction: 1.2001 }, [:swell, :compaction]),
  ]
  for (factors, unusual) in cases {
    fit = Calibration { materials: Map.of_pairs([(1, Fitted { factors })]) }
    found = find([], Map.of_pairs([(1, estimate)]), fit)
    expect found.filter_map(it => if it is :unusual_factor(odd) { odd.factor } else { none })
      == unusual
  }
}

test "a survey is doubted though the fit used its period" {
  loads = (List.filled(20, 1) + [3, 3]).map(at => load(1, 2, 650, at))
  books = after_loads([book_of(cut(1, clay)), book_of(fill(2), [(2, 9000), (4, 10_400)])], loads)
  fit = calibration.calibrate(books, estimates())
  expect fit.has_used(books[1], 1)
  expect find(books, estimates(), fit)
    is [:doubtful_survey(DoubtfulSurvey { area_id: 2, survey_id: 4, .. })]
}

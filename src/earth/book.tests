import ./samples { clay, hour, pile }

fn surveyed_twice() -> Book {
  var book = Book(pile(1, clay))
  book.add_survey(Survey { id: 1, flown_at: hour(10), volume: 100 })
  book.add_survey(Survey { id: 2, flown_at: hour(20), volume: 70 })
  book
}

test "a load at the instant of a survey is in the period that the survey ends" {
  book = surveyed_twice()
  expect book.period_at(hour(0)) == 0
  expect book.period_at(hour(10)) == 0 and book.period_at(hour(10) + 1us) == 1
  expect book.period_at(hour(20)) == 1 and book.period_at(hour(20) + 1us) == 2
  expect Book(pile(1, clay)).period_at(hour(5)) == 0
}

test "a period adds up its loads, in any order" {
  var book = surveyed_twice()
  book.depart(hour(15), 10)
  book.arrive(hour(2), 1, 12.5)
  book.depart(hour(11), 20)
  expect book.periods.map(period => (period.load_count, period.total_arrived(), period.left))
    == [(1, 12.5, 0), (2, 0, 30), (0, 0, 0)]
}

test "a period's surveyed change is from the survey before it" {
  book = surveyed_twice()
  expect book.surveyed_change(0) == 100 and book.surveyed_change(1) == -30
  expect book.surveyed_change(2) is none
}

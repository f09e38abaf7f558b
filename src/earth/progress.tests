import ./calibration { Fitted }
import ./ledger { Ledger, Load }
import ./samples { book_of, clay, cut, estimates, fill, load, pile, sand, supplier, tip }

// Each area's volume now and what remains, with the factors held at their estimates.
fn standing(books: [Book], loads: [Load]) -> List<(Volume, Volume?)> {
  var ledger = Ledger(books)
  for each_load in loads { ledger.record(each_load) }
  unfitted = calibration.calibrate([], estimates())
  ledger.books.map((_, book) => {
    now = volume_now(book, unfitted)
    (now, remaining(book.area, now))
  })
}

test "before any survey, progress comes from the loads, each by its own material's factors" {
  books = [book_of(cut(1, clay)), book_of(supplier(2, sand)), book_of(fill(3)), book_of(tip(4))]
  loads = [load(1, 3, 130, at: 1), load(2, 3, 120, at: 1), load(1, 4, 13, at: 1)]
  expect standing(books, loads) == [(110, some(890)), (120, none), (190, some(810)), (13, none)]
}

test "the latest survey overrules the loads before it" {
  books = [book_of(cut(1, clay), [(2, 50), (5, 400)]), book_of(pile(2, clay), [(5, 500)])]
  loads = [load(1, 2, 999, at: 3), load(1, 2, 130, at: 6)]
  expect standing(books, loads) == [(500, some(500)), (630, some(630))]
}

test "an overdrawn pile and an overfilled fill show as negative" {
  books = [book_of(pile(1, clay)), book_of(fill(2, design: 50))]
  expect standing(books, [load(1, 2, 130, at: 1)]) == [(-130, some(-130)), (90, some(-40))]
}

import ./samples { book_of, clay, cut, fill, hour, load, pile, sand, supplier, tip }

test "soil that goes through a stockpile is excavated once and hauled twice" {
  var ledger = Ledger([book_of(cut(1, clay)), book_of(pile(2, clay)), book_of(fill(3))])
  ledger.record(load(1, 2, 30, at: 1))
  ledger.record(load(2, 3, 20, at: 2))
  totals = ledger.totals
  expect totals.excavated == 30 and totals.hauled == 50 and totals.load_count == 2
  expect totals.stockpiled == 10 and totals.placed == 20
}

test "bought soil isn't excavated, and dumped soil isn't placed" {
  var ledger = Ledger([book_of(supplier(1, sand)), book_of(tip(2))])
  ledger.record(load(1, 2, 30, at: 1))
  totals = ledger.totals
  expect totals.bought == 30 and totals.disposed == 30
  expect totals.excavated == 0 and totals.placed == 0
}

test "a load on the road during a flight is before it at the source, and after it at the fill" {
  var ledger = Ledger([book_of(cut(1, clay), [(5, 10)]), book_of(fill(2), [(5, 0)])])
  ledger.record(Load { ..load(1, 2, 13, at: 4), arrived_at: hour(6) })
  expect ledger.books[1].periods.map(period => period.left) == [13, 0]
  expect ledger.books[2].periods.map(period => period.arrived_of(clay.material_id)) == [0, 13]
}

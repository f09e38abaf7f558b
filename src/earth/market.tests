import ./layout { AreaVolume }
import ./ledger { Load }
import ./samples {
  after_loads, book_of, clay, cut, estimates, fill, load, pile, sand, supplier, tip,
}

fn market_of(areas: [Area], loads: [Load] = [], rate: Rate = 0.5) -> Market {
  books = after_loads(areas.map(area => book_of(area)), loads)
  Market(books, calibration.calibrate(books, estimates()), rate)
}

test "the best tip goes by its fee and its distance together, and a tie goes to the first" {
  tips = [
    tip(1, fees: [(:clay, 8)], x: 4000),
    tip(2, fees: [(:sand, 0), (:clay, 3)], x: -16_000),
    tip(3, fees: [(:clay, 8)], x: -4000),
  ]
  expect market_of(tips).best_tip(cut(9, clay)) == Tipping { tip_id: 1, fee: 8, distance_m: 4000 }
  expect market_of(tips, rate: 0.25).best_tip(cut(9, clay))?.tip_id == 2
}

test "a tip isn't used for a type that it has no fee for, or forbids" {
  tips = [tip(1), tip(2, fees: [(:sand, 1)]), tip(3, [:clay], [(:clay, 1)])]
  expect market_of(tips).best_tip(cut(9, clay)) is none
}

test "only a supplier with a price is used" {
  found = market_of([supplier(1, sand, stock: 5), supplier(2, sand, price: 0)])
  expect found.suppliers.map(seller => (seller.area.id, seller.available)) == [(2, none)]
}

fn available(stock: AreaVolume, loads: [Load] = []) -> Int? {
  market_of(
    [supplier(1, clay, 4, stock), fill(2), pile(3, clay), tip(4)],
    loads,
  ).suppliers[0].available
}

test "a supplier has its stock less all of its loads, rounded down, and never less than nothing" {
  expect available(130) == 90 and available(0) == 0
  expect available(1.44) == 0 and available(1.45) == 1  // These are 0.997 and 1.004 compacted.
  expect available(130, [load(1, 2, 13, at: 1), load(1, 3, 13, at: 2), load(1, 4, 13, at: 3)]) == 63
  expect available(130, [load(1, 2, 1000, at: 1)]) == 0
}

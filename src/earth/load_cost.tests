import ./samples { clay, cut, fill, pile, sand, supplier, tip }
import ./soil { SoilType }

fn cost_of(loose: LoadVolume, from: Area, to: Area, rate: Rate = 0.5) -> Cost? {
  figures(loose, from, to, is_voided: false, rate).cost else panic("there's a rate")
}

test "a cost is rounded once, to two decimals, with halves up" {
  expect cost_of(10, cut(1, clay), pile(2, clay, x: 141)) == 0.71
  expect cost_of(9.99, cut(1, clay), pile(2, clay, x: 141)) == 0.7

  // Its price, its fee and its haul are 0.004 each.
  expect cost_of(0.01, supplier(1, clay, price: 0.4), tip(2, fees: [(:clay, 0.4)], x: 800)) == 0.01
}

test "a trip of no length costs just its price and its fee" {
  expect cost_of(10, cut(1, clay), fill(2)) == 0
  expect cost_of(10, supplier(1, clay, price: 4, stock: 0), pile(2, clay)) == 40
  expect cost_of(10, pile(1, sand), tip(2, fees: [(:clay, 8), (:sand, 3)])) == 30
}

test "a missing price or fee leaves the cost unknown, and one of 0 doesn't" {
  (price, fee): (Price?, Price?) = (each(none, 0), each(none, 0))
  var fees: List<(SoilType, Price)> = [(:sand, 3)]
  if fee is some(amount) { fees.push((:clay, amount)) }
  cost = cost_of(10, supplier(1, clay, price), tip(2, fees: fees, x: 1000))
  expect cost == if price is none or fee is none { none } else { 5 }
}

test "a voided load costs nothing even if its tip now forbids it, and has no cost without a rate" {
  (from, to) = (supplier(1, clay), tip(2, [:clay], x: 300))
  expect figures(10, from, to, is_voided: true, 0.5) == Figures { distance_m: 300, cost: some(0) }
  expect figures(10, from, to, is_voided: each(false, true), none)
    == Figures { distance_m: 300, cost: none }
}

// What tips and suppliers ask for soil, and what it costs to carry.
import ./soil { SoilType }

// A tip's fee or a supplier's price, for one loose cubic metre.
pub type Price = Decimal(2) where 0 <= it <= 10_000

pub type Fees = Map<SoilType, Price>

// The cost of carrying one loose cubic metre for a kilometre.
pub type Rate = Decimal(2) where 0.01 <= it <= 100

// What a trip costs for each loose cubic metre. It has the places to be exact.
pub type UnitCost = Decimal(5)

// `charge` is the trip's fee or price, or 0.
pub fn unit_cost(charge: Price, rate: Rate, metres: Int) -> UnitCost {
  UnitCost.units(1000 * charge.units + rate.units * metres)
}

// What `line_cost` has to give.
pub spec fn exact_cost(loose: Int, charge: Price, rate: Rate, metres: Int) -> Int {
  (loose * charge.units * 1000 + loose * rate.units * metres + 50_000).floor_div(100_000)
}

// To the nearest whole number, with halves up.
pub fn line_cost(loose: Size, charge: Price, rate: Rate, metres: Size) -> Int {
  claim result == exact_cost(loose, charge, rate, metres)

  // The product alone can be too large for an Int.
  loose.mul_div(unit_cost(charge, rate, metres).units, 100_000, :half_up)
    else panic("volumes, prices and coordinates are bounded")
}

test "a line's cost is rounded once, with halves up" {
  expect line_cost(1250, 8, 0.5, 4000) == 12_500
  expect line_cost(1250, 0, 0.25, 1000) == 313 and line_cost(1250, 0, 0.25, 999) == 312
  expect line_cost(1, 0.25, 0.25, 1000) == 1
}

test "the dearest line doesn't overflow" {
  expect line_cost(333_333_333, 10_000, 100, 28_284_271) == 946_142_365_720_524
}

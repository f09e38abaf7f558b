// What one truckload costs, at the present prices.
import ./layout { Area }
import ./prices { Price, Rate, UnitCost }
import ./soil { LoadVolume }

pub type Cost = Decimal(2)

// `cost` is none if there's no rate, and `some(none)` if a price or a fee is missing.
pub data Figures { distance_m: Size, cost: Cost?? }

// The supplier's price and the tip's fee together, in cents, or none if either is missing.
spec fn charges(from: Area, to: Area) -> Int? {
  match (from.purpose, to.purpose) {
    (:supplier(soil, offer), :tip(_, fees)) =>
      (try offer.price).units + (try fees.get(soil.soil_type)).units
    (:supplier(_, offer), _) => (try offer.price).units
    (:excavation(soil, _) | :stockpile(soil), :tip(_, fees)) => (try fees.get(soil.soil_type)).units
    (_, :tip(_, _)) => none  // There's no such live load.
    else => 0
  }
}

pub fn figures(loose: LoadVolume, from: Area, to: Area, is_voided: Bool, rate: Rate?) -> Figures {
  claim result.distance_m == layout.whole_distance(from, to)
  claim (result.cost is none) == (rate is none)

  // A live load's cost is the nearest cent, with halves up, going by the distance that it shows.
  claim if rate is some(per_m3_km) and not is_voided {
    if charges(from, to) is some(cents) {
      exact = loose.units * (1000 * cents + per_m3_km.units * result.distance_m)
      result.cost is some(some(cost)) and -50_000 < 100_000 * cost.units - exact <= 50_000
    } else {
      result.cost is some(none)
    }
  }

  // The site is never shown as owing for a voided load, or as being paid for any.
  claim if is_voided and result.cost is some(cost) { cost == 0 }
  claim if result.cost is some(some(cost)) { cost >= 0 }

  distance_m = layout.whole_distance(from, to)
  per_m3_km = rate else return Figures { distance_m, cost: none }
  cost: Cost? = if is_voided { 0 } else { live_cost(loose, from, to, per_m3_km, distance_m) }
  Figures { distance_m, cost: some(cost) }
}

fn live_cost(loose: LoadVolume, from: Area, to: Area, rate: Rate, metres: Size) -> Cost? {
  price: Price = if from.purpose is :supplier(_, offer) { try offer.price } else { 0 }
  fee: Price = if to.purpose is :tip(_, fees) {
    try fees.get((try from.soil()).soil_type)
  } else {
    0
  }

  per_m3 = prices.unit_cost(price, rate, metres) + UnitCost.units(1000 * fee.units)
  Cost.units(loose.units).mul(per_m3, :half_up)
    else panic("volumes, prices and coordinates are bounded")
}

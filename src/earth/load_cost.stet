// What one truckload costs, at the present prices.
import ./layout { Area }
import ./prices { Price, Rate, UnitCost }
import ./soil { LoadVolume }

pub type Cost = Decimal(2)

// `cost` is none if there's no rate, and `some(none)` if a price or a fee is missing.
pub data Figures { distance_m: Size, cost: Cost?? }

pub fn figures(loose: LoadVolume, from: Area, to: Area, is_voided: Bool, rate: Rate?) -> Figures {
  distance_m = layout.whole_distance(from, to)
  per_m3_km = rate else return Figures { distance_m, cost: none }
  cost: Cost? = if is_voided { 0 } else { live_cost(loose, from, to, per_m3_km, distance_m) }
  Figures { distance_m, cost: some(cost) }
}

fn live_cost(loose: LoadVolume, from: Area, to: Area, rate: Rate, metres: Size) -> Cost? {
  price: Price = if from.purpose is :supplier(_, offer) { try offer.price } else { 0 }
  fee: Price = if to.purpose is :tip(_, fees) {
    try fees.get((try from.soil()).soil_type)
  } else {
    0
  }

  per_m3 = prices.unit_cost(price, rate, metres) + UnitCost.units(1000 * fee.units)
  Cost.units(loose.units).mul(per_m3, :half_up)
    else panic("volumes, prices and coordinates are bounded")
}

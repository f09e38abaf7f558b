// The tips and suppliers that a priced plan can use.
import ./book { Book }
import ./calibration { Calibration }
import ./ids { are_distinct }
import ./layout { Area }
import ./prices { Price, Rate }
import ./progress
import ./soil { Factors, Volume }

// `available` is in whole compacted cubic metres, and is none if there's no limit.
pub data Supplier { area: Area, factors: Factors, price: Price, available: Int? }

// The suppliers are those that have a price.
pub data Market { rate: Rate, tips: List<Area>, suppliers: List<Supplier> }

// The most that a supplier can still sell, in whole compacted cubic metres, or none for no limit.
pub spec fn left_to_sell(book: Book, calibration: Calibration) -> Int? {
  :supplier(soil, offer) = book.area.purpose else return none
  stock = try offer.stock
  factors = calibration.exact_factors(soil.material_id)
  loose = max(stock.units - progress.exact_volume(book, calibration), 0)
  (loose * factors.compaction.units).floor_div(100 * factors.swell.units)
}

pub spec fn is_supplier(supplier: Supplier, book: Book, calibration: Calibration) -> Bool {
  identical(supplier.area, book.area)
    and book.area.purpose is :supplier(soil, offer)
    and offer.price == supplier.price
    and supplier.factors == calibration.exact_factors(soil.material_id)
    and supplier.available == left_to_sell(book, calibration)
}

// A tip's fee for an area's soil. It's none if it has none, or forbids that type.
pub spec fn fee_at(tip: Area, from: Area) -> Price? {
  :tip(forbids, fees) = tip.purpose else return none
  soil = try from.soil()
  if tip.id == from.id or forbids.has(soil.soil_type) { none } else { fees.get(soil.soil_type) }
}

pub fn Market.new(books: [Book], calibration: Calibration, rate: Rate) -> Market {
  require are_distinct(books, book => book.area.id)

  claim result.rate == rate
  claim every tip in result.tips {
    any book in books { identical(book.area, tip) }
  }

  claim every book in books {
    book.area.purpose is not :tip(_, _) or any tip in result.tips { identical(book.area, tip) }
  }

  claim every supplier in result.suppliers {
    any book in books { is_supplier(supplier, book, calibration) }
  }

  claim are_distinct(result.suppliers, supplier => supplier.area.id)

  var tips = List<Area>(), suppliers = List<Supplier>()
  for at, book in books {
    // Each tip and supplier comes from one of the books so far.
    invariant every tip in tips {
      any done in books[..at] { identical(done.area, tip) }
    }

    invariant every supplier in suppliers {
      any done in books[..at] { is_supplier(supplier, done, calibration) }
    }

    area = book.area
    if area.purpose is :tip(_, _) { tips.push(area) }
    if area.purpose is :supplier(soil, offer) and offer.price is some(price) {
      factors = calibration.factors(soil.material_id)
      sold = progress.volume_now(book, calibration)
      available = offer.stock.map(stock => whole_compacted(max(stock - sold, 0), factors))
      suppliers.push(Supplier { area, factors, price, available })
    }
  }

  Market { rate, tips, suppliers }
}

// Rounds down in one step. `compacted_from_loose` would first round 0.999 up to 1.
fn whole_compacted(loose: Volume, factors: Factors) -> Int {
  // As loose soil, the result is no more than there is, and another cubic metre would be.
  claim 100 * result * factors.swell.units
    <= loose.units * factors.compaction.units
    < 100 * (result + 1) * factors.swell.units

  (loose.units * factors.compaction.units).floor_div(100 * factors.swell.units)
}

pub data Tipping { tip_id: Int, fee: Price, distance_m: Size }

// Where an area's spare soil costs least to take. Tips have no limit, so that's the same in any
// plan.
pub fn Market.best_tip(self, from: Area) -> Tipping? {
  claim if result is some(best) {
    any tip in @tips { tip.id == best.tip_id and fee_at(tip, from) == best.fee }
  } else {
    every tip in @tips { fee_at(tip, from) is none }
  }

  @tips
    .filter_map(tip => tipping(from, tip))
    .min_by(found => prices.unit_cost(found.fee, @rate, found.distance_m))
}

fn tipping(from: Area, tip: Area) -> Tipping? {
  claim if result is some(found) {
    found.tip_id == tip.id and fee_at(tip, from) == found.fee
  } else {
    fee_at(tip, from) is none
  }

  :tip(_, fees) = tip.purpose else return none
  if layout.trip_refusal(from, tip) is not none { return none }
  soil = try from.soil()
  Tipping {
    tip_id: tip.id,
    fee: try fees.get(soil.soil_type),
    distance_m: layout.whole_distance(from, tip),
  }
}

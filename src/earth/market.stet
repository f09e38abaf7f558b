// The tips and suppliers that a priced plan can use.
import ./book { Book }
import ./calibration { Calibration }
import ./layout { Area }
import ./prices { Price, Rate }
import ./progress
import ./soil { Factors, Volume }

// `available` is in whole compacted cubic metres, and is none if there's no limit.
pub data Supplier { area: Area, factors: Factors, price: Price, available: Int? }

// The suppliers are those that have a price.
pub data Market { rate: Rate, tips: List<Area>, suppliers: List<Supplier> }

pub fn Market.new(books: [Book], calibration: Calibration, rate: Rate) -> Market {
  var tips = List<Area>(), suppliers = List<Supplier>()
  for book in books {
    area = book.area
    if area.purpose is :tip(_, _) { tips.push(area) }
    if area.purpose is :supplier(soil, offer) and offer.price is some(price) {
      factors = calibration.factors(soil.material_id)
      sold = progress.volume_now(book, calibration)
      available = offer.stock.map(stock => whole_compacted(max(stock - sold, 0), factors))
      suppliers.push(Supplier { area, factors, price, available })
    }
  }

  Market { rate, tips, suppliers }
}

// Rounds down in one step. `compacted_from_loose` would first round 0.999 up to 1.
fn whole_compacted(loose: Volume, factors: Factors) -> Int {
  (loose.units * factors.compaction.units).floor_div(100 * factors.swell.units)
}

pub data Tipping { tip_id: Int, fee: Price, distance_m: Size }

// Where an area's spare soil costs least to take. Tips have no limit, so that's the same in any
// plan.
pub fn Market.best_tip(self, from: Area) -> Tipping? {
  @tips
    .filter_map(tip => tipping(from, tip))
    .min_by(found => prices.unit_cost(found.fee, @rate, found.distance_m))
}

fn tipping(from: Area, tip: Area) -> Tipping? {
  :tip(_, fees) = tip.purpose else return none
  if layout.trip_refusal(from, tip) is not none { return none }
  soil = try from.soil()
  Tipping {
    tip_id: tip.id,
    fee: try fees.get(soil.soil_type),
    distance_m: layout.whole_distance(from, tip),
  }
}

// How a site will end: the hauls that are left, and the soil to dispose of or to buy. It's an
// estimate, so volumes are whole cubic metres. The optional fields are there just when the site has
// a rate.
part forecast_lines, forecast_costs, forecast_terms, forecast_proofs

import json { Json }
import ./book { Book }
import ./calibration { Calibration }
import ./hauls { Plan, PricedPlan }
import ./ids { are_distinct }
import ./layout { Area, Soil }
import ./market { Market, Supplier, fee_at, is_supplier, left_to_sell }
import ./prices { Rate, exact_cost }
import ./soil { Factors, SoilType, Volume, nearest, whole }
import ./work { Haul, Need, Order, Source, to_move, would_take }

// A site has both if its spare soil is forbidden in the fills that are short.
pub type Outcome = balanced | surplus | shortfall | surplus_and_shortfall

pub data SuggestedHaul {
  from_area_id: Int,
  to_area_id: Int,
  material_id: Int,
  loose_m3: Int,
  compacted_m3: Int,
  distance_m: Int,
  cost: Int? = none,
}

pub data Disposal {
  area_id: Int,
  material_id: Int,
  loose_m3: Int,
  destination: Destination = :unpriced,
}

pub type Destination = unpriced | no_tip | tip(TipTrip)
pub data TipTrip { tip_id: Int, distance_m: Int, cost: Int }

// Any one of the choices would finish the fill.
pub data Purchase {
  area_id: Int,
  compacted_m3: Int,
  choices: List<Choice>,
  orders: List<SuggestedOrder>? = none,
  unsourced_m3: Int? = none,
}

pub data Choice { material_id: Int, loose_m3: Int }

pub data SuggestedOrder {
  supplier_id: Int,
  loose_m3: Int,
  compacted_m3: Int,
  distance_m: Int,
  cost: Int,
}

pub data Forecast is Json {
  outcome: Outcome,
  surplus_loose_m3: Int,
  shortfall_compacted_m3: Int,
  hauls: List<SuggestedHaul>,
  to_dispose: List<Disposal>,
  to_buy: List<Purchase>,
  cost: Int? = none,
  complete: Bool? = none,
}

// A disposal as it's sent. A none is left out, and `some(none)` is null.
data SentDisposal is Json {
  area_id: Int,
  material_id: Int,
  loose_m3: Int,
  tip_id: Int?? = none,
  distance_m: Int?? = none,
  cost: Int?? = none,
}

Disposal is StandIn {
  As = SentDisposal
  fn stand_in(self) -> SentDisposal { @sent() }

  // A forecast is never read back.
  fn from_stand_in(take _sent: SentDisposal) -> Disposal? { none }
}

fn Disposal.sent(self) -> SentDisposal {
  claim shows(result, self)

  line = SentDisposal { area_id: @area_id, material_id: @material_id, loose_m3: @loose_m3 }
  match @destination {
    :unpriced => line
    :no_tip => SentDisposal { ..line, tip_id: some(none), distance_m: some(none), cost: some(none) }
    :tip(TipTrip { tip_id, distance_m, cost }) => SentDisposal { ..line, tip_id, distance_m, cost }
  }
}

// `soils` is all of the site's materials.
pub fn forecast(
  books: [Book],
  soils: [Soil],
  calibration: Calibration,
  rate: Rate? = none,
) -> Forecast {
  require are_distinct(books, book => book.area.id)

  // A haul takes its source's own material to a fill that doesn't forbid it.
  claim every haul in result.hauls {
    any from in books {
      any to in books {
        gives(from.area, haul.from_area_id, haul.material_id)
          and to.area.id == haul.to_area_id
          and would_take(to.area, from.area)
      }
    }
  }

  claim every haul in result.hauls {
    haul.loose_m3 == as_loose(haul.compacted_m3, calibration.exact_factors(haul.material_id))
  }

  // A disposal names its source's own material, and a purchase goes by its own fill's ban.
  claim every disposal in result.to_dispose {
    any book in books { gives(book.area, disposal.area_id, disposal.material_id) }
  }

  claim every purchase in result.to_buy {
    any book in books { is_for(purchase, book.area, soils, calibration) }
  }

  // What a source has left is hauled or disposed of.
  claim every book in books {
    if book.area.soil() is some(soil) {
      spare = to_move(book, calibration) - hauled_from(result.hauls, book.area.id)
      spare >= 0
        and disposed_from(result.to_dispose, book.area.id)
          == as_loose(spare, calibration.exact_factors(soil.material_id))
    }
  }

  // What a fill lacks is hauled or bought.
  claim every book in books {
    if book.area.purpose is :fill(_, _) {
      hauled_to(result.hauls, book.area.id) + bought_for(result.to_buy, book.area.id)
        == to_move(book, calibration)
    }
  }

  // Nothing is bought for a fill while soil that it would take is disposed of.
  claim every from in books {
    every to in books {
      not would_take(to.area, from.area)
        or result.to_dispose.all(disposal => disposal.area_id != from.area.id)
        or result.to_buy.all(purchase => purchase.area_id != to.area.id)
    }
  }

  // No line of the forecast is for nothing, or less.
  claim every haul in result.hauls { haul.compacted_m3 > 0 }
  claim every disposal in result.to_dispose { disposal.loose_m3 > 0 }
  claim every purchase in result.to_buy { purchase.compacted_m3 > 0 }

  // The summary agrees with the lists.
  claim result.surplus_loose_m3 == result.to_dispose.sum(disposal => disposal.loose_m3)
  claim result.shortfall_compacted_m3 == result.to_buy.sum(purchase => purchase.compacted_m3)
  claim (result.outcome is :surplus | :surplus_and_shortfall) == (result.surplus_loose_m3 > 0)
  claim (result.outcome is :shortfall | :surplus_and_shortfall)
    == (result.shortfall_compacted_m3 > 0)

  // Without a rate, nothing is priced.
  claim if rate is none { is_unpriced(result) }

  // A line's cost follows from the loose volume and the distance that it shows.
  claim if rate is some(per_m3_km) {
    every haul in result.hauls {
      haul.cost == exact_cost(haul.loose_m3, 0, per_m3_km, haul.distance_m)
    }
  }

  // Spare soil goes to a tip that allows it and has a fee for it, unless there's no such tip.
  claim if rate is some(per_m3_km) {
    every disposal in result.to_dispose {
      any book in books {
        book.area.id == disposal.area_id and is_tipped(disposal, book.area, books, per_m3_km)
      }
    }
  }

  // An order is from a supplier that has a price, and whose soil the fill allows.
  claim if rate is some(per_m3_km) {
    every purchase in result.to_buy {
      any book in books {
        book.area.id == purchase.area_id
          and is_sourced(purchase, book.area, books, calibration, per_m3_km)
      }
    }
  }

  // A fill's orders and what's unsourced add up to what it must buy.
  claim if rate is not none {
    every purchase in result.to_buy { adds_up(purchase) }
  }

  // A supplier's orders never exceed what it has left.
  claim every book in books {
    left_to_sell(book, calibration) is not some(left)
      or sold_by(result.to_buy, book.area.id) <= left
  }

  // The priced summary agrees with the lists too.
  claim if rate is not none {
    result.cost == sum_of_lines(result.hauls, result.to_dispose, result.to_buy)
  }

  claim if rate is not none {
    result.complete == not has_stranded_soil(result.to_dispose, result.to_buy)
  }

  (sources, needs) = work.find(books, calibration)
  per_m3_km = rate else {
    plan = hauls.plan(sources, needs)
    found = lines_of(plan, sources, needs, soils, calibration)
    proof accounts_for_the_work(found, plan, sources, needs, books, soils, calibration)
    return found
  }

  market = Market(books, calibration, per_m3_km)
  PricedPlan { plan, orders } = hauls.priced_plan(sources, needs, market)
  unpriced = lines_of(plan, sources, needs, soils, calibration)
  found = with_costs(unpriced, sources, needs, orders, market)
  proof accounts_for_the_work(found, plan, sources, needs, books, soils, calibration)
  proof keeps_within_stocks(found, plan, sources, needs, orders, market, books, calibration)
  found
}

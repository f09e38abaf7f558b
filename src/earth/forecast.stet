// How a site will end: the hauls that are left, and the soil to dispose of or to buy. It's an
// estimate, so volumes are whole cubic metres. The optional fields are there just when the site has
// a rate.
part forecast_terms

import json { Json }
import ./book { Book }
import ./calibration { Calibration }
import ./hauls
import ./ids { are_distinct }
import ./layout { Area, Soil }
import ./market { Market, Supplier, fee_at, is_supplier, left_to_sell }
import ./prices { Rate, exact_cost }
import ./soil { Factors, SoilType, Volume, nearest, whole }
import ./work { Haul, Need, Order, Source, to_move }

// A site has both if its spare soil is forbidden in the fills that are short.
pub type Outcome = balanced | surplus | shortfall | surplus_and_shortfall

pub data SuggestedHaul {
  from_area_id: Int,
  to_area_id: Int,
  material_id: Int,
  loose_m3: Int,
  compacted_m3: Int,
  distance_m: Int,
  cost: Int? = none,
}

// The last three are `some(none)`, which is sent as null, if no tip has a fee for this soil.
pub data Disposal {
  area_id: Int,
  material_id: Int,
  loose_m3: Int,
  tip_id: Int?? = none,
  distance_m: Int?? = none,
  cost: Int?? = none,
}

// Any one of the choices would finish the fill.
pub data Purchase {
  area_id: Int,
  compacted_m3: Int,
  choices: List<Choice>,
  orders: List<SuggestedOrder>? = none,
  unsourced_m3: Int? = none,
}

pub data Choice { material_id: Int, loose_m3: Int }

pub data SuggestedOrder {
  supplier_id: Int,
  loose_m3: Int,
  compacted_m3: Int,
  distance_m: Int,
  cost: Int,
}

pub data Forecast is Json {
  outcome: Outcome,
  surplus_loose_m3: Int,
  shortfall_compacted_m3: Int,
  hauls: List<SuggestedHaul>,
  to_dispose: List<Disposal>,
  to_buy: List<Purchase>,
  cost: Int? = none,
  complete: Bool? = none,
}

// `soils` is all of the site's materials.
pub fn forecast(
  books: [Book],
  soils: [Soil],
  calibration: Calibration,
  rate: Rate? = none,
) -> Forecast {
  require are_distinct(books, book => book.area.id)

  // A haul takes its source's own material to a fill that doesn't forbid it.
  claim every haul in result.hauls {
    any from in books {
      any to in books {
        gives(from.area, haul.from_area_id, haul.material_id)
          and to.area.id == haul.to_area_id
          and would_take(to.area, from.area)
      }
    }
  }

  claim every haul in result.hauls {
    haul.loose_m3 == as_loose(haul.compacted_m3, calibration.exact_factors(haul.material_id))
  }

  // A disposal names its source's own material, and a purchase goes by its own fill's ban.
  claim every disposal in result.to_dispose {
    any book in books { gives(book.area, disposal.area_id, disposal.material_id) }
  }

  claim every purchase in result.to_buy {
    any book in books { is_for(purchase, book.area, soils, calibration) }
  }

  // What a source has left is hauled or disposed of.
  claim every book in books {
    if book.area.soil() is some(soil) {
      spare = to_move(book, calibration) - hauled_from(result.hauls, book.area.id)
      spare >= 0
        and disposed_from(result.to_dispose, book.area.id)
          == as_loose(spare, calibration.exact_factors(soil.material_id))
    }
  }

  // What a fill lacks is hauled or bought.
  claim every book in books {
    if book.area.purpose is :fill(_, _) {
      hauled_to(result.hauls, book.area.id) + bought_for(result.to_buy, book.area.id)
        == to_move(book, calibration)
    }
  }

  // Nothing is bought for a fill while soil that it would take is disposed of.
  claim every from in books {
    every to in books {
      not would_take(to.area, from.area)
        or result.to_dispose.all(disposal => disposal.area_id != from.area.id)
        or result.to_buy.all(purchase => purchase.area_id != to.area.id)
    }
  }

  // No line of the forecast is for nothing, or less.
  claim every haul in result.hauls { haul.compacted_m3 > 0 }
  claim every disposal in result.to_dispose { disposal.loose_m3 > 0 }
  claim every purchase in result.to_buy { purchase.compacted_m3 > 0 }

  // The summary agrees with the lists.
  claim result.surplus_loose_m3 == result.to_dispose.sum(disposal => disposal.loose_m3)
  claim result.shortfall_compacted_m3 == result.to_buy.sum(purchase => purchase.compacted_m3)
  claim (result.outcome is :surplus | :surplus_and_shortfall) == (result.surplus_loose_m3 > 0)
  claim (result.outcome is :shortfall | :surplus_and_shortfall)
    == (result.shortfall_compacted_m3 > 0)

  // Without a rate, nothing is priced.
  claim if rate is none { is_unpriced(result) }

  // A line's cost follows from the loose volume and the distance that it shows.
  claim if rate is some(per_m3_km) {
    every haul in result.hauls {
      haul.cost == exact_cost(haul.loose_m3, 0, per_m3_km, haul.distance_m)
    }
  }

  // Spare soil goes to a tip that allows it and has a fee for it, unless there's no such tip.
  claim if rate is some(per_m3_km) {
    every disposal in result.to_dispose {
      any book in books {
        book.area.id == disposal.area_id and is_tipped(disposal, book.area, books, per_m3_km)
      }
    }
  }

  // An order is from a supplier that has a price, and whose soil the fill allows.
  claim if rate is some(per_m3_km) {
    every purchase in result.to_buy {
      any book in books {
        book.area.id == purchase.area_id
          and is_sourced(purchase, book.area, books, calibration, per_m3_km)
      }
    }
  }

  // A fill's orders and what's unsourced add up to what it must buy.
  claim if rate is not none {
    every purchase in result.to_buy { adds_up(purchase) }
  }

  // A supplier's orders never exceed what it has left.
  claim every book in books {
    left_to_sell(book, calibration) is not some(left)
      or sold_by(result.to_buy, book.area.id) <= left
  }

  // The priced summary agrees with the lists too.
  claim if rate is not none {
    result.cost == sum_of_lines(result.hauls, result.to_dispose, result.to_buy)
  }

  claim if rate is not none {
    result.complete == not has_stranded_soil(result.to_dispose, result.to_buy)
  }

  (sources, needs) = work.find(books, calibration)
  market = rate.map(per_m3_km => Market(books, calibration, per_m3_km))
  plan = hauls.plan(sources, needs, market)
  suggested = suggestions(plan.hauls, sources, needs, rate)
  to_dispose = disposals(sources, plan.spare, market)
  to_buy = purchases(needs, plan.lacking, plan.orders, soils, calibration, market)
  Forecast {
    outcome: outcome(not to_dispose.is_empty(), not to_buy.is_empty()),
    surplus_loose_m3: to_dispose.sum(disposal => disposal.loose_m3),
    shortfall_compacted_m3: to_buy.sum(purchase => purchase.compacted_m3),
    cost: rate.map(_ => total_cost(suggested, to_dispose, to_buy)),
    complete: rate.map(_ => is_complete(to_dispose, to_buy)),
    hauls: suggested,
    to_dispose,
    to_buy,
  }
}

fn total_cost(suggested: [SuggestedHaul], to_dispose: [Disposal], to_buy: [Purchase]) -> Int {
  claim result == sum_of_lines(suggested, to_dispose, to_buy)

  suggested.sum(haul => haul.cost else 0)
    + to_dispose.sum(disposal => if disposal.cost is some(some(cost)) { cost } else { 0 })
    + to_buy.sum(purchase => if purchase.orders is some(orders) {
      orders.sum(order => order.cost)
    } else {
      0
    })
}

fn is_complete(to_dispose: [Disposal], to_buy: [Purchase]) -> Bool {
  to_dispose.all(disposal => disposal.tip_id is some(some(_)))
    and to_buy.all(purchase => purchase.unsourced_m3 == 0)
}

table outcome(has_spare: Bool, is_short: Bool) -> Outcome {
  false | false => :balanced
  true  | false => :surplus
  false | true  => :shortfall
  true  | true  => :surplus_and_shortfall
}

fn disposals(sources: [Source], spare: [Int], market: Market?) -> List<Disposal> {
  proved require spare.size == sources.size and every amount in spare { amount >= 0 }
  proved require are_distinct(sources, source => source.area.id)

  claim every disposal in result {
    disposal.loose_m3 > 0 and any i in 0..sources.size {
      spare[i] > 0 and gives(sources[i].area, disposal.area_id, disposal.material_id)
    }
  }

  claim every disposal in result {
    any source in sources {
      source.area.id == disposal.area_id and uses_market(disposal, source.area, market)
    }
  }

  claim every i in 0..sources.size {
    disposed_from(result, sources[i].area.id) == as_loose(spare[i], sources[i].factors)
  }

  var to_dispose = List<Disposal>()
  for at, source in sources {
    // The sources so far have their spare soil listed, and the others have nothing yet.
    invariant every i in 0..sources.size {
      disposed_from(to_dispose, sources[i].area.id)
        == if i < at { as_loose(spare[i], sources[i].factors) } else { 0 }
    }

    if spare[at] == 0 { continue }
    to_dispose.push(disposal_of(source, spare[at], market))
  }

  to_dispose
}

fn disposal_of(source: Source, compacted: Int, market: Market?) -> Disposal {
  claim gives(source.area, result.area_id, result.material_id)
  claim result.loose_m3 == as_loose(compacted, source.factors)
    and if compacted > 0 { result.loose_m3 > 0 }
  claim uses_market(result, source.area, market)

  loose_m3 = in_trucks(compacted, source.factors)
  unpriced = Disposal { area_id: source.area.id, material_id: material_of(source), loose_m3 }
  priced = market else return unpriced
  tip = priced.best_tip(source.area)
  Disposal {
    ..unpriced,
    tip_id: some(tip?.tip_id),
    distance_m: some(tip.map(best => Int(best.distance_m))),
    cost: some(tip.map(best => prices.line_cost(loose_m3, best.fee, priced.rate, best.distance_m))),
  }
}

fn purchases(
  needs: [Need],
  lacking: [Int],
  orders: [List<Order>],
  soils: [Soil],
  calibration: Calibration,
  market: Market?,
) -> List<Purchase> {
  proved require lacking.size == needs.size and every amount in lacking { amount >= 0 }
  proved require are_distinct(needs, need => need.area.id)
  proved require if market is some(priced) {
    hauls.are_sound(orders, priced.suppliers, needs, lacking)
      and are_distinct(priced.suppliers, supplier => supplier.area.id)
  }

  claim every purchase in result {
    any need in needs {
      need.area.id == purchase.area_id and buys_in_market(purchase, need.area, market)
    }
  }

  claim every id: Int { is_supplier_id(id, market) or sold_by(result, id) == 0 }
  claim if market is some(priced) {
    every k, supplier in priced.suppliers {
      sold_by(result, supplier.area.id) == orders.sum(one_fill => hauls.ordered_from(one_fill, k))
    }
  }

  claim every purchase in result {
    purchase.compacted_m3 > 0 and any j in 0..needs.size {
      lacking[j] > 0 and is_for(purchase, needs[j].area, soils, calibration)
    }
  }

  claim every j in 0..needs.size { bought_for(result, needs[j].area.id) == lacking[j] }

  var to_buy = List<Purchase>()
  for at, need in needs {
    // The fills so far have what they lack listed, and the others have nothing yet.
    invariant every j in 0..needs.size {
      bought_for(to_buy, needs[j].area.id) == if j < at { lacking[j] } else { 0 }
    }

    // Each supplier has sold what the fills so far order from it.
    invariant every id: Int { is_supplier_id(id, market) or sold_by(to_buy, id) == 0 }
    invariant if market is some(priced) {
      every k, supplier in priced.suppliers {
        sold_by(to_buy, supplier.area.id)
          == orders[..at].sum(one_fill => hauls.ordered_from(one_fill, k))
      }
    }

    if lacking[at] == 0 { continue }
    :fill(forbids, _) = need.area.purpose else panic("only a fill needs soil")
    choices = choices_for(lacking[at], forbids, soils, calibration)
    unpriced = Purchase { area_id: need.area.id, compacted_m3: lacking[at], choices }
    to_buy.push(
      if market is some(priced) {
        with_orders(unpriced, need, orders[at], priced)
      } else {
        unpriced
      }
    )
  }

  to_buy
}

fn with_orders(unpriced: Purchase, need: Need, orders: [Order], market: Market) -> Purchase {
  proved require hauls.suits(orders, market.suppliers, need, unpriced.compacted_m3)
  proved require are_distinct(market.suppliers, supplier => supplier.area.id)

  claim result.area_id == unpriced.area_id
    and result.compacted_m3 == unpriced.compacted_m3
    and result.choices == unpriced.choices
  claim buys_in_market(result, need.area, market)
  claim every id: Int { is_supplier_id(id, market) or sold_in(result, id) == 0 }
  claim every k, supplier in market.suppliers {
    sold_in(result, supplier.area.id) == hauls.ordered_from(orders, k)
  }

  Purchase {
    ..unpriced,
    orders: orders.map(
      order => suggested_order(market.suppliers[order.supplier], need, order.amount, market.rate)
    ),
    unsourced_m3: unpriced.compacted_m3 - orders.sum(order => Int(order.amount)),
  }
}

fn suggested_order(supplier: Supplier, need: Need, compacted: Int, rate: Rate) -> SuggestedOrder {
  claim is_order(result, supplier, rate) and result.compacted_m3 == compacted

  loose_m3 = in_trucks(compacted, supplier.factors)
  distance_m = layout.whole_distance(supplier.area, need.area)
  SuggestedOrder {
    supplier_id: supplier.area.id,
    loose_m3,
    compacted_m3: compacted,
    distance_m,
    cost: prices.line_cost(loose_m3, supplier.price, rate, distance_m),
  }
}

fn choices_for(
  compacted: Int,
  forbids: [SoilType],
  soils: [Soil],
  calibration: Calibration,
) -> List<Choice> {
  claim every choice in result {
    soils.any(soil => soil.material_id == choice.material_id and not forbids.has(soil.soil_type))
  }

  claim result.size == soils.count(soil => not forbids.has(soil.soil_type))
  claim offers(result, compacted, forbids, soils, calibration)

  soils.filter(soil => not forbids.has(soil.soil_type)).map(soil => Choice {
    material_id: soil.material_id,
    loose_m3: in_trucks(compacted, calibration.factors(soil.material_id)),
  })
}

fn suggestions(
  planned: [Haul],
  sources: [Source],
  needs: [Need],
  rate: Rate?,
) -> List<SuggestedHaul> {
  proved require every haul in planned { haul.source < sources.size and haul.need < needs.size }
  proved require are_distinct(sources, source => source.area.id)
    and are_distinct(needs, need => need.area.id)

  claim result.size == planned.size and every k, haul in planned {
    describes(result[k], sources[haul.source], needs[haul.need], haul.amount)
  }

  claim every i in 0..sources.size {
    hauled_from(result, sources[i].area.id) == hauls.taken_from(planned, i)
  }

  claim every j in 0..needs.size {
    hauled_to(result, needs[j].area.id) == hauls.brought_to(planned, j)
  }

  planned.map(haul => suggestion(sources[haul.source], needs[haul.need], haul.amount, rate))
}

fn suggestion(source: Source, need: Need, compacted: Int, rate: Rate?) -> SuggestedHaul {
  claim describes(result, source, need, compacted)

  loose_m3 = in_trucks(compacted, source.factors)
  distance_m = layout.whole_distance(source.area, need.area)
  SuggestedHaul {
    from_area_id: source.area.id,
    to_area_id: need.area.id,
    material_id: material_of(source),
    loose_m3,
    compacted_m3: compacted,
    distance_m,
    cost: rate.map(per_m3_km => prices.line_cost(loose_m3, 0, per_m3_km, distance_m)),
  }
}

fn material_of(source: Source) -> Int {
  source.area.soil()?.material_id else panic("a source has soil")
}

fn in_trucks(compacted: Int, factors: Factors) -> Int {
  claim result == as_loose(compacted, factors)
  claim if compacted > 0 { result > 0 }

  whole(factors.loose_from_compacted(Volume(compacted)))
}

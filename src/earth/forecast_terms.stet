// The terms that the claims on a forecast use. None of this runs.
part of forecast

spec fn as_loose(compacted: Int, factors: Factors) -> Int {
  nearest(factors.exact_loose_from_compacted(100 * compacted), 100)
}

spec fn hauled_from(suggested: [SuggestedHaul], area_id: Int) -> Int {
  suggested.sum(haul => if haul.from_area_id == area_id { haul.compacted_m3 } else { 0 })
}

spec fn hauled_to(suggested: [SuggestedHaul], area_id: Int) -> Int {
  suggested.sum(haul => if haul.to_area_id == area_id { haul.compacted_m3 } else { 0 })
}

spec fn disposed_from(to_dispose: [Disposal], area_id: Int) -> Int {
  to_dispose.sum(disposal => if disposal.area_id == area_id { disposal.loose_m3 } else { 0 })
}

spec fn bought_for(to_buy: [Purchase], area_id: Int) -> Int {
  to_buy.sum(purchase => if purchase.area_id == area_id { purchase.compacted_m3 } else { 0 })
}

spec fn gives(area: Area, area_id: Int, material_id: Int) -> Bool {
  area.id == area_id and area.soil() is some(soil) and soil.material_id == material_id
}

// The choices are the materials that aren't forbidden, each with as much as would finish the fill.
spec fn offers(
  choices: [Choice],
  compacted: Int,
  forbids: [SoilType],
  soils: [Soil],
  calibration: Calibration,
) -> Bool {
  allowed = soils.filter(soil => not forbids.has(soil.soil_type))
  choices.size == allowed.size and every i in 0..allowed.size {
    choices[i].material_id == allowed[i].material_id
      and choices[i].loose_m3
        == as_loose(compacted, calibration.exact_factors(allowed[i].material_id))
  }
}

spec fn is_for(purchase: Purchase, area: Area, soils: [Soil], calibration: Calibration) -> Bool {
  area.id == purchase.area_id
    and area.purpose is :fill(forbids, _)
    and offers(purchase.choices, purchase.compacted_m3, forbids, soils, calibration)
}

// ## Prices

spec fn is_unpriced(found: Forecast) -> Bool {
  found.cost is none
    and found.complete is none
    and found.hauls.all(haul => haul.cost is none)
    and found.to_dispose.all(disposal => disposal.destination is :unpriced)
    and found.to_buy.all(purchase => purchase.orders is none and purchase.unsourced_m3 is none)
}

spec fn goes_to(disposal: Disposal, from: Area, tip: Area, rate: Rate) -> Bool {
  fee_at(tip, from) is some(fee)
    and disposal.destination is :tip(trip)
    and trip.tip_id == tip.id
    and trip.cost == exact_cost(disposal.loose_m3, fee, rate, trip.distance_m)
}

// The three priced fields are all left out, all null, or all the trip's.
spec fn shows(sent: SentDisposal, disposal: Disposal) -> Bool {
  sent.area_id == disposal.area_id
    and sent.material_id == disposal.material_id
    and sent.loose_m3 == disposal.loose_m3
    and match (disposal.destination, sent.tip_id, sent.distance_m, sent.cost) {
      (:unpriced, none, none, none) | (:no_tip, some(none), some(none), some(none)) => true
      (:tip(trip), some(some(tip_id)), some(some(metres)), some(some(cost))) =>
        tip_id == trip.tip_id and metres == trip.distance_m and cost == trip.cost
      else => false
    }
}

spec fn is_tipped(disposal: Disposal, from: Area, books: [Book], rate: Rate) -> Bool {
  if disposal.destination is :no_tip {
    every book in books { fee_at(book.area, from) is none }
  } else {
    any book in books { goes_to(disposal, from, book.area, rate) }
  }
}

spec fn comes_from(
  order: SuggestedOrder,
  from: Area,
  fill: Area,
  calibration: Calibration,
  rate: Rate,
) -> Bool {
  from.id == order.supplier_id
    and would_take(fill, from)
    and from.purpose is :supplier(soil, offer)
    and offer.price is some(price)
    and order.compacted_m3 > 0
    and order.loose_m3 == as_loose(order.compacted_m3, calibration.exact_factors(soil.material_id))
    and order.cost == exact_cost(order.loose_m3, price, rate, order.distance_m)
}

spec fn is_sourced(
  purchase: Purchase,
  fill: Area,
  books: [Book],
  calibration: Calibration,
  rate: Rate,
) -> Bool {
  purchase.orders is some(orders) and every order in orders {
    any book in books { comes_from(order, book.area, fill, calibration, rate) }
  }
}

spec fn adds_up(purchase: Purchase) -> Bool {
  purchase.orders is some(orders)
    and purchase.unsourced_m3 is some(unsourced)
    and unsourced >= 0
    and orders.sum(order => order.compacted_m3) + unsourced == purchase.compacted_m3
}

spec fn sold_in(purchase: Purchase, supplier_id: Int) -> Int {
  orders = purchase.orders else return 0
  orders.sum(order => if order.supplier_id == supplier_id { order.compacted_m3 } else { 0 })
}

spec fn sold_by(to_buy: [Purchase], supplier_id: Int) -> Int {
  to_buy.sum(purchase => sold_in(purchase, supplier_id))
}

spec fn sum_of_lines(
  suggested: [SuggestedHaul],
  to_dispose: [Disposal],
  to_buy: [Purchase],
) -> Int {
  suggested.sum(haul => haul.cost else 0)
    + to_dispose.sum(disposal => if disposal.destination is :tip(trip) { trip.cost } else { 0 })
    + to_buy.sum(purchase => if purchase.orders is some(orders) {
      orders.sum(order => order.cost)
    } else {
      0
    })
}

spec fn has_stranded_soil(to_dispose: [Disposal], to_buy: [Purchase]) -> Bool {
  to_dispose.any(disposal => disposal.destination is :no_tip)
    or to_buy.any(purchase => purchase.unsourced_m3 is some(unsourced) and unsourced > 0)
}

// Adds the tips, the orders and the costs to a forecast, for a site that has a rate.
part of forecast

// `orders` has a list for each need.
fn with_costs(
  unpriced: Forecast,
  sources: [Source],
  needs: [Need],
  orders: [List<Order>],
  market: Market,
) -> Forecast {
  proved require can_order(unpriced.to_buy, needs, orders, market)

  claim has_same_volumes(result, unpriced) and is_priced_in(result, sources, needs, orders, market)

  suggested = with_haul_costs(unpriced.hauls, market.rate)
  to_dispose = with_tips(unpriced.to_dispose, sources, market)
  to_buy = with_all_orders(unpriced.to_buy, needs, orders, market)
  Forecast {
    ..unpriced,
    cost: total_cost(suggested, to_dispose, to_buy),
    complete: is_complete(to_dispose, to_buy),
    hauls: suggested,
    to_dispose,
    to_buy,
  }
}

fn with_haul_costs(unpriced: [SuggestedHaul], rate: Rate) -> List<SuggestedHaul> {
  claim are_same_hauls(result, unpriced)
  claim every haul in result {
    haul.cost == exact_cost(haul.loose_m3, 0, rate, haul.distance_m)
  }

  unpriced.map(haul => SuggestedHaul {
    ..haul,
    cost: prices.line_cost(haul.loose_m3, 0, rate, haul.distance_m),
  })
}

fn with_tips(unpriced: [Disposal], sources: [Source], market: Market) -> List<Disposal> {
  claim are_same_disposals(result, unpriced)
  claim every disposal in result {
    any source in sources {
      source.area.id == disposal.area_id and uses_market(disposal, source.area, market)
    }
  }

  unpriced.map(disposal => {
    from = sources.first_where(source => source.area.id == disposal.area_id)
      else panic("only a source has spare soil")
    with_tip(disposal, from.area, market)
  })
}

fn with_tip(unpriced: Disposal, from: Area, market: Market) -> Disposal {
  claim result == Disposal { ..unpriced, destination: result.destination }
  claim uses_market(result, from, market)

  best = market.best_tip(from) else return Disposal { ..unpriced, destination: :no_tip }
  cost = prices.line_cost(unpriced.loose_m3, best.fee, market.rate, best.distance_m)
  trip = TipTrip { tip_id: best.tip_id, distance_m: best.distance_m, cost }
  Disposal { ..unpriced, destination: :tip(trip) }
}

fn with_all_orders(
  unpriced: [Purchase],
  needs: [Need],
  orders: [List<Order>],
  market: Market,
) -> List<Purchase> {
  proved require can_order(unpriced, needs, orders, market)

  claim are_same_purchases(result, unpriced)
  claim every purchase in result {
    any need in needs {
      need.area.id == purchase.area_id and buys_in_market(purchase, need.area, market)
    }
  }

  claim every id: Int { is_supplier_id(id, market) or sold_by(result, id) == 0 }
  claim every k, supplier in market.suppliers {
    sold_by(result, supplier.area.id) == orders.sum(one_fill => hauls.ordered_from(one_fill, k))
  }

  to_buy = unpriced.map(purchase => {
    at = needs.find_where(need => need.area.id == purchase.area_id)
      else panic("only a need buys soil")
    with_orders(purchase, needs[at], orders[at], market)
  })

  prove every k, supplier in market.suppliers {
    sold_by(to_buy, supplier.area.id) == orders.sum(one_fill => hauls.ordered_from(one_fill, k))
  } by {
    lists_each_order_once(to_buy, needs, orders, k, supplier.area.id)
  }

  to_buy
}

fn with_orders(unpriced: Purchase, need: Need, orders: [Order], market: Market) -> Purchase {
  proved require hauls.suits(orders, market.suppliers, need, unpriced.compacted_m3)
  proved require are_distinct(market.suppliers, supplier => supplier.area.id)

  claim result.area_id == unpriced.area_id
    and result.compacted_m3 == unpriced.compacted_m3
    and result.choices == unpriced.choices
  claim buys_in_market(result, need.area, market)
  claim every id: Int { is_supplier_id(id, market) or sold_in(result, id) == 0 }
  claim every k, supplier in market.suppliers {
    sold_in(result, supplier.area.id) == hauls.ordered_from(orders, k)
  }

  Purchase {
    ..unpriced,
    orders: orders.map(
      order => suggested_order(market.suppliers[order.supplier], need, order.amount, market.rate)
    ),
    unsourced_m3: unpriced.compacted_m3 - orders.sum(order => Int(order.amount)),
  }
}

fn suggested_order(supplier: Supplier, need: Need, compacted: Int, rate: Rate) -> SuggestedOrder {
  claim is_order(result, supplier, rate) and result.compacted_m3 == compacted

  loose_m3 = in_trucks(compacted, supplier.factors)
  distance_m = layout.whole_distance(supplier.area, need.area)
  SuggestedOrder {
    supplier_id: supplier.area.id,
    loose_m3,
    compacted_m3: compacted,
    distance_m,
    cost: prices.line_cost(loose_m3, supplier.price, rate, distance_m),
  }
}

fn total_cost(suggested: [SuggestedHaul], to_dispose: [Disposal], to_buy: [Purchase]) -> Int {
  claim result == sum_of_lines(suggested, to_dispose, to_buy)

  suggested.sum(haul => haul.cost else 0)
    + to_dispose.sum(disposal => if disposal.destination is :tip(trip) { trip.cost } else { 0 })
    + to_buy.sum(purchase => if purchase.orders is some(orders) {
      orders.sum(order => order.cost)
    } else {
      0
    })
}

fn is_complete(to_dispose: [Disposal], to_buy: [Purchase]) -> Bool {
  to_dispose.all(disposal => disposal.destination is :tip(_))
    and to_buy.all(purchase => purchase.unsourced_m3 == 0)
}

// The lemmas behind the claims on a forecast, and the terms of its helpers' claims. None of this
// runs.
part of forecast

// Lines that show a sound plan for all of the work keep the rules about each area.
proof fn accounts_for_the_work(
  found: Forecast,
  plan: Plan,
  sources: [Source],
  needs: [Need],
  books: [Book],
  soils: [Soil],
  calibration: Calibration,
) {
  require are_distinct(books, book => book.area.id)
  require work.is_all_that_is_left(sources, needs, books, calibration)
  require hauls.shares_out(plan, sources, needs)
  require follows(found, plan, sources, needs, soils, calibration)

  claim every haul in found.hauls {
    any from in books {
      any to in books {
        gives(from.area, haul.from_area_id, haul.material_id)
          and to.area.id == haul.to_area_id
          and would_take(to.area, from.area)
      }
    }
  }

  claim every haul in found.hauls {
    haul.loose_m3 == as_loose(haul.compacted_m3, calibration.exact_factors(haul.material_id))
  }

  claim every disposal in found.to_dispose {
    any book in books { gives(book.area, disposal.area_id, disposal.material_id) }
  }

  claim every purchase in found.to_buy {
    any book in books { is_for(purchase, book.area, soils, calibration) }
  }

  claim every book in books {
    if book.area.soil() is some(soil) {
      spare = to_move(book, calibration) - hauled_from(found.hauls, book.area.id)
      spare >= 0
        and disposed_from(found.to_dispose, book.area.id)
          == as_loose(spare, calibration.exact_factors(soil.material_id))
    }
  }

  claim every book in books {
    if book.area.purpose is :fill(_, _) {
      hauled_to(found.hauls, book.area.id) + bought_for(found.to_buy, book.area.id)
        == to_move(book, calibration)
    }
  }

  claim every from in books {
    every to in books {
      not would_take(to.area, from.area)
        or found.to_dispose.all(disposal => disposal.area_id != from.area.id)
        or found.to_buy.all(purchase => purchase.area_id != to.area.id)
    }
  }

  claim every haul in found.hauls { haul.compacted_m3 > 0 }
}

proof fn keeps_within_stocks(
  found: Forecast,
  plan: Plan,
  sources: [Source],
  needs: [Need],
  orders: [List<Order>],
  market: Market,
  books: [Book],
  calibration: Calibration,
) {
  require are_distinct(books, book => book.area.id)
  require every supplier in market.suppliers {
    any book in books { is_supplier(supplier, book, calibration) }
  }

  require hauls.are_sound(orders, market.suppliers, needs, plan.lacking)
  require is_priced_in(found, sources, needs, orders, market)

  claim every book in books {
    left_to_sell(book, calibration) is not some(left) or sold_by(found.to_buy, book.area.id) <= left
  }
}

// Purchases that each list one fill's orders from the `k`th supplier list all of those, once.
proof fn lists_each_order_once(
  to_buy: [Purchase],
  needs: [Need],
  orders: [List<Order>],
  k: Int,
  supplier_id: Int,
) {
  require orders.size == needs.size and are_distinct(to_buy, purchase => purchase.area_id)
  require are_distinct(needs, need => need.area.id) and misses_no_order(to_buy, needs, orders)
  require every purchase in to_buy {
    any j in 0..needs.size {
      needs[j].area.id == purchase.area_id
        and sold_in(purchase, supplier_id) == hauls.ordered_from(orders[j], k)
    }
  }

  claim sold_by(to_buy, supplier_id) == orders.sum(one_fill => hauls.ordered_from(one_fill, k))

  last = to_buy.last() else return
  at = range_list(0, needs.size).first_where(
    j => needs[j].area.id == last.area_id
      and sold_in(last, supplier_id) == hauls.ordered_from(orders[j], k)
  ) else return
  lists_each_order_once(
    to_buy[..to_buy.size - 1],
    needs,
    orders.with_item_at(at, []),
    k,
    supplier_id,
  )
}

// ## For the helpers' claims

spec fn describes(suggested: SuggestedHaul, source: Source, need: Need, compacted: Int) -> Bool {
  gives(source.area, suggested.from_area_id, suggested.material_id)
    and suggested.to_area_id == need.area.id
    and suggested.compacted_m3 == compacted
    and suggested.loose_m3 == as_loose(compacted, source.factors)
}

spec fn uses_market(disposal: Disposal, from: Area, market: Market) -> Bool {
  if disposal.destination is :no_tip {
    every tip in market.tips { fee_at(tip, from) is none }
  } else {
    any tip in market.tips { goes_to(disposal, from, tip, market.rate) }
  }
}

spec fn is_order(order: SuggestedOrder, supplier: Supplier, rate: Rate) -> Bool {
  order.supplier_id == supplier.area.id
    and order.loose_m3 == as_loose(order.compacted_m3, supplier.factors)
    and order.cost == exact_cost(order.loose_m3, supplier.price, rate, order.distance_m)
}

spec fn buys_in_market(purchase: Purchase, fill: Area, market: Market) -> Bool {
  adds_up(purchase) and purchase.orders is some(orders) and every order in orders {
    order.compacted_m3 > 0 and any supplier in market.suppliers {
      is_order(order, supplier, market.rate) and not hauls.is_forbidden(supplier.area, fill)
    }
  }
}

spec fn is_supplier_id(id: Int, market: Market) -> Bool {
  any supplier in market.suppliers { supplier.area.id == id }
}

// Each purchase is for a different fill, whose orders suit it, and no other fill has any.
spec fn can_order(
  to_buy: [Purchase],
  needs: [Need],
  orders: [List<Order>],
  market: Market,
) -> Bool {
  orders.size == needs.size
    and are_distinct(market.suppliers, supplier => supplier.area.id)
    and are_distinct(to_buy, purchase => purchase.area_id)
    and are_distinct(needs, need => need.area.id)
    and misses_no_order(to_buy, needs, orders)
    and every purchase in to_buy {
      every j, need in needs {
        need.area.id != purchase.area_id
          or hauls.suits(orders[j], market.suppliers, need, purchase.compacted_m3)
      }
    }
}

spec fn misses_no_order(to_buy: [Purchase], needs: [Need], orders: [List<Order>]) -> Bool {
  orders.size == needs.size and every j, need in needs {
    orders[j].size == 0 or any purchase in to_buy { purchase.area_id == need.area.id }
  }
}

// Pricing changes none of these.
spec fn has_same_volumes(a: Forecast, b: Forecast) -> Bool {
  a.outcome == b.outcome
    and a.surplus_loose_m3 == b.surplus_loose_m3
    and a.shortfall_compacted_m3 == b.shortfall_compacted_m3
    and are_same_hauls(a.hauls, b.hauls)
    and are_same_disposals(a.to_dispose, b.to_dispose)
    and are_same_purchases(a.to_buy, b.to_buy)
}

spec fn are_same_hauls(a: [SuggestedHaul], b: [SuggestedHaul]) -> Bool {
  a.size == b.size
    and (every k in 0..a.size { a[k] == SuggestedHaul { ..b[k], cost: a[k].cost } })
    and every id: Int {
      hauled_from(a, id) == hauled_from(b, id) and hauled_to(a, id) == hauled_to(b, id)
    }
}

spec fn are_same_disposals(a: [Disposal], b: [Disposal]) -> Bool {
  a.size == b.size
    and (every k in 0..a.size { a[k] == Disposal { ..b[k], destination: a[k].destination } })
    and a.sum(disposal => disposal.loose_m3) == b.sum(disposal => disposal.loose_m3)
    and every id: Int { disposed_from(a, id) == disposed_from(b, id) }
}

spec fn are_same_purchases(a: [Purchase], b: [Purchase]) -> Bool {
  a.size == b.size
    and (every k in 0..a.size {
      a[k].area_id == b[k].area_id
        and a[k].compacted_m3 == b[k].compacted_m3
        and a[k].choices == b[k].choices
    })
    and a.sum(purchase => purchase.compacted_m3) == b.sum(purchase => purchase.compacted_m3)
    and every id: Int { bought_for(a, id) == bought_for(b, id) }
}

// The lines show the plan, and the summary agrees with them.
spec fn follows(
  found: Forecast,
  plan: Plan,
  sources: [Source],
  needs: [Need],
  soils: [Soil],
  calibration: Calibration,
) -> Bool {
  plan.spare.size == sources.size
    and plan.lacking.size == needs.size
    and found.hauls.size == plan.hauls.size
    and (every k, haul in plan.hauls {
      haul.source < sources.size
        and haul.need < needs.size
        and describes(found.hauls[k], sources[haul.source], needs[haul.need], haul.amount)
    })
    and (every i, source in sources {
      hauled_from(found.hauls, source.area.id) == hauls.taken_from(plan.hauls, i)
        and disposed_from(found.to_dispose, source.area.id)
          == as_loose(plan.spare[i], source.factors)
    })
    and (every j, need in needs {
      hauled_to(found.hauls, need.area.id) == hauls.brought_to(plan.hauls, j)
        and bought_for(found.to_buy, need.area.id) == plan.lacking[j]
    })
    and (every disposal in found.to_dispose {
      disposal.loose_m3 > 0 and any i, source in sources {
        plan.spare[i] > 0 and gives(source.area, disposal.area_id, disposal.material_id)
      }
    })
    and (every purchase in found.to_buy {
      purchase.compacted_m3 > 0 and any j, need in needs {
        purchase.compacted_m3 == plan.lacking[j] and is_for(purchase, need.area, soils, calibration)
      }
    })
    and (every id: Int {
      (any source in sources { source.area.id == id })
        or (hauled_from(found.hauls, id) == 0 and disposed_from(found.to_dispose, id) == 0)
    })
    and (every id: Int {
      (any need in needs { need.area.id == id })
        or (hauled_to(found.hauls, id) == 0 and bought_for(found.to_buy, id) == 0)
    })
    and found.surplus_loose_m3 == found.to_dispose.sum(disposal => disposal.loose_m3)
    and found.shortfall_compacted_m3 == found.to_buy.sum(purchase => purchase.compacted_m3)
    and (found.outcome is :surplus | :surplus_and_shortfall) == (found.surplus_loose_m3 > 0)
    and (found.outcome is :shortfall | :surplus_and_shortfall) == (found.shortfall_compacted_m3 > 0)
}

spec fn is_priced_in(
  found: Forecast,
  sources: [Source],
  needs: [Need],
  orders: [List<Order>],
  market: Market,
) -> Bool {
  (every haul in found.hauls {
    haul.cost == exact_cost(haul.loose_m3, 0, market.rate, haul.distance_m)
  })
    and (every disposal in found.to_dispose {
      any source in sources {
        source.area.id == disposal.area_id and uses_market(disposal, source.area, market)
      }
    })
    and (every purchase in found.to_buy {
      any need in needs {
        need.area.id == purchase.area_id and buys_in_market(purchase, need.area, market)
      }
    })
    and (every id: Int { is_supplier_id(id, market) or sold_by(found.to_buy, id) == 0 })
    and (every k, supplier in market.suppliers {
      sold_by(found.to_buy, supplier.area.id)
        == orders.sum(one_fill => hauls.ordered_from(one_fill, k))
    })
    and found.cost == sum_of_lines(found.hauls, found.to_dispose, found.to_buy)
    and found.complete == not has_stranded_soil(found.to_dispose, found.to_buy)
}

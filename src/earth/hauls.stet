// Shares out the soil that's left among the fills that need it. shortest_trips.stet proposes the
// trips, or priced_trips.stet if the site has a rate, and this checks them.
import ./layout { Area }
import ./market { Market, Supplier }
import ./priced_trips
import ./shortest_trips
import ./work { Haul, Need, Order, Source }

// `spare` has an amount for each source, and `lacking` one for each need. With a market, `orders`
// has a list for each need, which covers some or all of what it lacks.
pub data Plan {
  hauls: List<Haul>,
  spare: List<Int>,
  lacking: List<Int>,
  orders: List<List<Order>> = [],
}

pub spec fn is_forbidden(from: Area, to: Area) -> Bool {
  from.soil() is some(soil) and to.purpose is :fill(forbids, _) and forbids.has(soil.soil_type)
}

pub spec fn taken_from(hauls: [Haul], source: Int) -> Int {
  hauls.sum(haul => if haul.source == source { Int(haul.amount) } else { 0 })
}

pub spec fn brought_to(hauls: [Haul], need: Int) -> Int {
  hauls.sum(haul => if haul.need == need { Int(haul.amount) } else { 0 })
}

pub spec fn ordered_from(orders: [Order], supplier: Int) -> Int {
  orders.sum(order => if order.supplier == supplier { Int(order.amount) } else { 0 })
}

// The orders are for soil that the fill allows, and for no more than it lacks.
pub spec fn suits(orders: [Order], suppliers: [Supplier], need: Need, lacking: Int) -> Bool {
  orders.sum(order => Int(order.amount)) <= lacking and every order in orders {
    order.amount > 0
      and order.supplier < suppliers.size
      and not is_forbidden(suppliers[order.supplier].area, need.area)
  }
}

// Each fill's orders suit it, and no supplier sells more than it has left.
pub spec fn are_sound(
  orders: [List<Order>],
  suppliers: [Supplier],
  needs: [Need],
  lacking: [Int],
) -> Bool {
  orders.size == needs.size
    and lacking.size == needs.size
    and (every j in 0..needs.size { suits(orders[j], suppliers, needs[j], lacking[j]) })
    and every k, supplier in suppliers {
      supplier.available is not some(most)
        or orders.sum(one_fill => ordered_from(one_fill, k)) <= most
    }
}

pub fn plan(sources: [Source], needs: [Need], market: Market? = none) -> Plan {
  claim every haul in result.hauls {
    haul.source < sources.size
      and haul.need < needs.size
      and not is_forbidden(sources[haul.source].area, needs[haul.need].area)
  }

  claim every haul in result.hauls { haul.amount > 0 }

  // No soil is lost or invented.
  claim result.spare.size == sources.size and result.lacking.size == needs.size
  claim every i in 0..sources.size {
    result.spare[i] >= 0 and taken_from(result.hauls, i) + result.spare[i] == sources[i].available
  }

  claim every j in 0..needs.size {
    result.lacking[j] >= 0 and brought_to(result.hauls, j) + result.lacking[j] == needs[j].wanted
  }

  // Nothing is bought for a fill while soil that could go there is thrown away.
  claim wastes_nothing(result, sources, needs)

  claim if market is some(priced) {
    are_sound(result.orders, priced.suppliers, needs, result.lacking)
  }

  (hauls, orders) = if market is some(priced) {
    priced_trips.cheapest(sources, needs, priced)
  } else {
    (shortest_trips.cheapest(sources, needs), [])
  }

  var spare = sources.map(source => Int(source.available))
  var lacking = needs.map(need => Int(need.wanted))
  for at, haul in hauls {
    // Each source's soil is in the hauls so far, or is still spare.
    invariant every i in 0..sources.size {
      taken_from(hauls[..at], i) + spare[i] == sources[i].available
    }

    // What each fill needs is in the hauls so far, or is still lacking.
    invariant every j in 0..needs.size {
      brought_to(hauls[..at], j) + lacking[j] == needs[j].wanted
    }

    spare[haul.source] -= haul.amount
    lacking[haul.need] -= haul.amount
  }

  proposed = Plan { hauls, spare, lacking, orders }
  if not is_sound(proposed, sources, needs) { panic("the solver's hauls break a rule") }
  if market is some(priced) and not has_sound_orders(proposed, priced.suppliers, needs) {
    panic("the solver's orders break a rule")
  }

  proposed
}

fn is_sound(plan: Plan, sources: [Source], needs: [Need]) -> Bool {
  plan.hauls.all(
    haul => haul.amount > 0
      and haul.source < sources.size
      and haul.need < needs.size
      and needs[haul.need].takes_from(sources[haul.source].area)
  )
    and plan.spare.all(amount => amount >= 0)
    and plan.lacking.all(amount => amount >= 0)
    and wastes_nothing(plan, sources, needs)
}

fn has_sound_orders(plan: Plan, suppliers: [Supplier], needs: [Need]) -> Bool {
  proved require plan.lacking.size == needs.size

  claim if result { are_sound(plan.orders, suppliers, needs, plan.lacking) }

  plan.orders.size == needs.size
    and (every j in 0..needs.size {
      plan.orders[j].all(
        order => order.amount > 0
          and order.supplier < suppliers.size
          and needs[j].takes_from(suppliers[order.supplier].area)
      ) and plan.orders[j].sum(order => Int(order.amount)) <= plan.lacking[j]
    })
    and every k in 0..suppliers.size {
      suppliers[k].available is not some(most)
        or plan.orders.sum(orders => orders.sum(order => if order.supplier == k {
          Int(order.amount)
        } else {
          0
        })) <= most
    }
}

fn wastes_nothing(plan: Plan, sources: [Source], needs: [Need]) -> Bool {
  every i in 0..sources.size {
    every j in 0..needs.size {
      plan.spare[i] == 0 or plan.lacking[j] == 0 or not needs[j].takes_from(sources[i].area)
    }
  }
}

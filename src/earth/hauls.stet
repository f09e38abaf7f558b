// Shares out the soil that's left among the fills that need it. shortest_trips.stet proposes the
// trips, or priced_trips.stet if the site has a rate, and this checks them.
import ./layout { Area }
import ./market { Market, Supplier }
import ./priced_trips
import ./shortest_trips
import ./work { Haul, Need, Order, Source, would_take }

// `spare` has an amount for each source, and `lacking` one for each need.
pub data Plan { hauls: List<Haul>, spare: List<Int>, lacking: List<Int> }

// `orders` has a list for each need, which covers some or all of what it lacks.
pub data PricedPlan { plan: Plan, orders: List<List<Order>> }

pub spec fn is_forbidden(from: Area, to: Area) -> Bool {
  from.soil() is some(soil) and to.purpose is :fill(forbids, _) and forbids.has(soil.soil_type)
}

pub spec fn taken_from(hauls: [Haul], source: Int) -> Int {
  hauls.sum(haul => if haul.source == source { Int(haul.amount) } else { 0 })
}

pub spec fn brought_to(hauls: [Haul], need: Int) -> Int {
  hauls.sum(haul => if haul.need == need { Int(haul.amount) } else { 0 })
}

pub spec fn ordered_from(orders: [Order], supplier: Int) -> Int {
  orders.sum(order => if order.supplier == supplier { Int(order.amount) } else { 0 })
}

// The orders are for soil that the fill allows, and for no more than it lacks.
pub spec fn suits(orders: [Order], suppliers: [Supplier], need: Need, lacking: Int) -> Bool {
  orders.sum(order => Int(order.amount)) <= lacking and every order in orders {
    order.amount > 0
      and order.supplier < suppliers.size
      and not is_forbidden(suppliers[order.supplier].area, need.area)
  }
}

// Each fill's orders suit it, and no supplier sells more than it has left.
pub spec fn are_sound(
  orders: [List<Order>],
  suppliers: [Supplier],
  needs: [Need],
  lacking: [Int],
) -> Bool {
  orders.size == needs.size
    and lacking.size == needs.size
    and (every j in 0..needs.size { suits(orders[j], suppliers, needs[j], lacking[j]) })
    and every k, supplier in suppliers {
      supplier.available is not some(most)
        or orders.sum(one_fill => ordered_from(one_fill, k)) <= most
    }
}

// The hauls are allowed, and no soil is lost or invented. Nothing is bought for a fill while soil
// that could go there is thrown away.
pub spec fn shares_out(plan: Plan, sources: [Source], needs: [Need]) -> Bool {
  plan.spare.size == sources.size
    and plan.lacking.size == needs.size
    and (every haul in plan.hauls {
      haul.amount > 0
        and haul.source < sources.size
        and haul.need < needs.size
        and not is_forbidden(sources[haul.source].area, needs[haul.need].area)
    })
    and (every i, source in sources {
      plan.spare[i] >= 0 and taken_from(plan.hauls, i) + plan.spare[i] == source.available
    })
    and (every j, need in needs {
      plan.lacking[j] >= 0 and brought_to(plan.hauls, j) + plan.lacking[j] == need.wanted
    })
    and every i, source in sources {
      every j, need in needs {
        plan.spare[i] == 0
          or plan.lacking[j] == 0
          or source.area.id == need.area.id
          or not would_take(need.area, source.area)
      }
    }
}

pub fn plan(sources: [Source], needs: [Need]) -> Plan {
  claim shares_out(result, sources, needs)

  checked(shortest_trips.cheapest(sources, needs), sources, needs)
}

pub fn priced_plan(sources: [Source], needs: [Need], market: Market) -> PricedPlan {
  claim shares_out(result.plan, sources, needs)
  claim are_sound(result.orders, market.suppliers, needs, result.plan.lacking)

  (hauls, orders) = priced_trips.cheapest(sources, needs, market)
  proposed = PricedPlan { plan: checked(hauls, sources, needs), orders }
  if not has_sound_orders(proposed, market.suppliers, needs) {
    panic("the solver's orders break a rule")
  }

  proposed
}

// The plan that makes these hauls.
fn checked(hauls: [Haul], sources: [Source], needs: [Need]) -> Plan {
  claim shares_out(result, sources, needs)
  claim wastes_nothing(result, sources, needs)

  var spare = sources.map(source => Int(source.available))
  var lacking = needs.map(need => Int(need.wanted))
  for at, haul in hauls {
    // Each source's soil is in the hauls so far, or is still spare.
    invariant every i in 0..sources.size {
      taken_from(hauls[..at], i) + spare[i] == sources[i].available
    }

    // What each fill needs is in the hauls so far, or is still lacking.
    invariant every j in 0..needs.size {
      brought_to(hauls[..at], j) + lacking[j] == needs[j].wanted
    }

    spare[haul.source] -= haul.amount
    lacking[haul.need] -= haul.amount
  }

  proposed = Plan { hauls, spare, lacking }
  if not is_sound(proposed, sources, needs) { panic("the solver's hauls break a rule") }
  proposed
}

fn is_sound(plan: Plan, sources: [Source], needs: [Need]) -> Bool {
  plan.hauls.all(
    haul => haul.amount > 0
      and haul.source < sources.size
      and haul.need < needs.size
      and needs[haul.need].takes_from(sources[haul.source].area)
  )
    and plan.spare.all(amount => amount >= 0)
    and plan.lacking.all(amount => amount >= 0)
    and wastes_nothing(plan, sources, needs)
}

fn has_sound_orders(priced: PricedPlan, suppliers: [Supplier], needs: [Need]) -> Bool {
  proved require priced.plan.lacking.size == needs.size

  claim if result {
    are_sound(priced.orders, suppliers, needs, priced.plan.lacking)
  }

  priced.orders.size == needs.size
    and (every j in 0..needs.size {
      priced.orders[j].all(
        order => order.amount > 0
          and order.supplier < suppliers.size
          and needs[j].takes_from(suppliers[order.supplier].area)
      ) and priced.orders[j].sum(order => Int(order.amount)) <= priced.plan.lacking[j]
    })
    and every k in 0..suppliers.size {
      suppliers[k].available is not some(most)
        or priced.orders.sum(orders => orders.sum(order => if order.supplier == k {
          Int(order.amount)
        } else {
          0
        })) <= most
    }
}

fn wastes_nothing(plan: Plan, sources: [Source], needs: [Need]) -> Bool {
  every i in 0..sources.size {
    every j in 0..needs.size {
      plan.spare[i] == 0 or plan.lacking[j] == 0 or not needs[j].takes_from(sources[i].area)
    }
  }
}

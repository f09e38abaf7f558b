// Chooses hauls, tips and orders together, by these aims in order:
// 1. Place as much of the site's own soil as the fills allow.
// 2. Leave the least compacted volume with no tip or no supplier.
// 3. Cost the least.
//
// The first two settle how much is tipped and how much is ordered. With those as limits, every
// largest flow meets both aims, so neither has to be passed off as a cost.
import ./flows { Link, end, start }
import ./hauls { Haul, Need, Order, Source }
import ./layout { Area }
import ./market { Market }
import ./prices { Price, Rate }
import ./soil { Factors }

// All bought soil passes through one node, and all tipped soil through another. Each need, source
// and supplier then has a node, in that order.
const bought = 2
const tipped = 3
const first_need = 4

// Returns the hauls, and each need's orders. Spare soil goes to its source's best tip.
pub fn cheapest(
  sources: [Source],
  needs: [Need],
  market: Market,
) -> (List<Haul>, List<List<Order>>) {
  first_source = first_need + needs.size
  first_supplier = first_source + sources.size
  all_wanted = needs.sum(need => Int(need.wanted))

  var links = List<Link>(), tippable = List<Link>(), tippings = List<Link>()
  for j, need in needs {
    links.push(Link { from: first_need + j, to: end, capacity: need.wanted })
  }

  for i, source in sources {
    node = first_source + i
    links.append(deliveries(node, source.area, source.factors, 0, market.rate, needs))
    supply = Link { from: start, to: node, capacity: source.available }
    if market.best_tip(source.area) is some(tip) {
      cost = compacted_cost(source.factors, tip.fee, market.rate, tip.distance_m)
      tippings.push(Link { from: node, to: tipped, capacity: source.available, cost })
      tippable.push(supply)
    } else {
      links.push(supply)
    }
  }

  // Soil with no tip has the first call on the fills, then the site's other soil, and then bought
  // soil. Making room for more never lessens what's already placed, so one plan has all three.
  placed_without_tip = flows.largest(links)
  links.extend(tippable)
  placed = flows.largest(links)
  for k, supplier in market.suppliers {
    node = first_supplier + k
    links.append(
      deliveries(node, supplier.area, supplier.factors, supplier.price, market.rate, needs)
    )
    links.push(Link { from: bought, to: node, capacity: supplier.available else all_wanted })
  }

  filled = flows.largest(links + [Link { from: start, to: bought, capacity: all_wanted }])
  to_tip = tippable.sum(supply => Int(supply.capacity)) - (placed - placed_without_tip)
  links.push(Link { from: start, to: bought, capacity: filled - placed })
  links.push(Link { from: tipped, to: end, capacity: to_tip })
  links.extend(tippings)

  var hauls = List<Haul>(), orders = needs.map(_ => List<Order>())
  for at, amount in flows.cheapest(links) {
    Link { from, to, .. } = links[at]
    if amount == 0 or not (first_need <= to < first_source) { continue }
    if from < first_supplier {
      hauls.push(Haul { source: from - first_source, need: to - first_need, amount: u32(amount) })
    } else {
      orders[to - first_need].push(Order { supplier: from - first_supplier, amount: u32(amount) })
    }
  }

  (hauls, orders)
}

// A link from this area's node to each fill that allows its soil.
fn deliveries(
  node: Size,
  from: Area,
  factors: Factors,
  charge: Price,
  rate: Rate,
  needs: [Need],
) -> List<Link> {
  var links = List<Link>()
  for j, need in needs {
    if layout.trip_refusal(from, need.area) is none {
      cost = compacted_cost(factors, charge, rate, layout.whole_distance(from, need.area))
      links.push(Link { from: node, to: first_need + j, capacity: need.wanted, cost })
    }
  }

  links
}

// What a trip costs for each compacted cubic metre.
fn compacted_cost(factors: Factors, charge: Price, rate: Rate, metres: Int) -> F64 {
  F64(prices.unit_cost(charge, rate, metres)) * F64(factors.swell) / F64(factors.compaction)
}

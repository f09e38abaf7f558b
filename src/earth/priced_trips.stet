// Chooses hauls, tips and orders together, by these aims in order:
// 1. Place as much of the site's own soil as the fills allow.
// 2. Leave the least compacted volume with no tip or no supplier.
// 3. Cost the least.
//
// The first two settle how much is tipped and how much is ordered. With those as limits, every
// largest flow meets both aims, so neither has to be passed off as a cost.
import ./flows { Ends, Link }
import ./layout { Area }
import ./market { Market }
import ./prices { Price, Rate }
import ./soil { Factors }
import ./work { Haul, Need, Order, Source }

// Returns the hauls, and each need's orders. Spare soil goes to its source's best tip.
pub fn cheapest(
  sources: [Source],
  needs: [Need],
  market: Market,
) -> (List<Haul>, List<List<Order>>) {
  nodes = Nodes(sources, needs)
  links = lay_out(nodes, sources, needs, market).with_limits()
  read_trips(nodes, links, flows.cheapest(links, ends, :finest))
}

// All bought soil passes through one node, and all tipped soil through another. Each need, source
// and supplier then has a node, in that order.
const ends = Ends { start: 0, end: 1 }
const bought = 2
const tipped = 3
const first_need = 4

data Nodes { first_source: Size, first_supplier: Size }

fn Nodes.new(sources: [Source], needs: [Need]) -> Nodes {
  first_source = first_need + needs.size
  Nodes { first_source, first_supplier: first_source + sources.size }
}

// The network's links, but for the two that limit what's bought and what's tipped.
data Possible {
  placing: List<Link> = [],   // the site's hauls, supplied with just the soil that has no tip
  tippable: List<Link> = [],  // the supply of the rest of its soil
  buying: List<Link> = [],    // from `bought`, by way of the suppliers, to the fills
  tipping: List<Link> = [],   // from the sources to `tipped`
  all_wanted: Size,
}

fn lay_out(nodes: Nodes, sources: [Source], needs: [Need], market: Market) -> Possible {
  var links = Possible { all_wanted: needs.sum(need => Int(need.wanted)) }
  for j, need in needs {
    links.placing.push(Link { from: first_need + j, to: ends.end, capacity: need.wanted })
  }

  for i, source in sources {
    node = nodes.first_source + i
    links.placing.append(deliveries(node, source.area, source.factors, 0, market.rate, needs))
    supply = Link { from: ends.start, to: node, capacity: source.available }
    if market.best_tip(source.area) is some(tip) {
      cost = compacted_cost(source.factors, tip.fee, market.rate, tip.distance_m)
      links.tipping.push(Link { from: node, to: tipped, capacity: source.available, cost })
      links.tippable.push(supply)
    } else {
      links.placing.push(supply)
    }
  }

  for k, supplier in market.suppliers {
    node = nodes.first_supplier + k
    links.buying.append(
      deliveries(node, supplier.area, supplier.factors, supplier.price, market.rate, needs)
    )
    links.buying.push(Link {
      from: bought,
      to: node,
      capacity: supplier.available else links.all_wanted,
    })
  }

  links
}

// The whole network, limited so that its largest flows meet the first two aims.
//
// Soil with no tip has the first call on the fills, then the site's other soil, and then bought
// soil. Making room for more never lessens what's already placed, so one plan has all three.
fn Possible.with_limits(take self) -> List<Link> {
  var links = take @placing
  placed_without_tip = flows.largest(links, ends)

  links.extend(@tippable)
  placed = flows.largest(links, ends)

  links.extend(@buying)
  buy_any = Link { from: ends.start, to: bought, capacity: @all_wanted }
  filled = flows.largest(links + [buy_any], ends)

  to_tip = @tippable.sum(supply => Int(supply.capacity)) - (placed - placed_without_tip)
  links.push(Link { ..buy_any, capacity: filled - placed })
  links.push(Link { from: tipped, to: ends.end, capacity: to_tip })
  links.extend(@tipping)
  links
}

// Whatever reaches a fill is a haul or an order.
fn read_trips(nodes: Nodes, links: [Link], carried: [Int]) -> (List<Haul>, List<List<Order>>) {
  var hauls = List<Haul>(), orders = List.filled(nodes.first_source - first_need, List<Order>())
  for at, link in links {
    if carried[at] == 0 or not (first_need <= link.to < nodes.first_source) { continue }
    (need, amount) = (link.to - first_need, u32(carried[at]))
    if link.from < nodes.first_supplier {
      hauls.push(Haul { source: link.from - nodes.first_source, need, amount })
    } else {
      orders[need].push(Order { supplier: link.from - nodes.first_supplier, amount })
    }
  }

  (hauls, orders)
}

// A link from this area's node to each fill that allows its soil.
fn deliveries(
  node: Size,
  from: Area,
  factors: Factors,
  charge: Price,
  rate: Rate,
  needs: [Need],
) -> List<Link> {
  var links = List<Link>()
  for j, need in needs {
    if need.takes_from(from) {
      // By the whole metres that its line will show, so that the plan is the cheapest as it's
      // costed.
      cost = compacted_cost(factors, charge, rate, layout.whole_distance(from, need.area))
      links.push(Link { from: node, to: first_need + j, capacity: need.wanted, cost })
    }
  }

  links
}

// What a trip costs for each compacted cubic metre.
fn compacted_cost(factors: Factors, charge: Price, rate: Rate, metres: Int) -> F64 {
  F64(prices.unit_cost(charge, rate, metres)) * F64(factors.swell) / F64(factors.compaction)
}

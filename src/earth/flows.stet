// Flows through a network whose capacities and costs may not fit in the library's 32 bits.
import graph

// The nodes that a flow goes from and to.
pub data Ends { start: Size, end: Size }

// `cost` is for each unit that's carried, and isn't negative.
pub data Link { from: Size, to: Size, capacity: Size, cost: F64 = 0 }

// The library takes whole costs of 32 bits, so each is rounded, and those that round alike tie.
pub type Rounding =
  | whole_units  // Each cost has to fit as it is.
  | finest       // The costs are first scaled so that the dearest is `most_steps`.

const most_steps = 4_000_000_000.0

// The most that can flow.
pub fn largest(links: [Link], ends: Ends) -> Int {
  edges = split(links)
  capacities = edges.map(edge => edge.capacity)
  network(links, edges, ends).max_flow(ends.start, ends.end, capacities).total
}

// What each link carries, in the cheapest of the largest flows. The order of the nodes and of the
// links decides between flows that cost the same.
pub fn cheapest(links: [Link], ends: Ends, rounding: Rounding) -> List<Int> {
  scale = match rounding {
    :whole_units => 1.0
    :finest => {
      dearest = links.max_by(link => link.cost)?.cost else 0.0
      if dearest > 0 { most_steps / dearest } else { 0.0 }
    }
  }

  edges = split(links)
  costs = edges.map(
    edge => u32((links[edge.link].cost * scale).round().to_int() else panic("a cost is finite"))
  )
  capacities = edges.map(edge => edge.capacity)
  flow = network(links, edges, ends)
    .min_cost_flow(ends.start, ends.end, capacities, costs, Int.max_value())

  var carried = List.filled(links.size, 0)
  for at, edge in edges { carried[edge.link] += flow.edge_flows[at] }
  carried
}

// A link is as many edges, side by side, as its capacity takes.
data Edge { link: Size, capacity: u32 }

fn split(links: [Link]) -> List<Edge> {
  var edges = List<Edge>()
  for at, link in links {
    var left = link.capacity
    while left > 0 {
      capacity = u32(min(left, Int(u32.max_value())))
      edges.push(Edge { link: at, capacity })
      left -= capacity
    }
  }

  edges
}

fn network(links: [Link], edges: [Edge], ends: Ends) -> graph.Network {
  var last_node = max(ends.start, ends.end)
  for link in links { last_node = max(last_node, max(link.from, link.to)) }
  pairs = edges.map(edge => (Int(links[edge.link].from), Int(links[edge.link].to)))
  graph.Network.from_edges(last_node + 1, pairs) else panic("each link joins two of the nodes")
}

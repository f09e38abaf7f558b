// Flows through a network whose capacities and costs may not fit in the library's 32 bits.
import graph

// Every flow goes from the first of these nodes to the second.
pub const start = 0
pub const end = 1

// `cost` is for each unit that's carried, and isn't negative.
pub data Link { from: Size, to: Size, capacity: Size, cost: F64 = 0 }

// Costs are rounded to whole steps, and the dearest link has this many.
const cost_steps = 4_000_000_000.0

// The most that can flow.
pub fn largest(links: [Link]) -> Int {
  edges = split(links)
  network(links, edges).max_flow(start, end, edges.map(edge => edge.capacity)).total
}

// What each link carries, in the cheapest of the largest flows.
pub fn cheapest(links: [Link]) -> List<Int> {
  dearest = links.max_by(link => link.cost)?.cost else 0.0
  scale = if dearest > 0 { cost_steps / dearest } else { 0.0 }
  edges = split(links)
  costs = edges.map(
    edge => u32((links[edge.link].cost * scale).round().to_int() else panic("a cost is finite"))
  )
  capacities = edges.map(edge => edge.capacity)
  flow = network(links, edges).min_cost_flow(start, end, capacities, costs, Int.max_value())

  var carried = List.filled(links.size, 0)
  for at, edge in edges { carried[edge.link] += flow.edge_flows[at] }
  carried
}

// A link is as many edges, side by side, as its capacity takes.
data Edge { link: Size, capacity: u32 }

fn split(links: [Link]) -> List<Edge> {
  var edges = List<Edge>()
  for at, link in links {
    var left = link.capacity
    while left > 0 {
      capacity = u32(min(left, Int(u32.max_value())))
      edges.push(Edge { link: at, capacity })
      left -= capacity
    }
  }

  edges
}

fn network(links: [Link], edges: [Edge]) -> graph.Network {
  last_node = max(links.map(link => max(link.from, link.to)).max() else end, end)
  ends = edges.map(edge => (Int(links[edge.link].from), Int(links[edge.link].to)))
  graph.Network.from_edges(last_node + 1, ends) else panic("each link joins two of the nodes")
}

const start = 0
const end = 1
const ends = Ends { start, end }

test "a link can carry more than fits in 32 bits" {
  links = [
    Link { from: start, to: 2, capacity: 50_000_000_000 },
    Link { from: 2, to: end, capacity: 45_000_000_000, cost: 2 },
    Link { from: 2, to: end, capacity: 10_000_000_000, cost: 1 },
  ]
  expect largest(links, ends) == 50_000_000_000
  expect cheapest(links, ends, :finest) == [50_000_000_000, 40_000_000_000, 10_000_000_000]
}

test "costs that are a billionth of the dearest apart are told apart, at any scale" {
  dearest = each(0.00001, 1.0, 9_000_000.0)
  links = [
    Link { from: start, to: 2, capacity: 3 },
    Link { from: 2, to: end, capacity: 2, cost: dearest },
    Link { from: 2, to: end, capacity: 2, cost: dearest * 0.999_999_999 },
  ]
  expect cheapest(links, ends, :finest) == [3, 1, 2]
}

test "in whole units, each link's cost is rounded before they're added up" {
  links = [
    Link { from: start, to: 2, capacity: 1 },
    Link { from: 2, to: end, capacity: 1, cost: 0.6 },
    Link { from: 2, to: 3, capacity: 1, cost: 0.4 },
    Link { from: 3, to: end, capacity: 1, cost: 0.4 },
  ]
  expect cheapest(links, ends, :whole_units) == [1, 0, 1, 1]
  expect cheapest(links, ends, :finest) == [1, 1, 0, 0]
}

test "there may be no links, no room or no costs" {
  expect largest([], ends) == 0 and cheapest([], ends, :finest) == []
  links = [Link { from: start, to: end, capacity: 0 }, Link { from: start, to: end, capacity: 7 }]
  expect cheapest(links, ends, :finest) == [0, 7]
}

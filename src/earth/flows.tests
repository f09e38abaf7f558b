test "a link can carry more than fits in 32 bits" {
  links = [
    Link { from: start, to: 2, capacity: 50_000_000_000 },
    Link { from: 2, to: end, capacity: 45_000_000_000, cost: 2 },
    Link { from: 2, to: end, capacity: 10_000_000_000, cost: 1 },
  ]
  expect largest(links) == 50_000_000_000
  expect cheapest(links) == [50_000_000_000, 40_000_000_000, 10_000_000_000]
}

test "costs that are a billionth of the dearest apart are told apart, at any scale" {
  dearest = each(0.00001, 1.0, 9_000_000.0)
  links = [
    Link { from: start, to: 2, capacity: 3 },
    Link { from: 2, to: end, capacity: 2, cost: dearest },
    Link { from: 2, to: end, capacity: 2, cost: dearest * 0.999_999_999 },
  ]
  expect cheapest(links) == [3, 1, 2]
}

test "there may be no links, no room or no costs" {
  expect largest([]) == 0 and cheapest([]) == []
  expect cheapest([
    Link { from: start, to: end, capacity: 0 },
    Link { from: start, to: end, capacity: 7 },
  ]) == [0, 7]
}

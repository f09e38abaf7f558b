import ./samples { clay, cut, estimates, fill, need, sand, source, supplier }
import ./soil { Factors }

fn moves(found: Plan) -> List<(Int, Int, Int)> {
  found.hauls.map(haul => (Int(haul.source), Int(haul.need), Int(haul.amount)))
}

test "the nearest soil is used first" {
  found = plan([source(1, clay, 100, x: 900), source(2, clay, 100, x: 100)], [need(3, 150)])
  expect moves(found) == [(0, 0, 50), (1, 0, 100)] and found.spare == [50, 0]
}

test "at the same distance, the soil that takes fewer trucks is used" {
  expect moves(plan([source(1, clay, 9, x: 500), source(2, sand, 9, x: 500)], [need(3, 9)]))
    == [(1, 0, 9)]
}

test "sand passes a nearby fill to reach the one that can't take clay" {
  sources = [source(1, sand, 100, x: 0), source(2, clay, 100, x: 5000)]
  found = plan(sources, [need(3, 100, x: 10), need(4, 100, [:clay], x: 4990)])
  expect moves(found) == [(0, 1, 100), (1, 0, 100)]
}

test "a site can have too much and too little at once" {
  expect plan([source(1, clay, 100)], [need(2, 40, [:clay])])
    == Plan { hauls: [], spare: [100], lacking: [40] }
}

test "there may be no sources or no needs" {
  expect plan([], []) == Plan { hauls: [], spare: [], lacking: [] }
  expect plan([], [need(1, 5)]).lacking == [5] and plan([source(1, clay, 5)], []).spare == [5]
}

test "the largest amounts go the longest way" {
  far = Need { area: Area { ..fill(2), x: 10_000_000, y: 10_000_000 }, wanted: 100_000_000 }
  bulky = Source {
    area: Area { ..cut(1, clay), x: -10_000_000, y: -10_000_000 },
    factors: Factors { swell: 2, compaction: 0.6 },
    available: u32.max_value(),
  }

  expect moves(plan([bulky], [far])) == [(0, 0, 100_000_000)]
}

test "a full site's largest amounts go the longest way, though their hauling is more than an Int" {
  bulky = Factors { swell: 2, compaction: 0.6 }
  sources = List.filled_by(250, i => Source {
    area: Area { ..cut(i, clay), x: -10_000_000, y: -10_000_000 },
    factors: bulky,
    available: 100_000_000,
  })

  needs = List.filled_by(250, j => Need {
    area: Area { ..fill(250 + j), x: 10_000_000, y: 10_000_000 },
    wanted: 100_000_000,
  })

  expect plan(sources, needs).lacking.sum() == 0
}

test "the check refuses each kind of bad plan" {
  (sources, open, picky) = ([source(1, clay, 5)], [need(2, 5)], [need(2, 5, [:clay])])
  good = Plan { hauls: [Haul { source: 0, need: 0, amount: 5 }], spare: [0], lacking: [0] }
  expect is_sound(good, sources, open) and not is_sound(good, sources, picky)
  expect not is_sound(Plan { ..good, spare: [-1] }, sources, open)
  expect not is_sound(Plan { ..good, lacking: [-1] }, sources, open)
  expect not is_sound(Plan { hauls: [], spare: [5], lacking: [5] }, sources, open)
}

test "the check refuses each kind of bad order" {
  factors = estimates()[clay.material_id]
  pit = [Supplier { area: supplier(1, clay), factors, price: 1, available: 8 }]
  (open, picky) = ([need(2, 5), need(3, 5)], [need(2, 5), need(3, 5, [:clay])])
  expect has_sound_orders(ordering([5, 3]), pit, open)
  expect not has_sound_orders(ordering([5, 3]), pit, picky)
  expect not has_sound_orders(ordering([5, 3]), [], open)
  expect not has_sound_orders(ordering(each([5, 4], [6, 1], [5, 0])), pit, open)
}

// Two fills each lack 5, and order these amounts from the first supplier.
fn ordering(amounts: [u32; 2]) -> PricedPlan {
  PricedPlan {
    plan: Plan { hauls: [], spare: [], lacking: [5, 5] },
    orders: amounts.map(amount => [Order { supplier: 0, amount }].list()),
  }
}

// ## Against every possible plan
type Few = u32 where it <= 3
type Hundreds = Int where 0 <= it <= 9

// As a source it has clay or sand, and as a fill it forbids clay or nothing.
data Spot { amount: Few, at: Hundreds, is_clay: Bool }

// For one compacted cubic metre, in 1/90ths of a loose one times hundreds of metres.
fn effort(from: Spot, to: Spot) -> Int {
  (from.at - to.at).abs() * if from.is_clay { 130 } else { 108 }
}

// The most that can be placed, and the negated least effort for that, from this pair onward.
fn best(from: [Spot; 3], to: [Spot; 3], pair: Int) -> (Int, Int) {
  if pair == 9 { return (0, 0) }
  (i, j) = (pair / 3, pair % 3)
  most: u32 = if from[i].is_clay and to[j].is_clay { 0 } else { min(from[i].amount, to[j].amount) }
  var found = (0, 0)
  for amount in 0..=most {
    var sources = from, fills = to
    sources[i].amount -= amount
    fills[j].amount -= amount
    rest = best(sources, fills, pair + 1)
    found = max(found, (rest.0 + amount, rest.1 - amount * effort(from[i], to[j])))
  }

  found
}

test "no other plan places more, or as much with less hauling" (from: [Spot; 3], to: [Spot; 3]) {
  sources = List.filled_by(
    3,
    i => source(i, if from[i].is_clay { clay } else { sand }, from[i].amount, from[i].at * 100),
  )
  needs = List.filled_by(
    3,
    j => need(3 + j, to[j].amount, if to[j].is_clay { [:clay] } else { [] }, to[j].at * 100),
  )
  hauls = plan(sources, needs).hauls
  placed = hauls.sum(haul => Int(haul.amount))
  spent = hauls.sum(haul => haul.amount * effort(from[haul.source], to[haul.need]))
  expect (placed, -spent) == best(from, to, 0)
}

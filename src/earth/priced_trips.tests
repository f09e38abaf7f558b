import random
import ./layout { Coordinate, Soil }
import ./market { Supplier }
import ./samples { clay, estimates, need, sand, source, supplier, tip }
import ./soil { SoilType }
import ./hauls

fn seller(id: Int, soil: Soil, price: Price, available: Int?, x: Coordinate = 0) -> Supplier {
  Supplier {
    area: supplier(id, soil, x: x),
    factors: estimates()[soil.material_id],
    price,
    available,
  }
}

test "the site's own soil goes the longest way, though tipping and buying are free" {
  (near, far) = (-10_000_000, 10_000_000)
  market = Market {
    rate: 100,
    tips: [tip(3, fees: [(:clay, 0)], x: near)],
    suppliers: [seller(4, clay, 0, none, x: far)],
  }

  expect cheapest([source(1, clay, 9, x: near)], [need(2, 10, x: far)], market)
    == ([Haul { source: 0, need: 0, amount: 9 }], [[Order { supplier: 0, amount: 1 }]])
}

test "a metre's hauling at the lowest rate still counts beside the highest fee" {
  market = Market { rate: 0.01, tips: [tip(4, fees: [(:clay, 10_000)], x: 1000)], suppliers: [] }
  nearer = each(0, 1)
  needs = List.filled_by(2, j => need(2 + j, 100_000_000, x: if j == nearer { 500 } else { 501 }))
  expect cheapest([source(1, clay, 100_000_000)], needs, market).0
    == [Haul { source: 0, need: nearer, amount: 100_000_000 }]
}

test "a supplier with no limit, and a tip, can take more than fits in 32 bits" {
  market = Market {
    rate: 1,
    tips: [tip(0, fees: [(:clay, 1)])],
    suppliers: [seller(1, sand, 1, none)],
  }

  sources = List.filled_by(60, i => source(100 + i, clay, 100_000_000, x: 1 + i))
  needs =
    List.filled_by(60, j => need(200 + j, 100_000_000, if j == 0 { [] } else { [:clay] }, x: 60))
  (hauls, orders) = cheapest(sources, needs, market)
  expect hauls == [Haul { source: 59, need: 0, amount: 100_000_000 }]
  expect orders[1..].all(each_fill => each_fill == [Order { supplier: 0, amount: 100_000_000 }])
}

// ## Against every possible plan
type Few = u32 where it <= 3
type Digit = Int where 0 <= it <= 9

// `at` is in kilometres.
data Cut { amount: Few, at: Digit, is_clay: Bool }
data Pit { stock: Few?, at: Digit, is_clay: Bool, price: Digit }
data Bank { amount: Few, at: Digit, takes_clay: Bool, takes_sand: Bool }
data Dump { at: Digit, clay_fee: Digit?, sand_fee: Digit? }
data SmallSite { cuts: [Cut; 3], pits: [Pit; 2], banks: [Bank; 3], dumps: [Dump; 2] }

// For one compacted cubic metre at a rate of 0.5, in 1/180ths.
fn spent(is_clay: Bool, charge: Int, from: Int, to: Int) -> Int {
  (2 * charge + (from - to).abs()) * if is_clay { 130 } else { 108 }
}

// The three aims, each to be as low as it can: the negated volume of the site's own soil that's
// placed, the volume with no tip or no supplier, and the cost.
type Score = (Int, Int, Int)

// `amounts` has what each bank gets from each cut, and then from each pit. It's none if that can't
// be.
fn score(site: SmallSite, amounts: [Int]) -> Score? {
  var placed = 0, stranded = 0, cost = 0
  var lacking = site.banks.map(bank => Int(bank.amount))
  for i in 0..5 {
    (is_clay, at, charge, has) = if i < 3 {
      (site.cuts[i].is_clay, site.cuts[i].at, 0, Int(site.cuts[i].amount))
    } else {
      pit = site.pits[i - 3]
      (pit.is_clay, pit.at, pit.price, pit.stock.map(stock => Int(stock)) else 9)
    }

    var left = has
    for j, bank in site.banks {
      amount = amounts.get(3 * i + j) else 0
      if amount > 0 and not (if is_clay { bank.takes_clay } else { bank.takes_sand }) {
        return none
      }

      left -= amount
      lacking[j] -= amount
      cost += amount * spent(is_clay, charge, at, bank.at)
    }

    if left < 0 or lacking.any(amount => amount < 0) { return none }
    if i >= 3 { continue }
    placed += has - left
    tippings = site.dumps.filter_map(
      dump => spent(is_clay, try (if is_clay { dump.clay_fee } else { dump.sand_fee }), at, dump.at)
    )
    if tippings.min() is some(least) { cost += left * least } else { stranded += left }
  }

  (-placed, stranded + lacking.sum(), cost)
}

// The best score of the plans that begin with these amounts.
fn best(site: SmallSite, edit amounts: List<Int>) -> Score? {
  var found = try score(site, amounts)
  if amounts.size == 15 { return found }
  for amount in 0..=3 {
    amounts.push(amount)
    rest = best(site, edit amounts)
    _ = amounts.pop()
    found = min(found, rest else break)
  }

  found
}

fn soil_of(is_clay: Bool) -> Soil {
  if is_clay { clay } else { sand }
}

fn planned_amounts(site: SmallSite) -> List<Int> {
  sources = List.filled_by(
    3,
    i => source(i, soil_of(site.cuts[i].is_clay), site.cuts[i].amount, site.cuts[i].at * 1000),
  )
  needs = List.filled_by(3, j => {
    bank = site.banks[j]
    forbids = SoilType.all.filter(
      kind => not (if kind is :clay { bank.takes_clay } else { bank.takes_sand })
    )
    need(3 + j, bank.amount, forbids, bank.at * 1000)
  })

  suppliers = List.filled_by(2, k => {
    pit = site.pits[k]
    seller(
      6 + k,
      soil_of(pit.is_clay),
      Price(pit.price),
      pit.stock.map(stock => Int(stock)),
      pit.at * 1000,
    )
  })

  tips = List.filled_by(2, t => {
    dump = site.dumps[t]
    var fees = List<(SoilType, Price)>()
    if dump.clay_fee is some(fee) { fees.push((:clay, Price(fee))) }
    if dump.sand_fee is some(fee) { fees.push((:sand, Price(fee))) }
    tip(8 + t, [], fees, dump.at * 1000)
  })

  found = hauls.priced_plan(sources, needs, Market { rate: 0.5, tips, suppliers })
  var amounts = List.filled(15, 0)
  for haul in found.plan.hauls { amounts[3 * haul.source + haul.need] += haul.amount }
  for j, orders in found.orders {
    for order in orders { amounts[9 + 3 * order.supplier + j] += order.amount }
  }

  amounts
}

test "no other plan does better by the three aims" (site: SmallSite) {
  var none_yet = List<Int>()
  expect score(site, planned_amounts(site)) == best(site, edit none_yet)
}

fn coin(edit rng: random.Rng) -> Bool { rng.below(2) == 0 }
fn digit(edit rng: random.Rng) -> Digit { rng.below(10) }
fn few(edit rng: random.Rng) -> Few { u32(rng.below(4)) }

fn fee(edit rng: random.Rng) -> Digit? {
  if coin(edit rng) { digit(edit rng) } else { none }
}

fn any_cut(edit rng: random.Rng) -> Cut {
  Cut { amount: few(edit rng), at: digit(edit rng), is_clay: coin(edit rng) }
}

fn any_pit(edit rng: random.Rng) -> Pit {
  stock: Few? = if rng.below(4) == 0 { none } else { few(edit rng) }
  Pit { stock, at: digit(edit rng), is_clay: coin(edit rng), price: digit(edit rng) }
}

fn any_bank(edit rng: random.Rng) -> Bank {
  Bank {
    amount: few(edit rng),
    at: digit(edit rng),
    takes_clay: rng.below(4) > 0,
    takes_sand: rng.below(4) > 0,
  }
}

fn any_dump(edit rng: random.Rng) -> Dump {
  Dump { at: digit(edit rng), clay_fee: fee(edit rng), sand_fee: fee(edit rng) }
}

// Generated sites are mostly sparse, so their aims seldom pull against each other.
test "no other plan does better by the three aims, on sites whose every figure is drawn evenly" {
  set_time_limit(120s)
  var rng = random.new(1), none_yet = List<Int>()
  for _ in 0..1000 {
    site = SmallSite {
      cuts: [any_cut(edit rng), any_cut(edit rng), any_cut(edit rng)],
      pits: [any_pit(edit rng), any_pit(edit rng)],
      banks: [any_bank(edit rng), any_bank(edit rng), any_bank(edit rng)],
      dumps: [any_dump(edit rng), any_dump(edit rng)],
    }

    expect (site, score(site, planned_amounts(site))) == (site, best(site, edit none_yet))
  }
}

import random

fn is_near(found: [F64], wanted: [F64], within: F64) -> Bool {
  found.size == wanted.size and every i in 0..found.size { (found[i] - wanted[i]).abs() <= within }
}

fn mix(first: F64, second: F64, outcome: F64) -> Mixture {
  Mixture { parts: [(0, first), (1, second)], outcome }
}

test "with nothing measured, the estimates stand" {
  expect is_near(fit([], [0.9, 1.3], 0.6, 1.5), [0.9, 1.3], 1e-12)
  expect fit([], [], 0.6, 1.5).is_empty()
}

test "an unmixed material's factor is what came out over what went in" {
  mixtures = [
    Mixture { parts: [(0, 300)], outcome: 200 },
    Mixture { parts: [(0, 500)], outcome: 420 },
  ]
  expect is_near(fit(mixtures, [0.9], 0.6, 1.5), [(180.0 + 200 + 420) / (200 + 300 + 500)], 1e-12)
}

test "different mixtures tell two materials apart" {
  mixtures = [mix(80_000, 20_000, 88_000), mix(30_000, 70_000, 108_000)]
  expect is_near(fit(mixtures, [1, 1], 0.6, 1.5), [0.8, 1.2], 0.003)
}

test "materials that are always mixed alike keep their estimated difference" {
  mixtures = [mix(50_000, 50_000, 100_000), mix(10_000, 10_000, 20_000)]
  expect is_near(fit(mixtures, [0.9, 1.3], 0.6, 1.5), [0.8, 1.2], 0.001)
}

test "a factor stops at its limit, and the other makes up for it" {
  // Without a limit they'd be 0.7 and 1.7. With it, the first is (7000 + 9000 / 2 + 200) / 15200.
  mixtures = [Mixture { parts: [(0, 10_000)], outcome: 7000 }, mix(10_000, 10_000, 24_000)]
  expect is_near(fit(mixtures, [1, 1], 0.6, 1.5), [11_700.0 / 15_200, 1.5], 1e-12)
}

test "a factor that was only pushed to a limit by another doesn't stay there" {
  // Without limits the third is far below 0.6. But once the second is held, it belongs at 1.5.
  mixtures = [
    mix(40_000, 90_000, 78_000),
    mix(20_000, 10_000, 45_000),
    Mixture { parts: [(0, 30_000), (2, 10_000)], outcome: 56_000 },
  ]
  expect is_near(fit(mixtures, [1, 1, 1], 0.6, 1.5), [1.330849, 0.6, 1.5], 1e-6)
}

test "a full site's materials can all be exactly at a limit" {
  limit: F64 = each(0.6, 1.5)
  mixtures = List.filled_by(50, n => {
    parts = List.filled_by(50, i => (i, F64(1 + (n * i) % 7) * 100_000.01))
    Mixture { parts, outcome: limit * parts.sum(part => part.1) }
  })

  at_limit = List.filled(50, limit)
  expect is_near(fit(mixtures, at_limit, 0.6, 1.5), at_limit, 1e-6)
}

fn squared_error(mixtures: [Mixture], factors: [F64]) -> F64 {
  factors.sum(factor => 200 * (factor - 1).powi(2)) + mixtures.sum(mixture => {
    (mixture.parts.sum(part => part.1 * factors[part.0]) - mixture.outcome).powi(2) / mixture.size()
  })
}

// The error is convex, so where no nudge lowers it, no distant factors do either.
fn expect_least_error(mixtures: [Mixture], count: Size) {
  factors = fit(mixtures, List.filled(count, 1.0), 0.6, 1.5)
  for i, factor in factors {
    expect 0.6 <= factor <= 1.5
    for step in [-0.01, 0.01] {
      if (factor == 0.6 and step < 0) or (factor == 1.5 and step > 0) { continue }
      var nudged = copy factors
      nudged[i] += step
      expect squared_error(mixtures, factors) < squared_error(mixtures, nudged)
    }
  }
}

test "no nudge lowers the error, unless it's past a limit" (measured: List<([u16; 3], u16)>) {
  mixtures = measured.map(((amounts, outcome)) => {
    Mixture { parts: List.filled_by(3, i => (i, F64(amounts[i]) + 1)), outcome: F64(outcome) }
  })

  expect_least_error(mixtures, 3)
}

// Each mixture could be real, but they disagree, which drives many of the factors to a limit.
test "no nudge lowers the error when believable mixtures contradict each other" (seed: u64) {
  var rng = random.new(seed)
  count = [2, 3, 4, 6, 50][rng.below(5)]
  var mixtures = List<Mixture>()
  for _ in 0..=rng.below(2 * count) {
    var parts = List<(Int, F64)>()
    for i in 0..count {
      if rng.below(2) == 0 { parts.push((i, 1000.0 * F64(1 + rng.below(50)))) }
    }

    if parts.is_empty() { continue }
    ratio = [0.6, 1.5, 0.6 + 0.9 * rng.float()][rng.below(3)]
    mixtures.push(Mixture { parts, outcome: ratio * parts.sum(part => part.1) })
  }

  expect_least_error(mixtures, count)
}

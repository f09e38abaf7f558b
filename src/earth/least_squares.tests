fn is_near(found: [F64], wanted: [F64], within: F64) -> Bool {
  found.size == wanted.size and every i in 0..found.size { (found[i] - wanted[i]).abs() <= within }
}

fn mix(first: F64, second: F64, outcome: F64) -> Mixture {
  Mixture { parts: [(0, first), (1, second)], outcome }
}

test "with nothing measured, the estimates stand" {
  expect is_near(fit([], [0.9, 1.3], 0.6, 1.5), [0.9, 1.3], 1e-12)
  expect fit([], [], 0.6, 1.5).is_empty()
}

test "an unmixed material's factor is what came out over what went in" {
  mixtures = [
    Mixture { parts: [(0, 300)], outcome: 200 },
    Mixture { parts: [(0, 500)], outcome: 420 },
  ]
  expect is_near(fit(mixtures, [0.9], 0.6, 1.5), [(180.0 + 200 + 420) / (200 + 300 + 500)], 1e-12)
}

test "different mixtures tell two materials apart" {
  mixtures = [mix(80_000, 20_000, 88_000), mix(30_000, 70_000, 108_000)]
  expect is_near(fit(mixtures, [1, 1], 0.6, 1.5), [0.8, 1.2], 0.003)
}

test "materials that are always mixed alike keep their estimated difference" {
  mixtures = [mix(50_000, 50_000, 100_000), mix(10_000, 10_000, 20_000)]
  expect is_near(fit(mixtures, [0.9, 1.3], 0.6, 1.5), [0.8, 1.2], 0.001)
}

test "a factor stops at its limit, and the other makes up for it" {
  // Without a limit they'd be 0.7 and 1.7. With it, the first is (7000 + 9000 / 2 + 200) / 15200.
  mixtures = [Mixture { parts: [(0, 10_000)], outcome: 7000 }, mix(10_000, 10_000, 24_000)]
  expect is_near(fit(mixtures, [1, 1], 0.6, 1.5), [11_700.0 / 15_200, 1.5], 1e-12)
}

fn squared_error(mixtures: [Mixture], factors: [F64]) -> F64 {
  factors.sum(factor => 200 * (factor - 1).powi(2)) + mixtures.sum(mixture => {
    (mixture.parts.sum(part => part.1 * factors[part.0]) - mixture.outcome).powi(2) / mixture.size()
  })
}

test "no nudge to a free factor lowers the error" (measured: List<([u16; 3], u16)>) {
  mixtures = measured.map(((amounts, outcome)) => {
    Mixture { parts: List.filled_by(3, i => (i, F64(amounts[i]) + 1)), outcome: F64(outcome) }
  })

  factors = fit(mixtures, [1, 1, 1], 0.6, 1.5)
  for i, factor in factors {
    expect 0.6 <= factor <= 1.5
    if factor == 0.6 or factor == 1.5 { continue }
    for step in [-0.01, 0.01] {
      var nudged = copy factors
      nudged[i] += step
      expect squared_error(mixtures, factors) < squared_error(mixtures, nudged)
    }
  }
}

// Finds the factor by which each of several materials grows, from measurements of their mixtures.

// `parts` is how much of each material went in, by its index, and `outcome` is what that became.
pub data Mixture { parts: List<(Int, F64)>, outcome: F64 }

pub fn Mixture.size(self) -> F64 { @parts.sum(part => part.1) }

// Each estimate counts as a measurement of this much of its material alone. So a few loads barely
// move a factor and a few hundred decide it, and materials that are always mixed in the same
// proportion keep their estimated difference.
const weight_of_estimate: F64 = 200

// Returns the factors with the least squared error. A mixture's error is divided by its size, so an
// unmixed material's factor is simply all that came out over all that went in. A factor that would
// be outside low..=high is held at that limit, and the others are fitted again.
pub fn fit(mixtures: [Mixture], estimates: [F64], low: F64, high: F64) -> List<F64> {
  var equations = normal_equations(mixtures, estimates)
  loop {
    factors = solve(equations)
    worst = factors.find_max_by(factor => max(low - factor, factor - high)) else return factors
    if low <= factors[worst] <= high { return factors }

    // This equation now gives exactly the limit, so no factor is held twice.
    var held = List.filled(factors.size, 0.0)
    held[worst] = 1
    equations[worst] = Equation { weights: held, total: factors[worst].clamp(low, high) }
  }
}

// Says that the factors, each times its weight, add up to the total.
data Equation { weights: List<F64>, total: F64 }

fn normal_equations(mixtures: [Mixture], estimates: [F64]) -> List<Equation> {
  var equations = List.filled_by(estimates.size, i => Equation {
    weights: List.filled_by(estimates.size, j => if i == j { weight_of_estimate } else { 0.0 }),
    total: weight_of_estimate * estimates[i],
  })

  for mixture in mixtures {
    size = mixture.size()
    for (i, amount) in mixture.parts {
      share = amount / size
      equations[i].total += share * mixture.outcome
      for (j, other) in mixture.parts { equations[i].weights[j] += share * other }
    }
  }

  equations
}

// Gauss-Jordan elimination. The estimates make the system positive definite, so it needs no
// pivoting.
fn solve(take equations: List<Equation>) -> List<F64> {
  for i in 0..equations.size {
    pivot = copy equations[i]
    for j, edit equation in equations {
      if j == i { continue }
      ratio = equation.weights[i] / pivot.weights[i]
      for k in i..pivot.weights.size { equation.weights[k] -= ratio * pivot.weights[k] }
      equation.total -= ratio * pivot.total
    }
  }

  List.filled_by(equations.size, i => equations[i].total / equations[i].weights[i])
}

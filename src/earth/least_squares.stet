// Finds the factor by which each of several materials grows, from measurements of their mixtures.

// `parts` is how much of each material went in, by its index, and `outcome` is what that became.
pub data Mixture { parts: List<(Int, F64)>, outcome: F64 }

pub fn Mixture.size(self) -> F64 { @parts.sum(part => part.1) }

// Each estimate counts as a measurement of this much of its material alone. So a few loads barely
// move a factor and a few hundred decide it, and materials that are always mixed in the same
// proportion keep their estimated difference.
pub const weight_of_estimate: F64 = 200

// Returns the factors in low..=high that have the least squared error. A mixture's error is divided
// by its size, so an unmixed material's factor is simply all that came out over all that went in.
// The estimates have to be within the limits.
//
// A factor that reaches a limit is held there while the others are fitted. It may only have been
// pushed there by one that has since stopped, so it's let go if the measurements then pull it back.
pub fn fit(mixtures: [Mixture], estimates: [F64], low: F64, high: F64) -> List<F64> {
  equations = normal_equations(mixtures, estimates)
  var factors = copy estimates, holds = List.filled(estimates.size, Hold.free)
  var tried = Set<List<Hold>>()
  loop {
    settle(equations, edit factors, edit holds, low, high)

    // Each round lowers the error, so the same holds only come up again through rounding.
    if not tried.add(holds) { return factors }

    pulls = List.filled_by(factors.size, i => match holds[i] {
      :free => 0.0
      :at_low => equations[i].shortfall(factors)
      :at_high => -equations[i].shortfall(factors)
    })

    strongest = pulls.find_max_by(pull => pull) else return factors
    if pulls[strongest] <= 0 { return factors }
    holds[strongest] = :free
  }
}

type Hold = free | at_low | at_high

// Moves the free factors in a straight line toward their best values. Each time that one meets a
// limit, it's held, and the rest set off again.
fn settle(
  equations: [Equation],
  edit factors: List<F64>,
  edit holds: List<Hold>,
  low: F64,
  high: F64,
) {
  count = factors.size
  loop {
    best = solve(List.filled_by(count, i => {
      if holds[i] is :free { equations[i] } else { exactly(i, count, factors[i]) }
    }))

    // Each factor that would pass a limit, with the part of the way that it can go.
    stops = List
      .filled_by(count, i => i)
      .filter(i => not (low <= best[i] <= high))
      .map(i => (i, (best[i].clamp(low, high) - factors[i]) / (best[i] - factors[i])))
    (first, part) = stops.min_by(stop => stop.1) else {
      factors = best
      return
    }

    for i in 0..count {
      factors[i] = (factors[i] + part * (best[i] - factors[i])).clamp(low, high)
    }

    factors[first] = best[first].clamp(low, high)
    holds[first] = if best[first] < low { :at_low } else { :at_high }
  }
}

// Says that the factors, each times its weight, add up to the total.
data Equation { weights: List<F64>, total: F64 }

// Says that one of `count` factors has this value.
fn exactly(index: Int, count: Size, value: F64) -> Equation {
  Equation { weights: List.filled_by(count, i => if i == index { 1.0 } else { 0.0 }), total: value }
}

// For a factor's normal equation, this is positive if raising that factor would lower the error.
fn Equation.shortfall(self, factors: [F64]) -> F64 {
  var rest = @total
  for i, weight in @weights { rest -= weight * factors[i] }
  rest
}

fn normal_equations(mixtures: [Mixture], estimates: [F64]) -> List<Equation> {
  var equations = List.filled_by(estimates.size, i => Equation {
    weights: List.filled_by(estimates.size, j => if i == j { weight_of_estimate } else { 0.0 }),
    total: weight_of_estimate * estimates[i],
  })

  for mixture in mixtures {
    size = mixture.size()
    for (i, amount) in mixture.parts {
      share = amount / size
      equations[i].total += share * mixture.outcome
      for (j, other) in mixture.parts { equations[i].weights[j] += share * other }
    }
  }

  equations
}

// Gauss-Jordan elimination. The estimates make the system positive definite, so it needs no
// pivoting.
fn solve(take equations: List<Equation>) -> List<F64> {
  for i in 0..equations.size {
    pivot = copy equations[i]
    for j, edit equation in equations {
      if j == i { continue }
      ratio = equation.weights[i] / pivot.weights[i]
      for k in i..pivot.weights.size { equation.weights[k] -= ratio * pivot.weights[k] }
      equation.total -= ratio * pivot.total
    }
  }

  List.filled_by(equations.size, i => equations[i].total / equations[i].weights[i])
}

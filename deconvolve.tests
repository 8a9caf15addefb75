import random

// A curve of 40 points that's zero apart from the ones given.
fn spikes(points: [(Size, F64)]) -> List<F64> {
  var curve = List.filled(40, 0.0)
  for (at, value) in points { curve[at] = value }
  curve
}

test "two paths are told apart, even when their curves overlap" {
  inlet = spikes([(1, 1.0), (2, 0.5), (6, 1.0)])
  outlet = spikes([(4, 0.25), (5, 0.125), (9, 1.0), (10, 0.375), (14, 0.75)])
  fit = Fit.of(Curves { inlet, outlet })

  // Smoothing moves a little of each peak to its neighbors.
  weights = fit.weights.map(weight => F64(weight))
  expect (math.sum(weights[2..5]) - 0.25).abs() < 0.02 and weights[3] > 0.22
  expect (math.sum(weights[7..10]) - 0.75).abs() < 0.02 and weights[8] > 0.68
  expect fit.misfit < 0.05
}

test "salt that leaves before any has entered is left unexplained" {
  fit = Fit.of(Curves { inlet: spikes([(20, 1.0)]), outlet: spikes([(each(0..20), 1.0)]) })
  expect fit.weights.all(weight => weight == 0.0) and fit.misfit == 1.0
}

test "what leaves before any salt has entered changes no weight" (seed: u32) {
  var rng = random.new(seed)
  pour = rng.between(1, 30)
  inlet = List.filled_by(70, i => if i < pour { 0.0 } else { rng.float() })
  outlet = List.filled_by(70, _ => rng.float() - 0.2)
  other = List.filled_by(70, i => if i < pour { rng.normal() } else { outlet[i] })
  expect Fit.of(Curves { inlet, outlet }).weights == Fit.of(Curves { inlet, outlet: other }).weights
}

test "a faint outlet has the same misfit as a strong one" {
  inlet = spikes([(10, 1.0)])
  faint = each(1e-161, 1e-200)
  fit = Fit.of(Curves { inlet, outlet: spikes([(5, faint), (20, faint)]) })
  usual = Fit.of(Curves { inlet, outlet: spikes([(5, 1.0), (20, 1.0)]) })
  expect (fit.misfit - usual.misfit).abs() < 1e-9
}

test "a dip at the outlet gets no weight" {
  fit = Fit.of(Curves { inlet: spikes([(0, 1.0)]), outlet: spikes([(5, 1.0), (9, -1.0)]) })
  expect fit.weights[5] > 0.9 and fit.weights[9] == 0.0
}

test "a trace of salt at the inlet isn't blown up to explain noise at the log's end" {
  inlet = spikes([(0, 0.001), (5, 1.0)])
  fit = Fit.of(Curves { inlet, outlet: spikes([(10, 1.0), (39, 0.01)]) })
  expect fit.runs.size == 35
}

test "delays are fitted up to the longest at which half of the salt would be out" {
  expect observed_lags(spikes([(2, 0.49), (10, 0.02), (30, 0.49)])) == 30
}

test "an outlet with no salt leaves nothing unexplained" {
  expect Fit.of(Curves { inlet: spikes([(2, 1.0)]), outlet: spikes([]) }).misfit == 0.0
}

test "the runs cover each lag once, and stay few" {
  end = each(0, 1, 50, 51, 777, 50_002)
  var next = 0
  for lags in runs_before(end) {
    expect lags.first == next and lags.end - lags.first <= max(1, lags.first / 25)
    next = lags.end
  }

  expect next == end and runs_before(end).size <= 250
}

// What the fit is meant to make least, worked out one lag at a time.
fn plain_cost(curves: Curves, runs: [Lags], weights: [F64]) -> F64 {
  var cost = 0.0
  for i, seen in curves.outlet {
    var expected = 0.0
    for k, lags in runs {
      for lag in lags.first..min(lags.end, i + 1) { expected += weights[k] * curves.inlet[i - lag] }
    }

    cost += (seen - expected).powi(2)
  }

  var energy = 0.0
  for salt in curves.inlet { energy += salt * salt }
  for k in 1..weights.size {
    cost += 0.02 * energy * (weights[k] - weights[k - 1]).powi(2)
  }

  cost
}

// The cost is convex, so weights that no single nudge improves are the best of all.
test "no nudge to a weight improves the fit" (seed: u32) {
  var rng = random.new(seed)
  pour = rng.between(1, 30)
  inlet = List.filled_by(70, i => if i < pour { rng.float() } else { 0.02 * rng.normal() })
  curves = Curves { inlet, outlet: List.filled_by(70, _ => rng.float() - 0.2) }

  fit = Fit.of(curves)
  best = fit.weights.map(weight => F64(weight))
  least = plain_cost(curves, fit.runs, best)
  for k in 0..best.size {
    for nudge in [-1e-5, 1e-5] {
      var other = copy best
      other[k] = max(other[k] + nudge, 0.0)

      // A nudge that zero cuts short can change the cost by less than plain_cost's own rounding.
      rounding = if 0.0 < best[k] < -nudge { 1e-13 } else { 0.0 }
      expect plain_cost(curves, fit.runs, other) >= least - rounding
    }
  }
}

// Finds the mix of delays that best turns the inlet curve into the outlet curve.

import math
import ./curves { Curves, steps_per_bed }
import ./fit/nnls { Equations, Weight }
import ./problem { Problem }

// A run of delays that share one weight, in whole steps. It includes `first` and not `end`.
pub data Lags { first: Size, end: Size } where first < end

// Says whether the runs start at a lag of zero, and each begins where the last one ended.
pub spec fn are_gapless(runs: [Lags]) -> Bool {
  every k in 0..runs.size {
    runs[k].first == if k == 0 { 0 } else { runs[k - 1].end }
  }
}

// The outlet is fitted by the inlet delayed by each lag, times the weight of that lag's run.
// `misfit` is the length of what that leaves unexplained, as a part of the outlet curve's length.
pub data Fit { runs: List<Lags>, weights: List<Weight>, misfit: F64 }
  where weights.size == runs.size

pub fn Fit.of(curves: Curves) -> Fit fails Problem {
  claim succeeds or fails :unsettled
  claim if succeeds { are_gapless(result.runs) }
  claim if succeeds and curves.inlet.size > 0 { result.runs.size > 0 }
  claim if succeeds {
    every lags in result.runs { lags.end <= curves.inlet.size }
  }

  // No delay can explain salt that left before any had entered.
  claim every point: Int {
    if curves.leave_before_entering(point) {
      succeeds and every weight in result.weights { weight == 0.0 }
    }
  }

  runs = runs_before(observed_lags(curves.inlet))
  columns = runs.map(lags => delayed(curves.inlet, lags))

  var equations = Equations.of(columns, curves.outlet)
  penalize_jumps(edit equations, smoothing * math.dot(curves.inlet, curves.inlet))
  weights = nnls.solve(equations) else fail :unsettled
  Fit { runs, weights, misfit: misfit(columns, weights, curves.outlet) }
}

// Returns the part of the inlet's salt that the fit sends through one run of lags.
pub fn Fit.amount(self, run: Int) -> F64 {
  require 0 <= run < @runs.size

  claim result >= 0.0

  @weights[run] * F64(@runs[run].end - @runs[run].first)
}

// Returns the part that it sends through them all.
pub fn Fit.recovery(self) -> F64 {
  claim every run in 0..@runs.size { @amount(run) <= result }
  claim if every weight in @weights { weight == 0.0 } { result == 0.0 }

  var total = 0.0
  for run in 0..@runs.size {
    invariant total >= 0.0 and every earlier in 0..run { @amount(earlier) <= total }
    invariant if every weight in @weights { weight == 0.0 } { total == 0.0 }

    total += @amount(run)
  }

  total
}

// Returns how many lags the log can measure, which is those at which at least half of the salt
// would be out before it ends. Longer ones would turn a little noise into a huge share.
fn observed_lags(inlet: [F64]) -> Size {
  half = math.sum(inlet) / 2.0
  var entered = 0.0
  for i, salt in inlet {
    entered += salt
    if entered >= half { return inlet.size - i }
  }

  inlet.size
}

// A run is a single step for delays of up to a bed volume, and then at most 4% of its delay. Wide
// runs keep a long log quick to fit, and average out the noise in its tail.
fn runs_before(end: Size) -> List<Lags> {
  claim are_gapless(result) and (result.size > 0) == (end > 0)
  claim every lags in result { lags.end <= end }

  var runs = List<Lags>(), first: Size = 0
  while first < end {
    next = min(first + max(1, first / (steps_per_bed / 2)), end)
    runs.push(Lags { first, end: next })
    first = next
  }

  runs
}

// Returns the sum of the inlet curve delayed by each of the lags.
fn delayed(inlet: [F64], lags: Lags) -> List<F64> {
  claim result.size == inlet.size

  // No salt leaves until some has entered.
  claim every i in 0..inlet.size {
    if every j in 0..=i { inlet[j] == 0.0 } { result[i] == 0.0 }
  }

  var outlet = List.filled(inlet.size, 0.0)
  for lag in lags.first..lags.end {
    for i in lag..inlet.size { outlet[i] += inlet[i - lag] }
  }

  outlet
}

// When the pour is slow, many jagged mixes fit about equally well, and noise would choose among
// them. A small cost on each jump between neighboring weights chooses the smooth one.
const smoothing = 0.02

fn penalize_jumps(edit equations: Equations, cost: F64) {
  claim identical(equations.right, old equations.right)

  for i in 1..equations.right.size {
    equations.gram[i - 1][i - 1] += cost
    equations.gram[i][i] += cost
    equations.gram[i - 1][i] -= cost
    equations.gram[i][i - 1] -= cost
  }
}

fn misfit(columns: [List<F64>], weights: [Weight], outlet: [F64]) -> F64 {
  require weights.size == columns.size, every column in columns { column.size == outlet.size }

  var left = copy outlet
  for k, column in columns {
    for i, value in column { left[i] -= weights[k] * value }
  }

  whole = length(outlet)
  if whole == 0.0 { return 0.0 }

  // The best fit is no worse than none, but so faint an outlet has too few digits to show that.
  part = length(left) / whole
  if whole < 1e-300 { min(part, 1.0) } else { part }
}

// A plain sum of squares would underflow on a faint outlet.
fn length(curve: [F64]) -> F64 {
  var total = 0.0
  for value in curve { total = total.hypot(value) }
  total
}

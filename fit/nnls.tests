import random

fn solved(columns: [List<F64>], wanted: [F64]) -> List<F64> {
  x = solve(Equations.of(columns, wanted)) else panic("the search didn't settle")
  x.map(weight => F64(weight))
}

test "an unknown that would be negative is held at zero, and the others make up for it" {
  expect solved([[1.0, 0.0], [1.0, 1.0]], [3.0, 1.0]).map(x => x.round_to(9)) == [2.0, 1.0]
  expect solved([[1.0, 0.0], [1.0, 1.0]], [1.0, 3.0]).map(x => x.round_to(9)) == [0.0, 2.0]
  expect solved([[1.0, 0.0], [1.0, 1.0]], [-1.0, -3.0]) == [0.0, 0.0]
}

test "empty, zero and repeated columns are harmless" {
  expect solved([], [1.0]).is_empty()
  expect solved([[0.0], [2.0], [2.0]], [4.0]) == [0.0, 2.0, 0.0]
}

test "a column that nearly repeats another doesn't stop the search" {
  // Once the first is free, the second is the steepest, but it's lost in rounding.
  x = solved([[2.0, 0.0, 0.0], [1.0, 1e-7, 0.0], [0.0, 0.0, 1e-8]], [1.0, 1.0, 1.0])
  expect (x[2] * 1e-8 - 1.0).abs() < 1e-9
}

fn residual(columns: [List<F64>], wanted: [F64], x: [F64]) -> List<F64> {
  var left = copy wanted
  for k, column in columns {
    for i, value in column { left[i] -= x[k] * value }
  }

  left
}

// The problem is convex, so these conditions (Karush, Kuhn and Tucker's) hold only at a best fit.
fn is_best(columns: [List<F64>], wanted: [F64], x: [F64]) -> Bool {
  left = residual(columns, wanted, x)
  for k, column in columns {
    var slope = 0.0
    for i, value in column { slope += value * left[i] }
    if not (x[k] >= 0.0 and slope < 1e-7 and (x[k] == 0.0 or slope > -1e-7)) { return false }
  }

  true
}

test "the check for a best fit refuses worse ones" {
  columns: List<List<F64>> = [[1.0, 0.0], [1.0, 1.0]]
  expect is_best(columns, [1.0, 3.0], [0.0, 2.0])
  for x in [[0.0, 1.9], [0.0, 2.1], [1.0, 0.0], [-2.0, 3.0]] {
    expect not is_best(columns, [1.0, 3.0], x)
  }
}

type Count = Int where 1 <= it <= 14

test "finds the best fit of any shape of problem" (seed: u32, rows: Count, unknowns: Count) {
  var rng = random.new(seed)
  for round in 0..30 {
    // Small whole numbers make ties, and columns that depend on each other.
    columns = List.filled_by(unknowns, _ => List.filled_by(rows, _ => {
      if round % 2 == 0 { rng.normal() + 1.0 } else { F64(rng.between(-1, 2)) }
    }))

    wanted = List.filled_by(rows, _ => F64(rng.between(-2, 5)))
    expect is_best(columns, wanted, solved(columns, wanted))
  }
}

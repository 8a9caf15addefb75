// Solves a symmetric, positive definite system whose unknowns are added one at a time.

import math

// The lower triangle L of a matrix's factoring as L times its transpose.
pub type Factor { pub readonly rows: List<List<F64>> = [] }
  where every i in 0..rows.size { rows[i].size == i + 1 }

pub fn Factor.new() -> Factor { Factor {} }

// An unknown that adds less than this part of its diagonal entry is lost in rounding.
const min_pivot = 1e-13

// Adds an unknown, given its matrix entries with the earlier ones and with itself. Returns false,
// and adds nothing, if it depends on the earlier ones.
pub fn Factor.push(edit self, entries: [F64], diagonal: F64) -> Bool {
  require entries.size == @rows.size

  claim @rows.size == old @rows.size + if result { 1 } else { 0 }

  var row = @solve_lower(entries)
  pivot = diagonal - math.dot(row, row)
  if not (pivot > min_pivot * diagonal) { return false }
  row.push(pivot.sqrt())
  @rows.push(row)
  true
}

// Forgets all but the first `count` unknowns.
pub fn Factor.truncate(edit self, count: Size) { @rows.truncate(count) }

// Returns the x that the matrix turns into `right`.
pub fn Factor.solve(self, right: [F64]) -> List<F64> {
  require right.size == @rows.size

  claim result.size == right.size

  var x = @solve_lower(right)
  for i, row in reverse @rows {
    x[i] /= row[i]
    for j in 0..i { x[j] -= row[j] * x[i] }
  }

  x
}

fn Factor.solve_lower(self, right: [F64]) -> List<F64> {
  require right.size == @rows.size

  claim result.size == right.size

  var x = copy right
  for i, row in @rows { x[i] = (x[i] - math.dot(row[..i], x[..i])) / row[i] }
  x
}

// Nonnegative least squares, by Lawson and Hanson's active set method on the normal equations.

import math
import ./cholesky { Factor }

// The problem of bringing A x close to b. `gram` has the dot product of each pair of A's columns,
// and `right` has that of each column with b.
pub data Equations { gram: List<List<F64>>, right: List<F64> }
  where gram.size == right.size and every row in gram { row.size == right.size }

pub fn Equations.of(columns: [List<F64>], wanted: [F64]) -> Equations {
  require every column in columns { column.size == wanted.size }

  claim result.right.size == columns.size
  claim every k, column in columns {
    if are_apart(column, wanted) { not (result.right[k] > 0.0) }
  }

  gram = columns.map(a => columns.map(b => math.dot(a, b)))
  Equations { gram, right: columns.map(column => overlap(column, wanted)) }
}

// Says whether one of two curves is zero at every point.
pub spec fn are_apart(a: [F64], b: [F64]) -> Bool {
  a.size == b.size and every i in 0..a.size { a[i] == 0.0 or b[i] == 0.0 }
}

// A dot product that the prover can follow, as it can't math.dot. It's slower, so the many products
// in `gram` don't use it.
fn overlap(a: [F64], b: [F64]) -> F64 {
  require a.size == b.size

  claim if are_apart(a, b) { not (result > 0.0) }

  var total = 0.0
  for i, value in a {
    invariant if are_apart(a, b) { not (total > 0.0) }

    total += value * b[i]
  }

  total
}

// An unknown's value, which can't be negative or NaN.
pub type Weight = F64 where it >= 0.0

// A slope below this part of the steepest one at the start is rounding error.
const slope_tolerance = 1e-11

// In exact arithmetic the method always ends, and usually after about one round for each unknown.
// This only stops rounding from making it go in circles.
const max_rounds_per_unknown = 30

// Returns the best x that has no negative entry, or none if the search doesn't settle.
pub fn solve(take equations: Equations) -> List<Weight>? {
  claim if result is some(x) { x.size == old equations.right.size }
  claim if every slope in old equations.right { not (slope > 0.0) } {
    result is some(x) and every weight in x { weight == 0.0 }
  }

  size = equations.right.size
  if not equations.right.any(slope => slope > 0.0) { return List.filled(size, 0.0) }

  var steepest = 0.0
  for slope in equations.right { steepest = max(steepest, slope.abs()) }

  var search = Search { equations, x: List.filled(size, 0.0), free: [], factor: Factor.new() }
  for _ in 0..=size * max_rounds_per_unknown {
    if not search.free_steepest(slope_tolerance * steepest) { return search.x }
    search.descend()
  }

  none
}

// The unknowns in `free` may move, and the rest are held at zero. `factor` is of the free ones'
// equations, in that order.
type Search { equations: Equations, x: List<Weight>, free: List<Size>, factor: Factor }
  claim @x.size == @equations.right.size and @factor.rows.size == @free.size
  claim every i in @free { i < @x.size }

// Frees the held unknown that would improve the fit fastest. Returns false if none would.
fn Search.free_steepest(edit self, tolerance: F64) -> Bool {
  var slopes = List.filled_by(@x.size, i => @equations.right[i] - math.dot(@equations.gram[i], @x))
  for i in @free { slopes[i] = 0.0 }

  for i in List.filled_by(slopes.size, i => i).sorted_by(i => -slopes[i]) {
    if not (slopes[i] > tolerance) { break }
    if not @try_free(i) { continue }

    // Rounding can make an unknown look useful that would at once be held again, forever.
    if @target().last() is some(value) and value > 0.0 { return true }
    _ = @hold_from(@free.size - 1)
  }

  false
}

// Moves to the best fit of the free unknowns, and holds each that reaches zero on the way.
fn Search.descend(edit self) {
  loop {
    decreases @free.size

    target = @target()
    blocker = @first_to_reach_zero(target)
    for at, i in @free {
      moved = if blocker is some((_, part)) {
        @x[i] + part * (target[at] - @x[i])
      } else {
        target[at]
      }

      @x[i] = if moved > 0.0 { moved } else { 0.0 }  // Rounding can overshoot in a tie.
    }

    (position, _) = blocker else return
    @x[@free[position]] = 0.0
    for i in @hold_from(position)[1..] {
      if not (@x[i] > 0.0 and @try_free(i)) { @x[i] = 0.0 }
    }
  }
}

// Returns the free unknowns' best values, were they allowed to be negative.
fn Search.target(self) -> List<F64> { @factor.solve(@free.map(i => @equations.right[i])) }

// Returns the position in `free` of the first unknown to reach zero on the way to `target`, and
// the part of the way at which it does.
fn Search.first_to_reach_zero(self, target: [F64]) -> (Size, F64)? {
  require target.size == @free.size

  claim if result is some((position, _)) { position < @free.size }

  var first: (Size, F64)? = none
  for at, i in @free {
    if target[at] >= 0.0 { continue }
    part = @x[i] / (@x[i] - target[at])
    if first is some((_, least)) and least <= part { continue }
    first = (at, part)
  }

  first
}

// Returns false if the unknown adds nothing to those that are already free.
fn Search.try_free(edit self, unknown: Size) -> Bool {
  require unknown < @x.size

  row = @equations.gram[unknown]
  if not @factor.push(@free.map(i => row[i]), row[unknown]) { return false }
  @free.push(unknown)
  true
}

// Takes the unknowns from a position on out of `free`, and returns them.
fn Search.hold_from(edit self, position: Size) -> List<Size> {
  require position <= @free.size

  @factor.truncate(position)
  @free.split_off(position)
}

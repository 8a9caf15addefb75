// A row of sums, in which adding to a long run of them is quick.
//
// A running total would be simpler. But taking a huge number off it again leaves rounding behind,
// which can swamp the small ones. This only ever adds.

// A binary tree, whose leaves are the second half of `nodes`. Node k's parent is k / 2, and what's
// added to a node counts for each leaf under it.
pub type Sums { pub readonly size: Size, nodes: List<F64> } where nodes.size == 2 * size

pub fn Sums.of_size(size: Size) -> Sums { Sums { size, nodes: List.filled(2 * size, 0.0) } }

// Adds a number to each of the sums in `first..end`.
pub fn Sums.add(edit self, first: Size, end: Size, number: F64) {
  require end <= @size

  var low: Int = @size + first, high: Int = @size + end
  while low < high {
    if low % 2 == 1 { @nodes[low] += number }
    if high % 2 == 1 { @nodes[high - 1] += number }
    low = (low + 1) / 2
    high /= 2
  }
}

pub fn Sums.at(self, index: Size) -> F64 {
  require index < @size

  var sum = 0.0, node: Int = @size + index
  while node > 0 {
    sum += @nodes[node]
    node /= 2
  }

  sum
}

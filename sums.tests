test "each sum has just the numbers whose runs it's in" (size: u8, runs: List<(u8, u8, u8)>) {
  var sums = Sums.of_size(size), plain = List.filled(size, 0.0)
  for (a, b, number) in runs {
    first = Int(a) % (Int(size) + 1)
    end = Int(b) % (Int(size) + 1)
    sums.add(first, end, F64(number))
    for i in first..end { plain[i] += F64(number) }
  }

  expect List.filled_by(size, i => sums.at(i)) == plain
}

test "a huge number leaves nothing behind in the sums beside it" {
  var sums = Sums.of_size(3)
  sums.add(0, 3, 1.0)
  sums.add(1, 2, 1e300)
  expect sums.at(0) == 1.0 and sums.at(1) == 1e300 and sums.at(2) == 1.0
}

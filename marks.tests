const time = [0.0, 1.0, 2.0, 3.0, 4.0]
const ones = [1.0; 5]

fn times_kept(outlet: [F64], mark: F64?) -> List<F64> {
  unmarked = Unmarked.of(Readings { time, inlet: ones, outlet, flow: ones }, mark)
  copy unmarked.readings().time
}

test "a mark in any column takes its whole line out, and the rest know where they were" {
  mark = each(9999.0, -9999.0, F64.nan(), F64.infinity())
  log = Readings {
    time,
    inlet: [mark, 11.0, 12.0, 13.0, 14.0],
    outlet: [20.0, 21.0, mark, 23.0, 24.0],
    flow: [30.0, 31.0, 32.0, mark, 34.0],
  }

  unmarked = Unmarked.of(log, mark)
  kept = unmarked.readings()
  expect kept.time == [1.0, 4.0] and kept.inlet == [11.0, 14.0]
  expect kept.outlet == [21.0, 24.0] and kept.flow == [31.0, 34.0]
  expect unmarked.index_in_log(0) == 1 and unmarked.index_in_log(1) == 4
}

test "only a reading that's exactly the mark is one" {
  outlet = [9999.0, 9999.000000000002, -9999.0, F64.nan(), F64.infinity()]
  expect times_kept(outlet, 9999.0) == [1.0, 2.0, 3.0, 4.0]
  expect times_kept(outlet, -F64.infinity()) == time
  expect times_kept(outlet, none) == time
}

test "a mark of NaN matches any NaN, and nothing else" {
  outlet = [F64.nan(), F64.from_bits(0xFFF8_0000_0000_0007), F64.infinity(), 0.0, 9999.0]
  expect times_kept(outlet, F64.nan()) == [2.0, 3.0, 4.0]
}

test "a timestamp is never the mark" { expect times_kept(ones, 3.0) == time }

test "an inlet with no readings stays empty" {
  log = Readings { time, inlet: [], outlet: [1.0, 9.0, 1.0, 1.0, 1.0], flow: ones }
  unmarked = Unmarked.of(log, 9.0)
  expect unmarked.readings().inlet.is_empty() and unmarked.readings().time.size == 4
}

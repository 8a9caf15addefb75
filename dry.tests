const time = [-1.0, 0.0, 1.0, 2.0, 3.0, 4.0]

fn flows_after_drying(outlet: [F64], flow: [F64], mark: F64 = 9999.0) -> List<F64> {
  dried = Dried.of(Readings { time, inlet: [], outlet, flow }, mark, 0.0)
  copy dried.readings().flow
}

test "a dry line loses its marks and its flow, and keeps its other reading" {
  mark = each(9999.0, F64.nan())
  log = Readings {
    time,
    inlet: [mark, 11.0, 12.0, mark, 14.0, 15.0],
    outlet: [20.0, 21.0, mark, mark, 24.0, 25.0],
    flow: [0.0, 4.0, 0.04, 0.01, 0.04, 4.0],
  }

  dried = Dried.of(log, mark, 0.0)
  expect dried.readings().inlet == [0.0, 11.0, 12.0, 0.0, 14.0, 15.0]
  expect dried.readings().outlet == [20.0, 21.0, 0.0, 0.0, 24.0, 25.0]
  expect dried.readings().flow == [0.0, 4.0, 0.0, 0.0, 0.04, 4.0]
}

test "a twentieth of the mean is no trickle, and lines with a marked probe count toward that mean" {
  // The mean from the pour onward is 20, though the lines with no mark have no flow.
  outlet = [9999.0, 1.0, 9999.0, 9999.0, 1.0, 1.0]
  (before, wanted) = each((1.0, 1.0), (0.999, 0.0))
  expect flows_after_drying(outlet, [before, 0.0, 45.0, 45.0, 0.0, 0.0])[0] == wanted
}

test "a flow that's marked or impossible is no part of the mean, and its line isn't dry" {
  outlet = [9999.0, 1.0, 1.0, 9999.0, 1.0, 1.0]
  (odd, mark) = each((9999.0, 9999.0), (-500.0, 9999.0), (F64.infinity(), 9999.0))
  (before, wanted) = each((1.0, 1.0), (0.999, 0.0))
  expect flows_after_drying(outlet, [before, 20.0, 20.0, odd, 20.0, 20.0], mark)
    == [wanted, 20.0, 20.0, odd, 20.0, 20.0]
}

test "a line isn't dry just because its flow's mark is as small as a trickle" {
  flow = [1.0, 1.0, 0.01, 1.0, 1.0, 1.0]
  expect flows_after_drying(flow, flow, 0.01) == flow
}

test "with no mean flow, only a flow of 0 is dry" {
  log = Readings { time, inlet: [], outlet: [9999.0; 6], flow: [1e-9, 0.0, 1.0, 1.0, 1.0, 1.0] }
  dried = Dried.of(log, 9999.0, each(-5.0, 4.0, 9.0, F64.nan()))
  expect dried.readings().outlet[..2] == [9999.0, 0.0]
}

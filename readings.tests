const ones = [1.0, 1.0, 1.0, 1.0]
const good = Readings { time: [-5.0, 0.0, 0.5, 9.0], inlet: ones, outlet: ones, flow: ones }

test "uneven times, a stopped flow and a negative concentration are accepted" {
  expect good.check() succeeds
  expect Readings { ..good, flow: [0.0, 1.0, 0.0, 1.0] }.check() succeeds
  expect Readings { ..good, outlet: [-0.1, 1.0, 0.0, 1.0] }.check() succeeds
}

test "the first timestamp that repeats or goes back is named" {
  expect Readings { ..good, time: [0.0, 0.0, 1.0, 1.0] }.check() fails :time_not_increasing(1)
  expect Readings { ..good, time: [0.0, 2.0, 1.0, 0.5] }.check() fails :time_not_increasing(2)
  expect Readings { ..good, time: [0.0, 1.0, 2.0, 2.0] }.check() fails :time_not_increasing(3)
}

test "a timestamp that isn't a number is named, and not its neighbor" {
  index = each(0..4)
  var time = copy good.time
  time[index] = each(F64.nan(), F64.infinity(), -F64.infinity())
  expect Readings { ..good, time }.check() fails :time_not_increasing(at) and at == index
}

test "arrays of different sizes are refused" {
  expect Readings { ..good, inlet: [] }.check() fails :wrong_size(:inlet)
  expect Readings { ..good, outlet: ones[..3] }.check() fails :wrong_size(:outlet)
  expect Readings { ..good, flow: [1.0; 5] }.check() fails :wrong_size(:flow)
}

test "an impossible reading is named by its column and index" {
  broken = [1.0, 1.0, each(F64.nan(), F64.infinity()), F64.nan()]
  expect Readings { ..good, inlet: broken }.check() fails :bad_reading(BadReading {
    column: :inlet,
    index: 2,
  })

  expect Readings { ..good, outlet: broken }.check() fails :bad_reading(BadReading {
    column: :outlet,
    index: 2,
  })

  expect Readings { ..good, flow: broken }.check() fails :bad_reading(BadReading {
    column: :flow,
    index: 2,
  })

  expect Readings { ..good, flow: [1.0, -0.1, 1.0, 1.0] }.check() fails :bad_reading(BadReading {
    column: :flow,
    index: 1,
  })
}

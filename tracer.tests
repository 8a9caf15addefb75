import ./helpers { at_once }

const log = Readings {
  time: [0.0, 1.0, 2.0, 3.0, 4.0, 6.0, 8.0],
  inlet: [5.0, 90.0, 4.0, 15.0, 5.0, 5.0, 5.0],
  outlet: [7.0, 7.0, 7.0, 7.0, 8.0, 10.0, 6.0],
  flow: [1.0, 1.0, 1.0, 2.0, 4.0, 2.0, 1.0],
}

test "each end loses its own background, which a spike doesn't move" {
  tracer = Tracer.of(log, 3.0)
  expect tracer.inlet_background() == 5.0 and tracer.outlet.background == 7.0

  even = Readings { ..log, outlet: [9.0, 1.0, 2.0, 4.0, 8.0, 8.0, 8.0] }
  expect Tracer.of(even, 4.0, [at_once(1.0, 4.0)]).outlet.background == 3.0
}

// Returns the water of each reading from the pour onward, and the salt in it at each end.
fn pieces_of(tracer: Tracer) -> List<(F64, F64, F64)> {
  :inlet(inlet) = tracer.source else panic("the log has an inlet")
  var pieces = List<(F64, F64, F64)>()
  for i in tracer.timeline.first..tracer.timeline.end() {
    if inlet.salt_at(i) is some(salt_in) and tracer.outlet.salt_at(i) is some(salt_out) {
      pieces.push((tracer.timeline.water(i), salt_in, salt_out))
    }
  }

  pieces
}

test "salt is weighed by the flow that carried it, and by how long that lasted" {
  tracer = Tracer.of(log, 3.0)
  expect pieces_of(tracer)
    == [(2.0, 20.0, 0.0), (6.0, 0.0, 6.0), (4.0, 0.0, 12.0), (1.0, 0.0, -1.0)]
  expect tracer.timeline.volume == 13.0 and tracer.salt_in == 20.0 and tracer.salt_out == 17.0
  expect tracer.timeline.mean_flow == 13.0 / 5.5
}

test "a wait between the background and the pour adds no salt" {
  early = Readings { ..log, time: [-900.0, -899.0, -898.0, 3.0, 4.0, 6.0, 8.0] }
  (waited, usual) = (Tracer.of(early, 3.0), Tracer.of(log, 3.0))
  expect pieces_of(waited) == pieces_of(usual) and waited.timeline.volume == usual.timeline.volume
  expect waited.salt_in == usual.salt_in and waited.salt_out == usual.salt_out
  expect waited.inlet_background() == 5.0 and waited.outlet.background == 7.0
  expect waited.timeline.mean_flow == usual.timeline.mean_flow
}

test "a reading with no flow counts for nothing but its time" {
  tracer = Tracer.of(Readings { ..log, flow: [0.0, 0.0, 1.0, 2.0, 4.0, 0.0, 1.0] }, 3.0)
  expect tracer.inlet_background() == 4.0 and tracer.salt_out == 5.0
  expect tracer.timeline.mean_flow == 9.0 / 5.5
}

test "a log with no background, no flow or no salt is refused" {
  expect Tracer.of(Readings { time: [], inlet: [], outlet: [], flow: [] }, 0.0) fails :no_background
  expect Tracer.of(log, 0.0) fails :no_background
  expect Tracer.of(log, each(8.0, 9.0)) fails :too_few_readings
  expect Tracer.of(
    Readings { ..log, flow: [1.0, 1.0, 1.0, 0.0, 0.0, 0.0, 0.0] },
    3.0,
  ) fails :no_flow
  expect Tracer.of(Readings { ..log, inlet: [0.1; 7] }, 3.0) fails :no_salt_at_inlet
}

test "two readings from the pour onward are enough" {
  expect Tracer.of(Readings { ..log, inlet: [5.0, 5.0, 5.0, 5.0, 5.0, 9.0, 5.0] }, 6.0) succeeds
}

test "a missing background is named ahead of a lack of flow or of readings after the pour" {
  expect Tracer.of(Readings { ..log, flow: [0.0; 7] }, each(3.0, 8.0, 9.0)) fails :no_background
}

test "totals that overflow are refused" {
  expect Tracer.of(Readings { ..log, flow: [1e308; 7] }, 3.0) fails :out_of_range
}

test "a flow that's too faint to add up isn't taken for none" {
  faint = Readings {
    ..log,
    time: [-1e-200, 0.0, 1e-200, 2e-200, 3e-200, 4e-200, 5e-200],
    flow: [1e-200; 7],
  }

  expect Tracer.of(faint, 0.0) fails :out_of_range
}

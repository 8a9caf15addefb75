import random
import ./doses { Dose }
import ./helpers { at_once, dose_of, report_of, short_batches }
import ./marks { Sifted }
import ./plain {
  Failures, at, dose_in, during, expect_plain, first_hour, is_about, last_hour, line_count,
  noisy_log, one_probe, plain_log, usual,
}
import ./problem { BadReading }
import ./simulated { Logged, Trial }

const time = [-1.0, 0.0, 1.0, 2.0, 3.0, 4.0]

fn dry_lines(outlet: [F64], flow: [F64], mark: F64 = 9999.0) -> List<Bool> {
  lines(Readings { time, inlet: [], outlet, flow }, mark, 0.0)
}

test "a dry line loses its marks and its flow, and keeps its other reading" {
  mark = each(9999.0, F64.nan())
  log = Readings {
    time,
    inlet: [mark, 11.0, 12.0, mark, 14.0, 15.0],
    outlet: [20.0, 21.0, mark, mark, 24.0, 25.0],
    flow: [0.0, 4.0, 0.04, 0.01, 0.04, 4.0],
  }

  sifted = Sifted.of(log, mark, 0.0, has_doses: false)
  kept = sifted.kept()
  expect kept.inlet == [0.0, 11.0, 12.0, 0.0, 14.0, 15.0]
  expect kept.outlet == [20.0, 21.0, 0.0, 0.0, 24.0, 25.0]
  expect kept.flow == [0.0, 4.0, 0.0, 0.0, 0.04, 4.0]
}

test "a twentieth of the mean is no trickle, and lines with a marked probe count toward that mean" {
  // The mean from the pour onward is 20, though the lines with no mark have no flow.
  outlet = [9999.0, 1.0, 9999.0, 9999.0, 1.0, 1.0]
  (before, wanted) = each((1.0, false), (0.999, true))
  expect dry_lines(outlet, [before, 0.0, 45.0, 45.0, 0.0, 0.0])[0] == wanted
}

test "a flow that's marked or impossible is no part of the mean, and its line isn't dry" {
  outlet = [9999.0, 1.0, 1.0, 9999.0, 1.0, 1.0]
  (odd, mark) = each((9999.0, 9999.0), (-500.0, 9999.0), (F64.infinity(), 9999.0))
  (before, wanted) = each((1.0, false), (0.999, true))
  expect dry_lines(outlet, [before, 20.0, 20.0, odd, 20.0, 20.0], mark)
    == [wanted, false, false, false, false, false]
}

test "a line isn't dry just because its flow's mark is as small as a trickle" {
  flow = [1.0, 1.0, 0.01, 1.0, 1.0, 1.0]
  expect dry_lines(flow, flow, 0.01) == [false; 6]
}

test "with no mean flow, only a flow of 0 is dry" {
  log = Readings { time, inlet: [], outlet: [9999.0; 6], flow: [1e-9, 0.0, 1.0, 1.0, 1.0, 1.0] }
  expect lines(log, 9999.0, each(-5.0, 4.0, 9.0, F64.nan()))[..2] == [false, true]
}

// What dry lines do to a report.

// A bed of 200 that's fed one hour in four. Its outlet probe writes 9999 between batches, while the
// meter reads `between`.
fn long_batches(between: F64 = 0.0) -> Logged {
  hours = List.filled_by(809, i => i - 8)
  Logged {
    time: hours.map(hour => F64(hour)),
    inlet: hours.map(hour => if hour == 4 { 105.0 } else { 5.0 }),
    outlet: hours.map(hour => {
      if hour % 4 != 0 { return 9999.0 }
      if 36 <= hour <= 72 { 8.8 } else if 164 <= hour <= 320 { 9.05 } else { 7.0 }
    }),
    flow: hours.map(hour => if hour % 4 == 0 { 4.0 } else { between }),
  }
}

test "a probe that writes the mark between batches doesn't pass a bad bed" {
  log = long_batches(between: each(0.0, 0.04))
  dry_inlet = List.filled_by(809, i => if i % 4 == 0 { log.inlet[i] } else { 9999.0 })
  (inlet, doses): (List<F64>, List<Dose>) =
    each((log.inlet, []), (dry_inlet, []), ([], [dose_of(400.0, 3.5, 4.5)]))

  report = report_of(Logged { ..log, inlet }, doses, mark: 9999.0, bed_volume: 200.0)
  expect_plain(report, 204.0)
  expect is_about(report.mean_flow, 1.0) and report.lines_left_out == 0
}

test "marks from a probe that's dry between batches keep the flow's pauses" {
  pour_hours = each(1.0, 30.0)
  routes = simulated.bed_with(200.0, 0.25, 0.3, 6)
  log = Trial { routes, flow: :batches, pour_hours, hours: 800.0 }.run()
  outlet =
    List.filled_by(log.time.size, i => if log.flow[i] == 0.0 { 9999.0 } else { log.outlet[i] })
  dry = Logged { ..log, outlet }
  expect report_of(dry, bed_volume: 200.0).verdict == :shortcut

  report = report_of(dry, mark: 9999.0, bed_volume: 200.0)
  expect report.verdict == :shortcut and (report.mean_flow - 1.0).abs() < 0.01
}

test "a mark during a batch still leaves its line out" {
  var log = long_batches()
  log.outlet[608] = 9999.0
  report = report_of(log, mark: 9999.0, bed_volume: 200.0)
  expect_plain(report, 204.0)
  expect report.lines_left_out == 1
}

test "a probe that writes the mark between short batches doesn't get a good log refused" {
  expect_plain(report_of(short_batches(), mark: 9999.0, bed_volume: 12.0), 11.0)
}

test "a mark while nothing flows gets the same answer as any number then" (seed: u32) {
  var rng = random.new(seed)
  period = rng.between(1, 4)
  var log = noisy_log(edit rng, period)
  doses: List<Dose> = if rng.chance(0.5) { [dose_in(log)] } else { [] }

  // The bed may rest for a while too, and the instruments fail at other times as well.
  mark = [9999.0, -9999.0, F64.nan()][rng.below(3)]
  log.flow =
    during(log.flow, rng.between(first_hour, last_hour), rng.between(first_hour, last_hour), 0.0)
  failures = Failures.drawn(edit rng)

  var numbers = failures.written(log, mark)
  var marks = copy numbers
  for i in 0..line_count {
    if numbers.flow[i] != 0.0 { continue }
    numbers.inlet[i] = 100.0 * rng.normal()
    numbers.outlet[i] = 100.0 * rng.normal()
    marks.inlet[i] = if rng.chance(0.7) { mark } else { numbers.inlet[i] }
    marks.outlet[i] = if rng.chance(0.7) { mark } else { numbers.outlet[i] }
  }

  wanted = report_of(numbers, doses, mark: mark) catch problem {
    expect report_of(marks, doses, mark: mark) fails refusal and refusal == problem
    return
  }

  expect report_of(marks, doses, mark: mark) == wanted
}

test "the mean that tells a dry line's trickle is from the pour onward" {
  (trickle, left_out) = each((0.5, 1), (0.04, 0))
  log = plain_log()
  flow = at(during(log.flow, first_hour, -1, 1000.0), 30, trickle)
  report = report_of(Logged { ..log, outlet: at(log.outlet, 30, 9999.0), flow }, mark: 9999.0)
  expect_plain(report)
  expect report.first_gap is none and report.lines_left_out == left_out
}

test "a run of marks is no gap while nothing flows, and is one while water does" {
  log = Logged { ..plain_log(), outlet: during(plain_log().outlet, 20, 30, 9999.0) }
  dry = report_of(Logged { ..log, flow: during(log.flow, 20, 30, 0.0) }, mark: 9999.0)
  expect_plain(dry, 43.7)
  expect dry.first_gap is none and dry.lines_left_out == 0

  wet = report_of(log, mark: 9999.0)
  expect wet.verdict == :gap_in_log and wet.first_gap == 35 and wet.lines_left_out == 11
}

test "a dose may end on a last line that's dry, and not on one that's left out" {
  log = Logged { ..one_probe(), outlet: at(plain_log().outlet, last_hour, 9999.0) }
  doses = [usual, at_once(10.0, 200.0)]
  report = report_of(Logged { ..log, flow: at(log.flow, last_hour, 0.0) }, doses, mark: 9999.0)
  expect report.verdict == :shortcut
  expect is_about(report.early_share, 0.18) and is_about(report.recovery, 0.91)
  expect report_of(log, doses, mark: 9999.0) fails :bad_dose(1)
}

test "a dry line isn't left out, so its other probe's reading has to be possible" {
  var log = long_batches()
  log.inlet[9] = F64.nan()
  doses: List<Dose> = each([], [dose_of(400.0, 3.5, 4.5)])
  expect report_of(log, doses, mark: 9999.0, bed_volume: 200.0) fails :bad_reading(bad)
    and bad == BadReading { column: :inlet, index: 9 }
}

test "a mark of 0 is named ahead of an impossible reading beside it, even in a trickle" {
  log = plain_log()
  marked = Logged {
    ..log,
    inlet: at(log.inlet, 30, F64.nan()),
    outlet: at(log.outlet, 30, 0.0),
    flow: at(log.flow, 30, 0.04),
  }

  doses: List<Dose> = each([], [usual])
  expect report_of(marked, doses, mark: 0.0) fails :bad_setting(:missing_mark)
}

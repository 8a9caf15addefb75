// The owner's worked cases. Each is a change to one plain log, whose figures can be found by hand.

import random
import ./doses { Dose }
import ./helpers { at_once, dose_of, report_of, short_batches }
import ./plain {
  Failures, at, dose_in, during, expect_plain, first_hour, hour_of, is_about, last_hour, line_at,
  line_count, noisy_log, one_probe, plain_log, usual,
}
import ./problem { BadReading }
import ./reedbed { Report }
import ./simulated { Logged }
import ./spread
import ./verdict { Thresholds, Verdict }

test "the plain log has a shortcut" {
  report = report_of(plain_log())
  expect report.verdict == :shortcut and report.first_gap is none
  expect is_about(report.early_share, 0.18) and is_about(report.recovery, 1.0)
}

test "a bed with 9% early isn't told that it has a shortcut because its log stopped early" {
  report = report_of(plain_log(9.0).without(75.0, 200.0))
  expect report.verdict == :too_close
  expect is_about(report.early_share, 0.106)
}

test "an early share that's inside the caller's margin is too close to call" {
  (early, thresholds, wanted) = each(
    (7.0, Thresholds {}, Verdict.no_shortcut),
    (9.0, Thresholds {}, Verdict.too_close),
    (12.0, Thresholds {}, Verdict.too_close),
    (13.0, Thresholds {}, Verdict.shortcut),
    (9.0, Thresholds { margin: 0.0 }, Verdict.no_shortcut),
    (12.0, Thresholds { margin: 0.0 }, Verdict.shortcut),
    (9.0, Thresholds { max_early_share: 0.2, margin: 0.5 }, Verdict.no_shortcut),
    (11.0, Thresholds { max_early_share: 0.2, margin: 0.5 }, Verdict.too_close),
    (29.0, Thresholds { max_early_share: 0.2, margin: 0.5 }, Verdict.too_close),
    (31.0, Thresholds { max_early_share: 0.2, margin: 0.5 }, Verdict.shortcut),
  )

  report = report_of(plain_log(early), thresholds: thresholds)
  expect report.verdict == wanted and is_about(report.early_share, early / 100.0)
}

// Returns the plain log with dry probes at hours -4 to -2, while the meter shows a flow.
fn dry_at(flow: F64) -> Logged {
  log = plain_log()
  Logged {
    ..log,
    inlet: during(log.inlet, first_hour, -2, 0.0),
    outlet: during(log.outlet, first_hour, -2, 0.0),
    flow: during(log.flow, first_hour, -2, flow),
  }
}

test "dry probes aren't the background when the meter shows a trickle" {
  report = report_of(dry_at(0.04))
  expect report.inlet_background == 5.0 and report.outlet_background == 7.0
  expect report == report_of(plain_log())
}

test "a twentieth of the mean flow is no trickle" {
  report = report_of(dry_at(0.05))
  expect report.inlet_background == 0.0 and report.outlet_background == 0.0
}

test "a log with only a trickle before the pour has no background" {
  log = plain_log()
  expect report_of(Logged {
    ..log,
    flow: during(log.flow, first_hour, -1, 0.04),
  }) fails :no_background
}

test "a late rise at the outlet stays in the spread, and out of the mean stay" {
  log = plain_log()
  report = report_of(Logged { ..log, outlet: during(log.outlet, 181, 195, 7.4) })
  expect (report.mean_stay - 50.4).abs() < 1.0 and (report_of(log).mean_stay - 50.4).abs() < 1.0
  expect is_about(report.recovery, 1.06)
  expect is_about(1.0 - spread.share_before(report.bands, 150.0), 0.057)
}

test "a bed that holds five times what it was said to keeps its mean stay" {
  report = report_of(plain_log(), bed_volume: 10.0)
  expect (report.mean_stay - 50.4).abs() < 1.0
}

test "a log that ends at the pour, or before it, has too few readings" {
  log = plain_log().without(each(1.0, 0.0), 200.0)
  expect report_of(log) fails :too_few_readings
}

test "a whole log whose meter shows 0 from the pour onward has no flow" {
  log = plain_log()
  expect report_of(Logged { ..log, flow: during(log.flow, 0, last_hour, 0.0) }) fails :no_flow
}

test "no salt leaves before its dose goes in" {
  report = report_of(one_probe(), [at_once(100.0, each(100.0, 200.0))])
  expect report.verdict == :poor_fit and report.bands.all(band => band.share == 0.0)
}

fn with_two_marks() -> Logged {
  log = plain_log()
  Logged { ..log, outlet: at(at(log.outlet, 20, 9999.0), 60, 9999.0) }
}

test "marked outlet readings are left out, but only if that's the mark that's named" {
  report = report_of(with_two_marks(), mark: 9999.0)
  expect_plain(report)
  expect report.lines_left_out == 2

  believed = report_of(with_two_marks(), mark: each(none, some(9998.0)))
  expect believed.verdict == :too_much_salt and believed.lines_left_out == 0
}

test "a mark counts in any column, and a line counts once" {
  base = plain_log()
  log = Logged {
    ..base,
    inlet: at(base.inlet, 30, -9999.0),
    outlet: at(base.outlet, 100, -9999.0),
    flow: at(at(base.flow, 50, -9999.0), 100, -9999.0),
  }

  report = report_of(log, mark: -9999.0)
  expect_plain(report)
  expect report.lines_left_out == 3
  expect report_of(log, mark: none) fails :bad_reading(BadReading {
    column: :flow,
    index: line_at(50),
  })
}

test "a log is judged as if its marked line had never been written" {
  log = plain_log()
  report = report_of(Logged { ..log, outlet: at(log.outlet, 5, 9999.0) }, mark: 9999.0)
  expect report.verdict == :shortcut
  expect is_about(report.early_share, 0.173) and is_about(report.recovery, 0.991)
  expect report == Report { ..report_of(log.without(5.0, 5.0)), lines_left_out: 1 }
}

test "a marked reading is no background" {
  log = plain_log()
  report =
    report_of(Logged { ..log, outlet: during(log.outlet, first_hour, -2, 9999.0) }, mark: 9999.0)
  expect_plain(report)
  expect report.outlet_background == 7.0 and report.lines_left_out == 3

  all_marked = Logged { ..log, outlet: during(log.outlet, first_hour, -1, 9999.0) }
  expect report_of(all_marked, mark: 9999.0) fails :no_background
}

test "a NaN is left out if it's the mark, and refused if it isn't" {
  log = Logged { ..plain_log(), outlet: at(plain_log().outlet, 60, F64.nan()) }
  report = report_of(log, mark: F64.nan())
  expect_plain(report)
  expect report.lines_left_out == 1
  expect report_of(log, mark: 9999.0) fails :bad_reading(BadReading {
    column: :outlet,
    index: line_at(60),
  })
}

test "a mark that no reading has changes nothing, even if a timestamp has it" {
  report = report_of(plain_log(), mark: each(9999.0, 100.0, 5e-324, F64.infinity()))
  expect report == report_of(plain_log()) and report.lines_left_out == 0
}

test "a mark of 0 is out of range" {
  expect report_of(plain_log(), mark: each(0.0, -0.0)) fails :bad_setting(:missing_mark)
}

test "marked lines are left out of a log with one probe too" {
  report = report_of(Logged { ..with_two_marks(), inlet: [] }, [usual], mark: 9999.0)
  expect_plain(report)
  expect report.lines_left_out == 2
}

test "an impossible reading is named by the caller's index, unless its line is left out" {
  log = with_two_marks()
  report = report_of(Logged { ..log, inlet: at(log.inlet, 20, F64.nan()) }, mark: 9999.0)
  expect report == report_of(log, mark: 9999.0)

  backward = Logged { ..log, flow: at(at(log.flow, 20, -1.0), 70, -1.0) }
  expect report_of(backward, mark: 9999.0) fails :bad_reading(BadReading {
    column: :flow,
    index: line_at(70),
  })
}

test "marked lines can make a gap, whose end is named by the caller's index" {
  log = with_two_marks()
  report = report_of(Logged { ..log, outlet: during(log.outlet, 30, 34, 9999.0) }, mark: 9999.0)
  expect report.verdict == :gap_in_log and report.first_gap == 39 and report.lines_left_out == 7
}

test "a bad timestamp is refused on a marked line too, and so is one that's behind it" {
  log = with_two_marks()
  (time, bad_hour) = each((19.0, 20), (F64.nan(), 20), (9999.0, 21))
  expect report_of(
    Logged { ..log, time: at(log.time, 20, time) },
    mark: 9999.0,
  ) fails :time_not_increasing(index) and index == line_at(bad_hour)
}

test "a short array is named, and not the marks ahead of it" {
  log = plain_log()
  short = Logged { ..log, inlet: at(log.inlet, 100, F64.nan()), flow: log.flow[..50] }
  expect report_of(short, mark: F64.nan()) fails :wrong_size(:flow)
}

test "a log whose lines are all marked is refused as an empty one is" {
  expect report_of(plain_log(), mark: 1.0) fails :no_background
}

test "a dose has to end by the last line that's kept" {
  log = Logged { ..one_probe(), outlet: at(plain_log().outlet, last_hour, 9999.0) }
  expect report_of(log, [usual, at_once(1.0, 199.0)], mark: 9999.0) succeeds
  expect report_of(log, [usual, at_once(1.0, 199.5)], mark: 9999.0) fails :bad_dose(1)
}

// What the technician used to do by hand.
fn deleted(log: Logged, lines: [Int]) -> Logged {
  var rest = copy log
  for line in lines { rest = rest.without(F64(hour_of(line)), F64(hour_of(line))) }
  rest
}

test "whichever the mark, the answer is that of deleting its lines by hand" (seed: u32) {
  var rng = random.new(seed)
  log = noisy_log(edit rng)
  failures = Failures.drawn(edit rng)

  mark = each(9999.0, -9999.0, F64.nan())
  written = failures.written(log, mark)
  by_hand = deleted(log, failures.inlet + failures.outlet + failures.flow)
  wanted = report_of(by_hand) catch problem {
    expect report_of(written, mark: mark) fails refusal and refusal == problem
    return
  }

  expect report_of(written, mark: mark) == with_lines_restored(wanted, by_hand)

  // With doses, the inlet's marks stay on their lines, and only change what its probe saw.
  outlet_only = deleted(written, failures.outlet + failures.flow)
  alone = report_of(Logged { ..outlet_only, inlet: [] }, [usual])
  report = report_of(written, [usual], mark: mark)
  expect report == Report {
    ..with_lines_restored(alone, outlet_only),
    verdict: report.verdict,
    outlet_lead: report.outlet_lead,
    inlet_background: wanted.inlet_background,
    seen_at_inlet: report_of(outlet_only, [usual], mark: mark).seen_at_inlet,
  }

  expect report.verdict == alone.verdict or report.verdict == :poor_fit and report.outlet_lead > 0.0
}

// Gives the report of a shortened plain log the count and the index that go with the whole one.
fn with_lines_restored(report: Report, shortened: Logged) -> Report {
  whole = plain_log()
  Report {
    ..report,
    first_gap: report.first_gap.map(
      index => whole.time.find(shortened.time[index]) else panic("no such hour")
    ),
    lines_left_out: line_count - shortened.time.size,
  }
}

// A bed of 200 that's fed one hour in four. Its outlet probe writes 9999 between batches, while the
// meter reads `between`.
fn long_batches(between: F64 = 0.0) -> Logged {
  hours = List.filled_by(809, i => i - 8)
  Logged {
    time: hours.map(hour => F64(hour)),
    inlet: hours.map(hour => if hour == 4 { 105.0 } else { 5.0 }),
    outlet: hours.map(hour => {
      if hour % 4 != 0 { return 9999.0 }
      if 36 <= hour <= 72 { 8.8 } else if 164 <= hour <= 320 { 9.05 } else { 7.0 }
    }),
    flow: hours.map(hour => if hour % 4 == 0 { 4.0 } else { between }),
  }
}

test "a probe that writes the mark between batches doesn't pass a bad bed" {
  log = long_batches(between: each(0.0, 0.04))
  dry_inlet = List.filled_by(809, i => if i % 4 == 0 { log.inlet[i] } else { 9999.0 })
  (inlet, doses): (List<F64>, List<Dose>) =
    each((log.inlet, []), (dry_inlet, []), ([], [dose_of(400.0, 3.5, 4.5)]))

  report = report_of(Logged { ..log, inlet }, doses, mark: 9999.0, bed_volume: 200.0)
  expect_plain(report, 204.0)
  expect is_about(report.mean_flow, 1.0) and report.lines_left_out == 0
}

test "a mark during a batch still leaves its line out" {
  var log = long_batches()
  log.outlet[608] = 9999.0
  report = report_of(log, mark: 9999.0, bed_volume: 200.0)
  expect_plain(report, 204.0)
  expect report.lines_left_out == 1
}

test "a probe that writes the mark between short batches doesn't get a good log refused" {
  expect_plain(report_of(short_batches(), mark: 9999.0, bed_volume: 12.0), 11.0)
}

test "a mark while nothing flows gets the same answer as any number then" (seed: u32) {
  var rng = random.new(seed)
  period = rng.between(1, 4)
  var log = noisy_log(edit rng, period)
  doses: List<Dose> = if rng.chance(0.5) { [dose_in(log)] } else { [] }

  // The bed may rest for a while too, and the instruments fail at other times as well.
  mark = [9999.0, -9999.0, F64.nan()][rng.below(3)]
  log.flow =
    during(log.flow, rng.between(first_hour, last_hour), rng.between(first_hour, last_hour), 0.0)
  failures = Failures.drawn(edit rng)

  var numbers = failures.written(log, mark)
  var marks = copy numbers
  for i in 0..line_count {
    if numbers.flow[i] != 0.0 { continue }
    numbers.inlet[i] = 100.0 * rng.normal()
    numbers.outlet[i] = 100.0 * rng.normal()
    marks.inlet[i] = if rng.chance(0.7) { mark } else { numbers.inlet[i] }
    marks.outlet[i] = if rng.chance(0.7) { mark } else { numbers.outlet[i] }
  }

  wanted = report_of(numbers, doses, mark: mark) catch problem {
    expect report_of(marks, doses, mark: mark) fails refusal and refusal == problem
    return
  }

  expect report_of(marks, doses, mark: mark) == wanted
}

test "a dry line isn't left out, so its other probe's reading has to be possible" {
  var log = long_batches()
  log.inlet[9] = F64.nan()
  doses: List<Dose> = each([], [dose_of(400.0, 3.5, 4.5)])
  expect report_of(log, doses, mark: 9999.0, bed_volume: 200.0) fails :bad_reading(bad)
    and bad == BadReading { column: :inlet, index: 9 }
}

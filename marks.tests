import random
import ./helpers { at_once, report_of }
import ./plain {
  Failures, at, during, expect_plain, first_hour, hour_of, is_about, last_hour, line_at, line_count,
  noisy_log, one_probe, plain_log, usual,
}
import ./problem { BadReading }
import ./reedbed { Report }
import ./simulated { Logged }

const time = [0.0, 1.0, 2.0, 3.0, 4.0]
const ones = [1.0; 5]

// Returns the times of the lines that aren't left out, whether or not the rest are possible.
fn times_kept(outlet: [F64], mark: F64?) -> List<F64> {
  log = Readings { time, inlet: ones, outlet, flow: ones }
  Lines.of(log, mark, fates_of(log, mark, 0.0)).time
}

test "a mark in any column takes its whole line out, and the rest know where they were" {
  mark = each(9999.0, -9999.0, F64.nan(), F64.infinity())
  log = Readings {
    time,
    inlet: [mark, 11.0, 12.0, 13.0, 14.0],
    outlet: [20.0, 21.0, mark, 23.0, 24.0],
    flow: [30.0, 31.0, 32.0, mark, 34.0],
  }

  sifted = Sifted.of(log, mark, 0.0, has_doses: false)
  kept = sifted.kept()
  expect kept.time == [1.0, 4.0] and kept.inlet == [11.0, 14.0]
  expect kept.outlet == [21.0, 24.0] and kept.flow == [31.0, 34.0]
  expect sifted.index_in_log(0) == 1 and sifted.index_in_log(1) == 4
}

test "only a reading that's exactly the mark is one" {
  outlet = [9999.0, 9999.000000000002, -9999.0, F64.nan(), F64.infinity()]
  expect times_kept(outlet, 9999.0) == [1.0, 2.0, 3.0, 4.0]
  expect times_kept(outlet, -F64.infinity()) == time
  expect times_kept(outlet, none) == time
}

test "a mark of NaN matches any NaN, and nothing else" {
  outlet = [F64.nan(), F64.from_bits(0xFFF8_0000_0000_0007), F64.infinity(), 0.0, 9999.0]
  expect times_kept(outlet, F64.nan()) == [2.0, 3.0, 4.0]
}

test "a timestamp is never the mark" { expect times_kept(ones, 3.0) == time }

test "an inlet with no readings stays empty" {
  log = Readings { time, inlet: [], outlet: [1.0, 9.0, 1.0, 1.0, 1.0], flow: ones }
  sifted = Sifted.of(log, 9.0, 0.0, has_doses: true)
  expect sifted.kept().inlet.is_empty() and sifted.kept().time.size == 4
}

// What marks do to a report. dry.tests and inlet_check.tests have the lines that stay in spite of
// one.

fn with_two_marks() -> Logged {
  log = plain_log()
  Logged { ..log, outlet: at(at(log.outlet, 20, 9999.0), 60, 9999.0) }
}

test "marked outlet readings are left out, but only if that's the mark that's named" {
  report = report_of(with_two_marks(), mark: 9999.0)
  expect_plain(report)
  expect report.lines_left_out == 2

  believed = report_of(with_two_marks(), mark: each(none, some(9998.0)))
  expect believed.verdict == :too_much_salt and believed.lines_left_out == 0
}

test "a mark counts in any column, and a line counts once" {
  base = plain_log()
  log = Logged {
    ..base,
    inlet: at(base.inlet, 30, -9999.0),
    outlet: at(base.outlet, 100, -9999.0),
    flow: at(at(base.flow, 50, -9999.0), 100, -9999.0),
  }

  report = report_of(log, mark: -9999.0)
  expect_plain(report)
  expect report.lines_left_out == 3
  expect report_of(log, mark: none) fails :bad_reading(BadReading {
    column: :flow,
    index: line_at(50),
  })
}

test "a log is judged as if its marked line had never been written" {
  log = plain_log()
  report = report_of(Logged { ..log, outlet: at(log.outlet, 5, 9999.0) }, mark: 9999.0)
  expect report.verdict == :shortcut
  expect is_about(report.early_share, 0.173) and is_about(report.recovery, 0.991)
  expect report == Report { ..report_of(log.without(5.0, 5.0)), lines_left_out: 1 }
}

test "a marked reading is no background" {
  log = plain_log()
  report =
    report_of(Logged { ..log, outlet: during(log.outlet, first_hour, -2, 9999.0) }, mark: 9999.0)
  expect_plain(report)
  expect report.outlet_background == 7.0 and report.lines_left_out == 3

  all_marked = Logged { ..log, outlet: during(log.outlet, first_hour, -1, 9999.0) }
  expect report_of(all_marked, mark: 9999.0) fails :no_background
}

test "a NaN is left out if it's the mark, and refused if it isn't" {
  log = Logged { ..plain_log(), outlet: at(plain_log().outlet, 60, F64.nan()) }
  report = report_of(log, mark: F64.nan())
  expect_plain(report)
  expect report.lines_left_out == 1
  expect report_of(log, mark: 9999.0) fails :bad_reading(BadReading {
    column: :outlet,
    index: line_at(60),
  })
}

test "a mark that no reading has changes nothing, even if a timestamp has it" {
  report = report_of(plain_log(), mark: each(9999.0, 100.0, 5e-324, F64.infinity()))
  expect report == report_of(plain_log()) and report.lines_left_out == 0
}

test "a mark of 0 is out of range" {
  expect report_of(plain_log(), mark: each(0.0, -0.0)) fails :bad_setting(:missing_mark)
}

test "marked lines are left out of a log with one probe too" {
  report = report_of(Logged { ..with_two_marks(), inlet: [] }, [usual], mark: 9999.0)
  expect_plain(report)
  expect report.lines_left_out == 2
}

test "an impossible reading is named by the caller's index, unless its line is left out" {
  log = with_two_marks()
  report = report_of(Logged { ..log, inlet: at(log.inlet, 20, F64.nan()) }, mark: 9999.0)
  expect report == report_of(log, mark: 9999.0)

  backward = Logged { ..log, flow: at(at(log.flow, 20, -1.0), 70, -1.0) }
  expect report_of(backward, mark: 9999.0) fails :bad_reading(BadReading {
    column: :flow,
    index: line_at(70),
  })
}

test "marked lines can make a gap, whose end is named by the caller's index" {
  log = with_two_marks()
  report = report_of(Logged { ..log, outlet: during(log.outlet, 30, 34, 9999.0) }, mark: 9999.0)
  expect report.verdict == :gap_in_log and report.first_gap == 39 and report.lines_left_out == 7
}

test "a bad timestamp is refused on a marked line too, and so is one that's behind it" {
  log = with_two_marks()
  (stamp, bad_hour) = each((19.0, 20), (F64.nan(), 20), (9999.0, 21))
  expect report_of(
    Logged { ..log, time: at(log.time, 20, stamp) },
    mark: 9999.0,
  ) fails :time_not_increasing(index) and index == line_at(bad_hour)
}

test "a short array is named, and not the marks ahead of it" {
  log = plain_log()
  short = Logged { ..log, inlet: at(log.inlet, 100, F64.nan()), flow: log.flow[..50] }
  expect report_of(short, mark: F64.nan()) fails :wrong_size(:flow)
}

test "a log whose lines are all marked is refused as an empty one is" {
  expect report_of(plain_log(), mark: 1.0) fails :no_background
}

test "a dose has to end by the last line that's kept" {
  log = Logged { ..one_probe(), outlet: at(plain_log().outlet, last_hour, 9999.0) }
  expect report_of(log, [usual, at_once(1.0, 199.0)], mark: 9999.0) succeeds
  expect report_of(log, [usual, at_once(1.0, 199.5)], mark: 9999.0) fails :bad_dose(1)
}

// What the technician used to do by hand.
fn deleted(log: Logged, lines: [Int]) -> Logged {
  var rest = copy log
  for line in lines { rest = rest.without(F64(hour_of(line)), F64(hour_of(line))) }
  rest
}

// Gives the report of a shortened plain log the count and the index that go with the whole one.
fn with_lines_restored(report: Report, shortened: Logged) -> Report {
  whole = plain_log()
  Report {
    ..report,
    first_gap: report.first_gap.map(
      index => whole.time.find(shortened.time[index]) else panic("no such hour")
    ),
    lines_left_out: line_count - shortened.time.size,
  }
}

test "whichever the mark, the answer is that of deleting its lines by hand" (seed: u32) {
  var rng = random.new(seed)
  log = noisy_log(edit rng)
  failures = Failures.drawn(edit rng)

  mark = each(9999.0, -9999.0, F64.nan())
  written = failures.written(log, mark)
  by_hand = deleted(log, failures.inlet + failures.outlet + failures.flow)
  wanted = report_of(by_hand) catch problem {
    expect report_of(written, mark: mark) fails refusal and refusal == problem
    return
  }

  expect report_of(written, mark: mark) == with_lines_restored(wanted, by_hand)

  // With doses, the inlet's marks stay on their lines, and only change what its probe saw.
  outlet_only = deleted(written, failures.outlet + failures.flow)
  alone = report_of(Logged { ..outlet_only, inlet: [] }, [usual])
  report = report_of(written, [usual], mark: mark)
  expect report == Report {
    ..with_lines_restored(alone, outlet_only),
    verdict: report.verdict,
    outlet_lead: report.outlet_lead,
    inlet_background: wanted.inlet_background,
    seen_at_inlet: report_of(outlet_only, [usual], mark: mark).seen_at_inlet,
  }

  expect report.verdict == alone.verdict or report.verdict == :poor_fit and report.outlet_lead > 0.0
}

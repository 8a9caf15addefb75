// A log with a gap gets no verdict, and the report says where the first one ends.

import random
import ./helpers { report_of }
import ./plain {
  at, during, expect_plain, hour_of, is_about, line_at, line_count, plain_log, usual,
}
import ./simulated { Flow, Logged, Logger, Trial, bed_with, true_share_before, with_shortcut }
import ./verdict { Thresholds }

test "a log that's missing the hours of its shortcut gets no verdict" {
  report = report_of(plain_log().without(5.0, 14.0))
  expect report.verdict == :gap_in_log and report.first_gap == 9
  expect is_about(report.recovery, 0.82)
}

test "the caller's limit on gaps counts, and infinity turns it off" {
  thresholds = Thresholds { max_gap: each(0.25, F64.infinity()) }
  report = report_of(plain_log().without(5.0, 14.0), thresholds: thresholds)
  expect report.verdict == :no_shortcut and report.first_gap is none
}

test "a step of just a tenth of the nominal stay is no gap, and a longer one is at any flow" {
  log = plain_log()
  expect report_of(log.without(21.0, 24.0)).verdict == :shortcut

  flow = each(1.0, 0.0)
  changed = Logged { ..log, flow: during(during(log.flow, 20, 20, flow), 26, 26, flow) }
  report = report_of(changed.without(21.0, 25.0))
  expect report.verdict == :gap_in_log and report.first_gap == 25
}

test "only the first of two gaps is named" {
  expect report_of(plain_log().without(21.0, 25.0).without(31.0, 38.0)).first_gap == 25
}

test "only time after the pour counts toward a gap" {
  log = plain_log()
  (poured_at, wanted) = each((-5.0, none), (-5.5, some(line_at(0))))
  waited = Logged {
    ..log,
    time: log.time.map(hour => if hour < 0.0 { 100.0 * hour } else { hour }),
  }

  expect report_of(waited, poured_at: poured_at).first_gap == wanted
}

test "a gap is still a gap with a dose" {
  report = report_of(Logged { ..plain_log().without(5.0, 14.0), inlet: [] }, [usual])
  expect report.verdict == :gap_in_log and report.first_gap == 9
}

test "no bed is judged if the logger was off for long while much of the salt was still inside" (
  seed: u32,
  flow: Flow,
) {
  var rng = random.new(seed)
  routes = bed_with(50.0, 0.01 + 0.3 * rng.float(), 0.1 + 0.5 * rng.float(), rng.between(2, 30))
  whole = Trial { routes, flow }.read_by(Logger { minutes_apart: 5, late: 2 })

  // Even in a storm, much of the salt is still inside at hour 16.
  off_from = 1.5 + 14.5 * rng.float()
  log = whole.without(off_from, off_from + 6.5 + 20.0 * rng.float())
  report = report_of(log)
  expect report.verdict is not :shortcut | :no_shortcut
  expect report.first_gap == log.time.find_where(hour => hour > off_from)
}

// Much water makes a step a gap too, however short it is.

test "a short step is a gap if over a tenth of a bed volume flowed in it, by the caller's limit" {
  (flow, max_gap, wanted) = each<(F64, F64, Size?)>(
    (1.5, 0.1, none),
    (2.0, 0.1, some(24)),
    (2.0, 0.25, none),
    (2.0, F64.infinity(), none),
  )

  log = Logged { ..plain_log(), flow: at(plain_log().flow, 23, flow) }
  report = report_of(log.without(20.0, 22.0), thresholds: Thresholds { max_gap })
  expect report.first_gap == wanted
  if wanted is none { expect_plain(report, 51.4) } else { expect report.verdict == :gap_in_log }
}

test "the step across the pour has the flows at both of its ends, though one is from before it" {
  log = plain_log()
  just_within = Logged { ..log, flow: at(log.flow, -1, 9.0) }.without(0.0, 0.0)
  report = report_of(just_within)
  expect_plain(report)
  expect report.first_gap is none

  over = report_of(Logged { ..just_within, flow: at(just_within.flow, -1, 10.0) })
  expect over.verdict == :gap_in_log and over.first_gap == 4
}

test "a line that's left out adds nothing to a step's water, even if it shows a storm" {
  log = plain_log()
  outlet = during(log.outlet, 20, 22, 9999.0)
  report = report_of(Logged { ..log, outlet, flow: during(log.flow, 20, 22, 6.0) }, mark: 9999.0)
  expect_plain(report)
  expect report.first_gap is none and report.mean_flow == 1.0 and report.lines_left_out == 3
}

// Returns the plain log, carried on with no flow until hour 500.
fn rested() -> Logged {
  log = plain_log()
  Logged {
    time: List.filled_by(line_count + 300, line => F64(hour_of(line))),
    inlet: log.inlet + List.filled(300, 5.0),
    outlet: log.outlet + List.filled(300, 7.0),
    flow: log.flow + List.filled(300, 0.0),
  }
}

test "resting days don't excuse a hole in the log" {
  whole = report_of(rested())
  expect_plain(whole, 125.5)
  expect whole.first_gap is none

  report = report_of(rested().without(5.0, 14.0))
  expect report.verdict == :gap_in_log and report.first_gap == 9
}

test "no bed is judged if much water passed unlogged, however long it rests afterward" (seed: u32) {
  var rng = random.new(seed)
  routes = bed_with(50.0, 0.01 + 0.3 * rng.float(), 0.1 + 0.5 * rng.float(), rng.between(2, 30))
  (flow, rate) = [(Flow.steady, 1.0), (Flow.storm, 3.5)][rng.below(2)]
  var whole = Trial { routes, flow }.read_by(Logger { minutes_apart: 5, late: 2 })
  for hour in 0..rng.below(2000) {
    whole.time.push(200.0 + F64(hour))
    whole.inlet.push(40.0)
    whole.outlet.push(55.0)
    whole.flow.push(0.0)
  }

  // From a tenth to half of a bed volume passes, all of it within any storm.
  off_from = 3.5 + 8.0 * rng.float()
  log = whole.without(off_from, off_from + (5.0 + 20.0 * rng.float()) / rate)
  report = report_of(log)
  expect report.verdict is not :too_close | :shortcut | :no_shortcut
  expect report.first_gap == log.time.find_where(hour => hour > off_from)
}

test "samples taken by hand, ever further apart, still show the shortcut" {
  routes = with_shortcut(0.25)
  full = Trial { routes, flow: :daily }.run()
  var log = Logged { time: [], inlet: [], outlet: [], flow: [] }, due = -2.0
  for i, hour in full.time {
    if hour < due { continue }
    due = hour + min(hour / 8.0, 6.0)
    log.time.push(hour)
    log.inlet.push(full.inlet[i])
    log.outlet.push(full.outlet[i])
    log.flow.push(full.flow[i])
  }

  // These get to be 6 hours apart, at a flow of up to 1.7, which is a gap by default.
  expect report_of(log).verdict == :gap_in_log

  report = report_of(log, thresholds: Thresholds { max_gap: 0.21 })
  expect log.time.size < 80 and report.verdict == :shortcut
  expect (report.early_share - true_share_before(routes, 25.0)).abs() < 0.01
}

// The tail may be sparse.

test "a sparse tail is no gap" {
  report = report_of(plain_log().without(101.0, 150.0))
  expect report.verdict == :shortcut and report.first_gap is none
}

test "the tail begins once the readings before a step's two hold nine tenths of the salt" {
  // This log has 90 of its 100 out by hour 75. The salt from the step's first reading on is moved
  // to hour 90.
  log = plain_log(20.0)
  (last, wanted) = each((76, none), (75, some(80)))
  outlet = during(during(log.outlet, last, 80, 7.0), 90, 90, 7.0 + F64(81 - last) * 2.0)
  report = report_of(Logged { ..log, outlet }.without(F64(last + 1), F64(last + 6)))
  expect report.recovery == 1.0 and report.first_gap == wanted
}

test "a gap that hides all of the outlet's salt is named too" {
  report = report_of(plain_log().without(5.0, 80.0))
  expect report.verdict == :too_little_salt and report.first_gap == 9
}

// Which reason is named first.

test "the wrong amount of salt is named ahead of a gap, which is still reported" {
  log = plain_log().without(5.0, 14.0)
  cut_off = report_of(log.without(71.0, 200.0))
  expect cut_off.verdict == :too_little_salt and cut_off.first_gap == 9

  doubled = report_of(Logged { ..log, outlet: log.outlet.map(value => 2.0 * value) })
  expect doubled.verdict == :too_much_salt and doubled.first_gap == 9
}

test "a gap is named ahead of a poor fit" {
  log = plain_log()
  strict = Thresholds { max_misfit: 1e-9 }
  expect report_of(log, thresholds: strict).verdict == :poor_fit
  expect report_of(log.without(21.0, 25.0), thresholds: strict).verdict == :gap_in_log
}

test "a gap is named ahead of a close call" {
  expect report_of(plain_log(9.0).without(21.0, 25.0)).verdict == :gap_in_log
}

// The owner's worked cases. Each is a change to one plain log, whose figures can be found by hand.

import ./reedbed { Report, Settings, analyze }
import ./simulated { Logged }
import ./spread
import ./verdict { Thresholds, Verdict }

const settings = Settings { bed_volume: 50.0, poured_at: 0.0 }

fn report_of(log: Logged, thresholds: Thresholds = Thresholds {}) -> Report {
  analyze(log.readings(), Settings { ..settings, thresholds })
}

// A reading every hour. `early` percent of the salt is out by hour 14, and the rest by hour 80.
fn plain_log(early: F64 = 18.0) -> Logged {
  time = List.filled_by(205, i => F64(i - 4))
  Logged {
    time,
    inlet: time.map(hour => if hour == 1.0 { 105.0 } else { 5.0 }),
    outlet: time.map(hour => {
      if 5.0 <= hour <= 14.0 { return 7.0 + early / 10.0 }
      if 41.0 <= hour <= 80.0 { 7.0 + (100.0 - early) / 40.0 } else { 7.0 }
    }),
    flow: List.filled(time.size, 1.0),
  }
}

// Returns a column of the plain log, with another value from one hour to another, inclusive.
fn during(column: [F64], from: Int, to: Int, value: F64) -> List<F64> {
  List.filled_by(column.size, i => if from <= i - 4 <= to { value } else { column[i] })
}

fn is_about(share: F64, wanted: F64) -> Bool { (share - wanted).abs() < 0.005 }

test "the plain log has a shortcut" {
  report = report_of(plain_log())
  expect report.verdict == :shortcut and report.first_gap is none
  expect is_about(report.early_share, 0.18) and is_about(report.recovery, 1.0)
}

test "a log that's missing the hours of its shortcut gets no verdict" {
  report = report_of(plain_log().without(5.0, 14.0))
  expect report.verdict == :gap_in_log and report.first_gap == 9
  expect is_about(report.recovery, 0.82)
}

test "the caller's limit on gaps counts, and infinity turns it off" {
  thresholds = Thresholds { max_gap: each(0.25, F64.infinity()) }
  report = report_of(plain_log().without(5.0, 14.0), thresholds)
  expect report.verdict == :no_shortcut and report.first_gap is none
}

test "the wrong amount of salt is named ahead of a gap, which is still reported" {
  log = plain_log().without(5.0, 14.0)
  cut_off = report_of(log.without(71.0, 200.0))
  expect cut_off.verdict == :too_little_salt and cut_off.first_gap == 9

  doubled = report_of(Logged { ..log, outlet: log.outlet.map(value => 2.0 * value) })
  expect doubled.verdict == :too_much_salt and doubled.first_gap == 9
}

test "a gap is named ahead of a poor fit" {
  log = plain_log()
  strict = Thresholds { max_misfit: 1e-9 }
  expect report_of(log, strict).verdict == :poor_fit
  expect report_of(log.without(21.0, 25.0), strict).verdict == :gap_in_log
}

test "a step of just a tenth of the nominal stay is no gap, and a longer one is at any flow" {
  log = plain_log()
  expect report_of(log.without(21.0, 24.0)).verdict == :shortcut

  flow = each(1.0, 0.0)
  changed = Logged { ..log, flow: during(during(log.flow, 20, 20, flow), 26, 26, flow) }
  report = report_of(changed.without(21.0, 25.0))
  expect report.verdict == :gap_in_log and report.first_gap == 25
}

test "only the first of two gaps is named" {
  expect report_of(plain_log().without(21.0, 25.0).without(31.0, 38.0)).first_gap == 25
}

test "a sparse tail is no gap" {
  report = report_of(plain_log().without(101.0, 150.0))
  expect report.verdict == :shortcut and report.first_gap is none
}

test "the tail begins once the readings before a step's two hold nine tenths of the salt" {
  // This log has 90 of its 100 out by hour 75. The salt from the step's first reading on is moved
  // to hour 90.
  log = plain_log(20.0)
  (last, wanted) = each((76, none), (75, some(80)))
  outlet = during(during(log.outlet, last, 80, 7.0), 90, 90, 7.0 + F64(81 - last) * 2.0)
  report = report_of(Logged { ..log, outlet }.without(F64(last + 1), F64(last + 6)))
  expect report.recovery == 1.0 and report.first_gap == wanted
}

test "only time after the pour counts toward a gap" {
  log = plain_log()
  (poured_at, wanted) = each((-5.0, none), (-5.5, some(4)))
  waited = Logged {
    ..log,
    time: log.time.map(hour => if hour < 0.0 { 100.0 * hour } else { hour }),
  }

  expect analyze(waited.readings(), Settings { ..settings, poured_at }).first_gap == wanted
}

test "a gap that hides all of the outlet's salt is named too" {
  report = report_of(plain_log().without(5.0, 80.0))
  expect report.verdict == :too_little_salt and report.first_gap == 9
}

test "a bed with 9% early isn't told that it has a shortcut because its log stopped early" {
  report = report_of(plain_log(9.0).without(75.0, 200.0))
  expect report.verdict == :too_close
  expect is_about(report.early_share, 0.106)
}

test "an early share that's inside the caller's margin is too close to call" {
  (early, thresholds, wanted) = each(
    (7.0, Thresholds {}, Verdict.no_shortcut),
    (9.0, Thresholds {}, Verdict.too_close),
    (12.0, Thresholds {}, Verdict.too_close),
    (13.0, Thresholds {}, Verdict.shortcut),
    (9.0, Thresholds { margin: 0.0 }, Verdict.no_shortcut),
    (12.0, Thresholds { margin: 0.0 }, Verdict.shortcut),
    (9.0, Thresholds { max_early_share: 0.2, margin: 0.5 }, Verdict.no_shortcut),
    (11.0, Thresholds { max_early_share: 0.2, margin: 0.5 }, Verdict.too_close),
    (29.0, Thresholds { max_early_share: 0.2, margin: 0.5 }, Verdict.too_close),
    (31.0, Thresholds { max_early_share: 0.2, margin: 0.5 }, Verdict.shortcut),
  )

  report = report_of(plain_log(early), thresholds)
  expect report.verdict == wanted and is_about(report.early_share, early / 100.0)
}

test "a gap is named ahead of a close call" {
  expect report_of(plain_log(9.0).without(21.0, 25.0)).verdict == :gap_in_log
}

// Returns the plain log with dry probes at hours -4 to -2, while the meter shows a flow.
fn dry_at(flow: F64) -> Logged {
  log = plain_log()
  Logged {
    ..log,
    inlet: during(log.inlet, -4, -2, 0.0),
    outlet: during(log.outlet, -4, -2, 0.0),
    flow: during(log.flow, -4, -2, flow),
  }
}

test "dry probes aren't the background when the meter shows a trickle" {
  report = report_of(dry_at(0.04))
  expect report.inlet_background == 5.0 and report.outlet_background == 7.0
  expect report == report_of(plain_log())
}

test "a twentieth of the mean flow is no trickle" {
  report = report_of(dry_at(0.05))
  expect report.inlet_background == 0.0 and report.outlet_background == 0.0
}

test "a log with only a trickle before the pour has no background" {
  log = plain_log()
  expect report_of(Logged { ..log, flow: during(log.flow, -4, -1, 0.04) }) fails :no_background
}

test "a late rise at the outlet stays in the spread, and out of the mean stay" {
  log = plain_log()
  report = report_of(Logged { ..log, outlet: during(log.outlet, 181, 195, 7.4) })
  expect (report.mean_stay - 50.4).abs() < 1.0 and (report_of(log).mean_stay - 50.4).abs() < 1.0
  expect is_about(report.recovery, 1.06)
  expect is_about(1.0 - spread.share_before(report.bands, 150.0), 0.057)
}

test "a bed that holds five times what it was said to keeps its mean stay" {
  report = analyze(plain_log().readings(), Settings { ..settings, bed_volume: 10.0 })
  expect (report.mean_stay - 50.4).abs() < 1.0
}

test "a log that ends at the pour, or before it, has too few readings" {
  log = plain_log().without(each(1.0, 0.0), 200.0)
  expect report_of(log) fails :too_few_readings
}

test "a whole log whose meter shows 0 from the pour onward has no flow" {
  log = plain_log()
  expect report_of(Logged { ..log, flow: during(log.flow, 0, 200, 0.0) }) fails :no_flow
}

import random
import ./helpers { no_margin, report_of }
import ./plain { is_about, plain_log }
import ./reedbed { verdict_text }
import ./simulated {
  Flow, Logged, Logger, Route, Trial, bed_with, healthy, true_share_before, with_shortcut,
}

fn by_default(recovery: F64, misfit: F64, early_share: F64) -> Verdict {
  default_thresholds()
    .verdict(Evidence { recovery, fitted_recovery: 1.0, misfit, outlet_lead: -0.5, early_share })
}

test by_default {
  1.0, 0.0, 0.075     => :no_shortcut
  1.0, 0.0, 0.0751    => :too_close
  1.0, 0.0, 0.125     => :too_close
  1.0, 0.0, 0.1251    => :shortcut
  0.799, 0.0, 0.1     => :too_little_salt
  1.201, 0.0, 0.1     => :too_much_salt
  1.0, 0.501, 0.1     => :poor_fit
  0.8, 0.5, 0.0       => :no_shortcut
  1.2, 0.5, 1.0       => :shortcut
  0.799, 0.0, 0.0     => :too_little_salt
  0.799, 0.9, 1.0     => :too_little_salt
  -1.0, 0.0, 1.0      => :too_little_salt
  F64.nan(), 0.0, 0.0 => :too_little_salt
  1.201, 0.0, 0.0     => :too_much_salt
  1.0, 0.501, 0.0     => :poor_fit
  1.0, F64.nan(), 0.0 => :poor_fit
}

test "a fit that makes up salt, or loses it, gives no verdict" {
  fitted_recovery = each(0.799, 1.201, F64.nan())
  evidence = Evidence {
    recovery: 1.0,
    fitted_recovery,
    misfit: 0.0,
    outlet_lead: -0.5,
    early_share: 0.0,
  }

  expect default_thresholds().verdict(evidence) == :poor_fit
}

test "salt that the fit made up can cost a bed its pass, and changes no other verdict" {
  (recovery, fitted_recovery, early_share, with_no_margin, with_margin) = each(
    (1.0, 1.0, 0.1, Verdict.no_shortcut, Verdict.too_close),
    (1.0, 1.0, 0.101, Verdict.shortcut, Verdict.too_close),
    (1.0, 1.15, 0.075, Verdict.no_shortcut, Verdict.no_shortcut),
    (0.8, 1.15, 0.075, Verdict.poor_fit, Verdict.poor_fit),
    (1.0, 1.15, 0.086, Verdict.no_shortcut, Verdict.too_close),
    (1.0, 1.15, 0.088, Verdict.poor_fit, Verdict.poor_fit),
    (0.85, 1.0, 0.086, Verdict.poor_fit, Verdict.poor_fit),
    (1.0, 1.15, 0.101, Verdict.shortcut, Verdict.too_close),
    (1.0, 0.85, 0.1, Verdict.no_shortcut, Verdict.too_close),
    (1.0, 0.85, 0.101, Verdict.shortcut, Verdict.too_close),
  )

  evidence = Evidence { recovery, fitted_recovery, misfit: 0.0, outlet_lead: -0.5, early_share }
  expect Thresholds { margin: 0.0 }.verdict(evidence) == with_no_margin
  expect default_thresholds().verdict(evidence) == with_margin
}

// The recovery and the misfit of whole logs.

test "a log that stops too soon gets no verdict, even with a shortcut in plain sight" {
  report = report_of(Trial { routes: with_shortcut(0.25), hours: each(0.5, 20.0, 60.0) }.run())
  expect report.verdict == :too_little_salt
}

test "an outlet that loses salt gets a verdict only down to the threshold" {
  log = Trial { routes: healthy }.run()
  (kept, wanted) = each(
    (0.0, Verdict.too_little_salt),
    (0.79, Verdict.too_little_salt),
    (0.81, Verdict.no_shortcut),
    (1.3, Verdict.too_much_salt),
  )

  report = report_of(Logged { ..log, outlet: log.outlet.map(value => value * kept) })
  expect report.verdict == wanted and (report.recovery - kept).abs() < 0.001
}

test "the caller's limits on the recovery count, whether they're tighter or looser" {
  log = Trial { routes: healthy }.run()
  (kept, thresholds, wanted) = each(
    (0.9, Thresholds { min_recovery: 0.95 }, Verdict.too_little_salt),
    (0.6, Thresholds { min_recovery: 0.5 }, Verdict.no_shortcut),
    (1.1, Thresholds { max_recovery: 1.05 }, Verdict.too_much_salt),
    (1.5, Thresholds { max_recovery: 2.0 }, Verdict.no_shortcut),
    (40.0, Thresholds { max_recovery: F64.infinity() }, Verdict.no_shortcut),
  )

  scaled = Logged { ..log, outlet: log.outlet.map(value => value * kept) }
  report = report_of(scaled, thresholds: thresholds)
  expect report.verdict == wanted
  expect (report.recovery / kept - 1.0).abs() < 0.001
  expect (report.fitted_recovery / kept - 1.0).abs() < 0.001
}

test "noise alone gets no verdict" {
  log = Trial { routes: healthy, pour_hours: 0.0, noise: 1.0, seed: each(0..40) }.run()
  report = report_of(log) catch :no_salt_at_inlet { return }
  expect report.verdict is not :too_close | :shortcut | :no_shortcut
}

test "the misfit is what no delay explains, and the caller's limit on it counts" {
  (stray, max_misfit, wanted) = each(
    (0.25, 0.5, Verdict.no_shortcut),
    (0.25, 0.3, Verdict.poor_fit),
    (1.0, 0.5, Verdict.poor_fit),
    (1.0, 0.9, Verdict.no_shortcut),
  )

  // A bell of salt takes 40 hours to cross. Before it enters, the outlet has a rise and a dip of
  // the same shape. They cancel in the recovery, so only the misfit shows them.
  time = List.filled_by(200, i => F64(i - 1))
  log = Logged {
    time,
    inlet: time.map(hour => bell(hour - 80.0)),
    outlet: time.map(hour => bell(hour - 120.0) + stray * (bell(hour - 20.0) - bell(hour - 50.0))),
    flow: List.filled(200, 1.0),
  }

  report = report_of(log, thresholds: Thresholds { max_misfit })
  unexplained = 2.0 * stray * stray
  expect (report.misfit - (unexplained / (1.0 + unexplained)).sqrt()).abs() < 0.005
  expect report.verdict == wanted
}

fn bell(hours: F64) -> F64 { (-hours * hours / 18.0).exp() }

// The early share's threshold, and the margin around it.

test "the caller's thresholds are the ones that count" {
  log = Trial { routes: healthy }.run()
  thresholds = Thresholds { early_fraction: 0.8, max_early_share: 0.2, margin: 0.0 }
  report = report_of(log, thresholds: thresholds)
  expect report.verdict == :shortcut
  expect (report.early_share - true_share_before(healthy, 40.0)).abs() < 0.001
}

test "an early share that's inside the caller's margin is too close to call" {
  (early, thresholds, wanted) = each(
    (7.0, Thresholds {}, Verdict.no_shortcut),
    (9.0, Thresholds {}, Verdict.too_close),
    (12.0, Thresholds {}, Verdict.too_close),
    (13.0, Thresholds {}, Verdict.shortcut),
    (9.0, Thresholds { margin: 0.0 }, Verdict.no_shortcut),
    (12.0, Thresholds { margin: 0.0 }, Verdict.shortcut),
    (9.0, Thresholds { max_early_share: 0.2, margin: 0.5 }, Verdict.no_shortcut),
    (11.0, Thresholds { max_early_share: 0.2, margin: 0.5 }, Verdict.too_close),
    (29.0, Thresholds { max_early_share: 0.2, margin: 0.5 }, Verdict.too_close),
    (31.0, Thresholds { max_early_share: 0.2, margin: 0.5 }, Verdict.shortcut),
  )

  report = report_of(plain_log(early), thresholds: thresholds)
  expect report.verdict == wanted and is_about(report.early_share, early / 100.0)
}

test "a bed with 9% early isn't told that it has a shortcut because its log stopped early" {
  report = report_of(plain_log(9.0).without(75.0, 200.0))
  expect report.verdict == :too_close
  expect is_about(report.early_share, 0.106)
}

test "no bed near the threshold gets the wrong verdict, wherever its log stops" (
  seed: u32,
  flow: Flow,
) {
  var rng = random.new(seed)
  routes = bed_with(50.0, 0.07 + 0.05 * rng.float(), 0.1 + 0.2 * rng.float(), rng.between(6, 30))
  log = Trial { routes, flow, hours: 100.0 }.run()
  wrong: Verdict = if true_share_before(routes, 25.0) > 0.1 { :no_shortcut } else { :shortcut }

  // The log stops once 60 to 80 have flowed, with up to a quarter of the salt still inside.
  var to_flow = 60.0 + 20.0 * rng.float(), end = log.time.partition_point(hour => hour < 0.0)
  while to_flow > 0.0 {
    to_flow -= log.flow[end] * 0.25
    end += 1
  }

  stopped = log.without(log.time[end], 100.0)
  expect report_of(stopped).verdict != wrong
}

// Salt that the fit makes up doesn't get a bad bed passed.

// A bed passes most easily with no margin.
fn can_pass(log: Logged) -> Bool {
  report_of(log, thresholds: no_margin).verdict == :no_shortcut
}

test "a swinging background in a long log doesn't hide a shortcut" {
  log = Trial { routes: with_shortcut(0.12), hours: 1200.0 }.run()
  swing = each(0.5, 1.0, 1.5, 2.0, 3.0)
  outlet = List.filled_by(log.time.size, i => {
    log.outlet[i] + swing * (log.time[i] / 24.0 * 6.283).sin()
  })

  expect not can_pass(Logged { ..log, outlet })
}

test "a bypass of 11% isn't passed when the rest of the water comes out all at once" {
  time = List.filled_by(500, i => F64(i - 10) / 4.0)
  var inlet = List.filled(500, 0.0), outlet = List.filled(500, 0.0)
  inlet[10] = 1.0
  outlet[10] = 0.11
  outlet[290] = 0.89

  expect not can_pass(Logged { time, inlet, outlet, flow: List.filled(500, 1.0) })
}

test "a shortcut of 11.5% isn't passed when the outlet's background swings each day" {
  routes = with_shortcut(0.11)
  expect true_share_before(routes, 25.0) > 0.115

  log = Trial { routes, hours: 480.0 }.run()
  outlet =
    List.filled_by(log.time.size, i => { log.outlet[i] - 2.0 * (log.time[i] / 24.0 * 6.283).sin() })

  expect not can_pass(Logged { ..log, outlet })
}

test "no bed with 11% of its water well before the limit is passed" (seed: u32) {
  var rng = random.new(seed)

  // A sharp main peak and a swinging background each lead the fit to make up salt.
  routes: List<Route> = [
    Route { part: 0.11, volume: 0.11 * (2.0 + 6.0 * rng.float()), tanks: rng.between(6, 30) },
    Route { part: 0.89, volume: 0.89 * (50.0 + 50.0 * rng.float()), tanks: rng.between(30, 200) },
  ]

  hours = 24.0 * F64(rng.between(8, 30))
  log = Trial { routes, hours }.read_by(Logger { minutes_apart: 15, late: 7 })
  swing = 3.0 * rng.float()
  phase = 6.283 * rng.float()
  outlet = List.filled_by(log.time.size, i => {
    log.outlet[i] + swing * (log.time[i] / 24.0 * 6.283 + phase).sin()
  })

  expect report_of(Logged { ..log, outlet }, thresholds: no_margin).verdict != :no_shortcut
}

// The technician reads these words, and may never see the verdict itself.
test verdict_text {
  :too_little_salt => "no verdict: too little salt was recovered"
  :too_much_salt   => "no verdict: more salt came out than went in"
  :gap_in_log      => "no verdict: the log has a gap"
  :poor_fit        => "no verdict: no spread of delays explains the outlet"
  :too_gradual     => "no verdict: the salt went in too gradually"
  :too_close       => "no verdict: too close to call"
  :shortcut        => "the water has found a shortcut"
  :no_shortcut     => "no shortcut was found"
}

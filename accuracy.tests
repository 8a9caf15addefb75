// How close the report comes to the truth when the probes read at single instants. README.md
// quotes these figures.

import random
import ./helpers { doses_of, no_margin, report_of }
import ./reedbed { Report }
import ./simulated {
  Flow, Logged, Logger, Route, Trial, bed_with, true_share_before, with_shortcut,
}
import ./verdict { Verdict }

fn report_by_logger(trial: Trial, logger: Logger, bed_volume: F64) -> Report {
  log = Trial { ..trial, hours: 5.0 * bed_volume + trial.pour_hours }.read_by(logger)
  report_of(log, thresholds: no_margin, bed_volume: bed_volume)
}

const peak_flow = 4.0

test "the early share's error, by the bed's size and where its shortcut comes out" {
  // The bed's volume, and the error for a shortcut that's well before the limit for early water,
  // one that's across it, and a sharp one that's just before it.
  (volume, clear, across, sharp) =
    each((12.0, 0.035, 0.05, 0.1), (50.0, 0.002, 0.012, 0.03), (200.0, 0.003, 0.003, 0.01))

  (stay, tanks, tolerance) = each(
    (0.16, 6, clear),
    (0.45, 30, across),
    (0.5, 30, across),
    (0.55, 30, across),
    (0.47, 200, sharp),
  )
  routes = bed_with(volume, 0.25, stay, tanks)
  trial = Trial { routes, flow: each(Flow.all), pour_hours: each(1.0, 30.0) }
  report = report_by_logger(trial, Logger { minutes_apart: 15, late: each(0, 7, 14) }, volume)

  expect report.verdict is :shortcut | :no_shortcut
  expect (report.early_share - true_share_before(routes, volume / 2.0)).abs() < tolerance

  // The pour's ends are only known to half a reading.
  expect (report.mean_stay * report.mean_flow - volume).abs() < 1.01 * peak_flow * 0.25 / 2.0
}

test "a bed that's a point and a half from the threshold gets the right verdict with no margin" {
  // About half of this shortcut's water is early.
  (part, truth, wanted) =
    each((0.152, 0.085, Verdict.no_shortcut), (0.213, 0.115, Verdict.shortcut))
  routes = bed_with(50.0, part, 0.5, 30)
  expect (true_share_before(routes, 25.0) - truth).abs() < 0.001

  trial = Trial { routes, flow: each(Flow.all), pour_hours: each(1.0, 30.0) }
  expect report_by_logger(trial, Logger { minutes_apart: 15, late: each(0, 7, 14) }, 50.0).verdict
    == wanted
}

test "any bed's delays are right to within the water between two readings" (seed: u32, flow: Flow) {
  var rng = random.new(seed)
  volume = 10.0 + 90.0 * rng.float()
  routes = bed_with(volume, 0.01 + 0.4 * rng.float(), 0.1 + 0.7 * rng.float(), rng.between(2, 60))
  minutes_apart = rng.between(3, 10)
  trial = Trial { routes, flow, pour_hours: 1.0 + 10.0 * rng.float() }
  logger = Logger { minutes_apart, late: rng.below(minutes_apart) }
  report = report_by_logger(trial, logger, volume)

  slack = peak_flow * F64(minutes_apart) / 60.0 + volume / 50.0
  expect report.early_share > true_share_before(routes, volume / 2.0 - slack) - 0.02
  expect report.early_share < true_share_before(routes, volume / 2.0 + slack) + 0.02

  // If the readings miss much of the pour, the salt rightly doesn't add up.
  if (part_of_pour_seen(trial, logger) - 1.0).abs() < 0.08 {
    expect report.verdict is :shortcut | :no_shortcut
  }
}

fn part_of_pour_seen(trial: Trial, logger: Logger) -> F64 {
  poured_water(trial, logger) / poured_water(trial, Logger { minutes_apart: 1, late: 0 })
}

fn poured_water(trial: Trial, logger: Logger) -> F64 {
  log = Trial { ..trial, hours: trial.pour_hours }.read_by(logger)
  var water = 0.0
  for i, hour in log.time {
    if hour >= 0.0 { water += log.flow[i] * F64(logger.minutes_apart) / 60.0 }
  }

  water
}

test "a pour whose end falls between two readings, as a storm begins, gets no verdict" {
  trial = Trial { routes: bed_with(35.0, 0.25, 0.16, 6), flow: :storm, pour_hours: 3.14 }
  logger = Logger { minutes_apart: 10, late: 9 }
  report = report_by_logger(trial, logger, 35.0)
  expect report.verdict == :too_much_salt
  expect (report.recovery * part_of_pour_seen(trial, logger) - 1.0).abs() < 0.001
}

test "a pour that's too quick for the logger gets no verdict" {
  trial = Trial { routes: with_shortcut(0.25), pour_hours: 0.1 }
  expect report_by_logger(trial, Logger { minutes_apart: 15, late: 3 }, 50.0).verdict
    == :too_little_salt
  expect report_by_logger(
    trial,
    Logger { minutes_apart: 15, late: 10 },
    50.0,
  ) fails :no_salt_at_inlet
}

test "the mean stay's error in a noisy log, by the log's length" {
  hours = each(200.0, 500.0, 1200.0)
  var worst = 0.0
  for seed in 0..40 {
    log = Trial { routes: with_shortcut(0.25), hours, noise: 1.0, seed }.run()
    report = report_of(log)
    if report.verdict is :shortcut | :no_shortcut {
      worst = max(worst, (report.mean_stay / 50.0 - 1.0).abs())
    }
  }

  expect 0.0 < worst < 0.05
}

test "a bed that's mixed like one tank has a long tail, so its mean stay is 16% short" {
  routes = [Route { part: 1.0, volume: 50.0, tanks: 1 }]
  report = report_by_logger(Trial { routes }, Logger { minutes_apart: 15, late: 7 }, 50.0)
  expect (report.mean_stay / 50.0 - 0.84).abs() < 0.005
}

test "any bed's mean stay is right to a tenth, however long its noisy log goes on" (
  seed: u32,
  flow: Flow,
) {
  var rng = random.new(seed)

  // The water stays for between half of the nominal stay and twice it.
  volume = 25.0 + 75.0 * rng.float()
  routes = bed_with(volume, 0.01 + 0.3 * rng.float(), 0.1 + 0.5 * rng.float(), rng.between(2, 30))
  log = Trial { routes, flow, hours: 300.0 + 900.0 * rng.float(), noise: 0.3, seed }.run()
  report = report_of(log)
  expect (report.mean_stay * report.mean_flow / volume - 1.0).abs() < 0.1
}

test "a weighed dose needs no inlet probe, even if it's tipped in between two readings" {
  (part, wanted) = each((0.01, Verdict.no_shortcut), (0.25, Verdict.shortcut))
  routes = with_shortcut(part)
  pour_hours = each(5.0 / 60.0, 1.0, 30.0)
  trial = Trial { routes, flow: each(Flow.all), pour_hours, hours: 280.0 }
  log = Logged { ..trial.read_by(Logger { minutes_apart: 15, late: each(0, 7, 14) }), inlet: [] }

  report = report_of(log, doses_of(trial))
  expect report.verdict == wanted
  expect (report.early_share - true_share_before(routes, 25.0)).abs() < 0.003

  // The storm's end is only known to half a reading, and the outlet is near its peak then.
  expect (report.recovery - 1.0).abs() < if trial.flow == :storm { 0.01 } else { 0.002 }
  expect (report.mean_stay * report.mean_flow - 50.0).abs() < 1.01 * peak_flow * 0.25 / 2.0
}

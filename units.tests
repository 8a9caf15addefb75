// Any units will do, but a bed's volume and a flow that are in different ones are refused.

import random
import ./doses { Dose }
import ./helpers { at_once, doses_of, report_of }
import ./plain { at, is_about, plain_log, steady, usual }
import ./simulated { Flow, Logged, Logger, Trial, bed_with, healthy, with_shortcut }
import ./verdict { Thresholds }

test "times are in the log's unit" {
  report = report_of(Trial { routes: healthy }.run())
  expect report.mean_flow == 1.0 and report.nominal_stay == 50.0 and report.early_before == 25.0
}

test "the units, the clock's zero and the backgrounds don't change the shares" {
  log = Trial { routes: with_shortcut(0.25), flow: :storm }.run()
  scale = each(1e-200, 1e200)
  other = Logged {
    time: log.time.map(hour => 1.8e9 + hour * 3600.0),
    flow: log.flow.map(flow => flow / 3.6),
    inlet: log.inlet.map(value => (value + 900.0) * scale),
    outlet: log.outlet.map(value => (value - 70.0) * scale),
  }

  in_hours = report_of(log)
  report = report_of(other, bed_volume: 50_000.0, poured_at: 1.8e9)
  expect (report.early_share - in_hours.early_share).abs() < 1e-6
  expect (report.mean_stay / 3600.0 - in_hours.mean_stay).abs() < 1e-4
}

test "a log isn't refused for the size of its units" {
  log = Trial { routes: with_shortcut(0.25) }.run()
  hour = each(1e-200, 1.0, 1e200)
  volume = each(1e-50, 1e50)
  other = Logged {
    ..log,
    time: log.time.map(time => time * hour),
    flow: log.flow.map(flow => flow * volume / hour),
  }

  report = report_of(other, bed_volume: 50.0 * volume)
  expect report.verdict == :shortcut and (report.mean_stay / hour - 50.0).abs() < 0.1
}

test "an outlet probe in a far smaller unit gets a report that shows it" {
  log = Trial { routes: healthy }.run()
  report = report_of(Logged { ..log, outlet: log.outlet.map(value => value * 1e9) })
  expect report.verdict == :too_much_salt and (report.recovery / 1e9 - 1.0).abs() < 0.001
}

test "a flow in liters with a bed in cubic meters is refused" {
  log = Trial { routes: healthy }.run()
  expect report_of(Logged { ..log, flow: log.flow.map(flow => flow * 1000.0) }) fails :log_too_long
}

test "a bed volume in liters, with a flow in cubic meters, is refused" {
  log = plain_log(0.0)
  bed_volume = each(50_000.0, 2010.0)
  expect report_of(log, bed_volume: bed_volume) fails :out_too_soon
  expect report_of(Logged { ..log, inlet: [] }, [usual], bed_volume: bed_volume) fails :out_too_soon
}

test "a tenth of a bed volume is enough for a report" {
  report = report_of(plain_log(0.0), bed_volume: each(2000.0, 2005.0))
  expect report.verdict == :shortcut and is_about(report.early_share, 1.0)
}

test "a log that stops before the salt is out isn't blamed on its units" {
  expect report_of(plain_log(0.0).without(4.0, 200.0)).verdict == :too_little_salt
}

test "it's the caller's minimum that the recovery has to reach, and too much salt reaches it" {
  log = Logged { ..plain_log(0.0), inlet: [] }
  thresholds = Thresholds { min_recovery: 0.5 }
  doses = [Dose { ..usual, amount: each(200.0, 10.0) }]
  expect report_of(log, doses, thresholds: thresholds, bed_volume: 50_000.0) fails :out_too_soon
  expect report_of(
    log,
    [Dose { ..usual, amount: 201.0 }],
    thresholds: thresholds,
    bed_volume: 50_000.0,
  ).verdict == :too_little_salt
}

test "water that flowed before the first reading counts toward that tenth" {
  // The readings after the pour stand for just 2.5 of this bed's 50.
  log = Logged {
    time: [-1.0, 40.0, 41.0, 42.0],
    inlet: [],
    outlet: [7.0, 7.0, 107.0, 7.0],
    flow: List.filled(4, 1.0),
  }

  report = report_of(log, [usual])
  expect report.verdict == :gap_in_log and report.first_gap == 1
}

test "every other refusal is named ahead of the units" {
  log = plain_log(0.0)
  expect report_of(log, [usual, at_once(1.0, 201.0)], bed_volume: 50_000.0) fails :bad_dose(1)

  // This inlet is too faint for the fit.
  faint = at(steady(0.0), 1, 1e-150)
  expect report_of(Logged { ..log, inlet: faint }, bed_volume: 50_000.0) fails :out_of_range
}

test "no bed gets a report if its volume and its flow are a thousandfold apart in units" (
  seed: u32,
  flow: Flow,
) {
  var rng = random.new(seed)
  volume = 10.0 + 40.0 * rng.float()
  routes = bed_with(volume, 0.01 + 0.3 * rng.float(), 0.1 + 0.5 * rng.float(), rng.between(2, 30))
  trial = Trial {
    routes,
    flow,
    pour_hours: F64(rng.between(1, 10)),
    hours: volume * (4.0 + 4.0 * rng.float()),
  }

  log = trial.read_by(Logger { minutes_apart: 15, late: 7 })
  doses: List<Dose> = if rng.chance(0.5) { doses_of(trial) } else { [] }

  bed_volume = volume * [1000.0, 0.001][rng.below(2)]
  expect report_of(log, doses, bed_volume: bed_volume) fails :out_too_soon | :log_too_long
}

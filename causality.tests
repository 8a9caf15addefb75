// Water never leaves before it enters. inlet_check.tests has swapped probes beside doses.

import random
import ./helpers { at_once, no_margin, report_of, worst_error }
import ./plain { one_probe }
import ./simulated { Flow, Logged, Logger, Route, Trial, bed_with, healthy, with_shortcut }

test "salt that has all left before any enters gets no share and no verdict" {
  // The two peaks are from a tenth of a bed volume apart to nearly two, and the recovery is 100%.
  time = List.filled_by(200, i => F64(i - 1))
  var inlet = List.filled(200, 40.0), outlet = List.filled(200, 55.0)
  inlet[100] += 8.0
  outlet[each(2, 50, 94)] += 8.0

  report = report_of(Logged { time, inlet, outlet, flow: List.filled(200, 1.0) })
  expect report.recovery == 1.0 and report.misfit == 1.0 and report.verdict == :poor_fit
  expect report.bands.all(band => band.share == 0.0)
}

test "no salt leaves before its dose goes in" {
  report = report_of(one_probe(), [at_once(100.0, each(100.0, 200.0))])
  expect report.verdict == :poor_fit and report.bands.all(band => band.share == 0.0)
}

test "swapped probes get no verdict, since water can't leave before it enters" {
  log = Trial { routes: each(healthy, with_shortcut(0.25)) }.run()
  expect report_of(Logged { ..log, inlet: log.outlet, outlet: log.inlet }).verdict == :poor_fit
}

test "swapped probes get no verdict in a noisy log either" {
  routes = each(healthy, with_shortcut(0.25))
  log = Trial { routes, flow: :daily, noise: 1.0, seed: each(0..10) }.run()
  report = report_of(Logged { ..log, inlet: log.outlet, outlet: log.inlet })
  expect report.verdict is not :too_close | :shortcut | :no_shortcut and report.misfit > 0.99
}

test "swapped probes get no verdict when the salt is dripped in for three days" {
  log = Trial { routes: [Route { part: 1.0, volume: 8.0, tanks: 14 }], pour_hours: 72.0 }.run()
  expect report_of(log, bed_volume: 8.0).verdict == :no_shortcut

  swapped = Logged { ..log, inlet: log.outlet, outlet: log.inlet }
  expect report_of(swapped, bed_volume: 8.0).verdict == :poor_fit
}

test "any bed gets a verdict with its probes the right way round, and none with them swapped" (
  seed: u32,
  flow: Flow,
) {
  var rng = random.new(seed)

  // As little as a third of the bed is in use, and the pour lasts for up to 20 bed volumes.
  in_use = 4.0 + 8.0 * rng.float()
  routes = bed_with(in_use, 0.01 + 0.6 * rng.float(), 0.1 + 0.7 * rng.float(), rng.between(1, 30))
  pour_hours = 4.0 + 236.0 * rng.float().powi(2)
  trial = Trial { routes, flow, pour_hours, hours: pour_hours + 100.0, noise: 0.1, seed }
  read = trial.read_by(Logger { minutes_apart: 5, late: 2 })

  // The probes may be calibrated differently.
  gain = 0.88 + 0.24 * rng.float()
  log = Logged { ..read, outlet: read.outlet.map(value => value * gain) }
  expect report_of(log, thresholds: no_margin, bed_volume: 12.0).verdict is :shortcut | :no_shortcut

  swapped = Logged { ..log, inlet: log.outlet, outlet: log.inlet }
  expect report_of(swapped, thresholds: no_margin, bed_volume: 12.0).verdict is not :shortcut
    | :no_shortcut
}

test "a pipe straight across the bed is a shortcut, and isn't taken for swapped probes" {
  trial = Trial { routes: healthy, flow: each(Flow.all), pour_hours: each(1.0, 30.0, 150.0) }
  outlet = Trial { ..trial, noise: 0.1, seed: each(0..5) }.run().inlet
  report = report_of(Logged { ..trial.run(), outlet })
  expect report.verdict == :shortcut and report.early_share > 0.99
}

test "a first pour that has left before a second one enters isn't taken for swapped probes" {
  log = Trial { routes: healthy, hours: 300.0 }.run()
  size = each(0.25, 1.0, 4.0)
  twice = Logged {
    ..log,
    inlet: with_second_dose(log.inlet, size),
    outlet: with_second_dose(log.outlet, size),
  }

  report = report_of(twice)
  expect report.verdict == :no_shortcut and worst_error(report, healthy) < 0.003
}

// Repeats a probe's curve 150 hours later.
fn with_second_dose(probe: [F64], size: F64) -> List<F64> {
  List.filled_by(probe.size, i => probe[i] + size * (probe[max(i - 600, 0)] - probe[0]))
}

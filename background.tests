// What a probe shows during a trickle is no part of its background.

import random
import ./helpers { report_of }
import ./plain { during, first_hour, plain_log }
import ./simulated { Flow, Logged, Trial, healthy }

// Returns the plain log with dry probes at hours -4 to -2, while the meter shows a flow.
fn dry_at(flow: F64) -> Logged {
  log = plain_log()
  Logged {
    ..log,
    inlet: during(log.inlet, first_hour, -2, 0.0),
    outlet: during(log.outlet, first_hour, -2, 0.0),
    flow: during(log.flow, first_hour, -2, flow),
  }
}

test "dry probes aren't the background when the meter shows a trickle" {
  report = report_of(dry_at(0.04))
  expect report.inlet_background == 5.0 and report.outlet_background == 7.0
  expect report == report_of(plain_log())
}

test "a twentieth of the mean flow is no trickle" {
  report = report_of(dry_at(0.05))
  expect report.inlet_background == 0.0 and report.outlet_background == 0.0
}

test "a log with only a trickle before the pour has no background" {
  log = plain_log()
  expect report_of(Logged {
    ..log,
    flow: during(log.flow, first_hour, -1, 0.04),
  }) fails :no_background
}

test "a healthy bed passes though its probes are dry, and its meter trickles, between batches" {
  log = Trial { routes: healthy, flow: :batches }.run()

  // Both ends have the same background, so the salt adds up even if that's taken to be 0.
  var dry = Logged { ..log, outlet: log.outlet.map(value => value - 15.0) }
  for i, flow in log.flow {
    if flow > 0.0 { continue }
    dry.inlet[i] = 0.0
    dry.outlet[i] = 0.0
    dry.flow[i] = 0.001
  }

  expect report_of(dry).verdict == :no_shortcut
}

test "what a probe shows during a trickle before the pour changes nothing" (seed: u32, flow: Flow) {
  var rng = random.new(seed)
  log = Trial { routes: healthy, flow, hours: 100.0, noise: 0.1, seed }.run()
  trickle = report_of(log).mean_flow / 20.0

  // The first reading is left wet, and the other 95 before the pour may each be dry.
  var stopped = copy log, trickling = copy log
  for i in 1..96 {
    if rng.chance(0.3) { continue }
    stopped.flow[i] = 0.0
    trickling.flow[i] = 0.999 * trickle * rng.float()
    trickling.inlet[i] = 100.0 * rng.normal()
    trickling.outlet[i] = 100.0 * rng.normal()
  }

  expect report_of(trickling) == report_of(stopped)
}

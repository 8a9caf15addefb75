import ./helpers { report_of, worst_error }
import ./plain { is_about, plain_log }
import ./simulated { Flow, Logged, Trial, healthy, true_share_before, with_shortcut }

test "the plain log has a shortcut" {
  report = report_of(plain_log())
  expect report.verdict == :shortcut and report.first_gap is none
  expect is_about(report.early_share, 0.18) and is_about(report.recovery, 1.0)
}

test "a bed's true delays are found, however the flow changes and the salt is poured" {
  (routes, wanted) = each((healthy, Verdict.no_shortcut), (with_shortcut(0.25), Verdict.shortcut))
  report = report_of(Trial { routes, flow: each(Flow.all), pour_hours: each(0.25, 30.0) }.run())

  expect report.verdict == wanted
  expect worst_error(report, routes) < 0.003
  expect (report.early_share - true_share_before(routes, 25.0)).abs() < 0.001
  expect (report.recovery - 1.0).abs() < 0.001 and report.misfit < 0.005
  expect (report.fitted_recovery - 1.0).abs() < 0.001
  expect (report.mean_stay * report.mean_flow - 50.0).abs() < 0.1
  expect report.inlet_background == 40.0 and report.outlet_background == 55.0
}

test "the hours with no flow count toward the reported times" {
  // This bed is fed one hour in four, and gets as much water as a steady one.
  report = report_of(Trial { routes: healthy, flow: :batches }.run())
  expect (report.mean_flow - 1.0).abs() < 0.001
  expect (report.nominal_stay - 50.0).abs() < 0.05 and (report.early_before - 25.0).abs() < 0.05
  expect (report.mean_stay - 50.0).abs() < 0.1
}

test "noise of 3% of the peak moves the early share by little" (seed: u16) {
  routes = with_shortcut(0.25)
  report = report_of(Trial { routes, flow: :daily, noise: 1.0, seed }.run())
  expect report.verdict == :shortcut
  expect (report.early_share - true_share_before(routes, 25.0)).abs() < 0.04
}

test "a sharp peak is measured wherever it falls between two steps" {
  // A narrow pulse comes out unchanged, 30% of it about 10 hours later and the rest much later.
  // Past one bed volume the bands are wider than this pulse, which then counts for a bit too much.
  (delay, tolerance) = each((450, 0.01), (500, 0.025))
  poured = each(0, 3, 5, 8)
  late = each(0, 2, 5, 7)
  time = List.filled_by(1000, i => F64(i - 10) / 10.0)
  var inlet = List.filled(1000, 0.0), outlet = List.filled(1000, 0.0)
  inlet[10 + poured] = 1.0
  outlet[110 + poured + late] = 0.3
  outlet[10 + poured + delay] = 0.7

  report = report_of(Logged { time, inlet, outlet, flow: List.filled(1000, 1.0) })
  expect report.verdict == :shortcut and (report.early_share - 0.3).abs() < tolerance
}

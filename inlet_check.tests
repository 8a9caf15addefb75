// Beside doses, the inlet probe is only a check.

import random
import ./helpers { at_once, dose_of, report_of, short_batches }
import ./plain {
  Failures, at, dose_in, during, expect_plain, failing_lines, first_hour, is_about, last_hour,
  line_at, line_count, noisy_log, one_probe, plain_log, steady, usual,
}
import ./problem { BadReading }
import ./reedbed { Report }
import ./simulated { Logged }
import ./verdict { Verdict }

test "what the inlet probe saw is reported, and isn't believed over the dose" {
  log = plain_log()
  (inlet, wanted) = each(
    (log.inlet, 1.0),
    (during(log.inlet, 101, 160, 5.5), 1.3),
    (steady(5.0), 0.0),
    (during(log.inlet, 1, 1, 0.0), -0.05),
  )

  report = report_of(Logged { ..log, inlet }, [usual])
  expect_plain(report)
  expect report.seen_at_inlet is some(seen) and is_about(seen, wanted)
  expect report.inlet_background == 5.0
}

test "without doses, the inlet probe is still believed" {
  log = plain_log()
  report = report_of(Logged { ..log, inlet: during(log.inlet, 101, 160, 5.5) })
  expect report.verdict == :too_little_salt and is_about(report.recovery, 0.77)
  expect report.seen_at_inlet is none
  expect report_of(Logged { ..log, inlet: steady(5.0) }) fails :no_salt_at_inlet
}

test "swapped probes get no verdict with a dose either" {
  log = plain_log()
  inlet = log.outlet.map(value => value - 2.0)
  report = report_of(Logged { ..log, inlet, outlet: log.inlet.map(value => value + 2.0) }, [usual])
  expect report.verdict == :poor_fit and report.outlet_lead > 0.0
}

test "a probe that's behind the outlet only counts if it saw at least half of the dose" {
  (salt, wanted) = each((50.0, Verdict.poor_fit), (49.9, Verdict.shortcut))
  inlet = during(steady(5.0), 150, 150, 5.0 + salt)
  expect report_of(Logged { ..plain_log(), inlet }, [usual]).verdict == wanted
}

test "a probe that's ahead of the outlet doesn't excuse a dose that's behind it" {
  late = [at_once(100.0, 100.0)]
  report = report_of(plain_log(), late)
  expect report.verdict == :poor_fit and report.bands.all(band => band.share == 0.0)
  expect report.outlet_lead == report_of(one_probe(), late).outlet_lead
}

test "an inlet whose salt overflows is refused with a dose too" {
  log = plain_log()
  expect report_of(Logged { ..log, inlet: during(log.inlet, 1, 2, 1e308) }, [
    usual,
  ]) fails :out_of_range
}

test "with doses, an inlet probe can only change its own figures and the lead" (seed: u32) {
  var rng = random.new(seed)
  doses = [dose_of(70.0 + 70.0 * rng.float(), rng.float(), 1.0 + 3.0 * rng.float())]
  swing = [0.0, 1e-200, 1.0, 10.0, 1e200][rng.below(5)]
  log = plain_log(20.0 * rng.float())
  inlet = log.inlet.map(value => value + swing * rng.normal())

  report = report_of(Logged { ..log, inlet }, doses)
  alone = report_of(Logged { ..log, inlet: [] }, doses)
  expect alone == Report {
    ..report,
    verdict: alone.verdict,
    outlet_lead: alone.outlet_lead,
    inlet_background: 0.0,
    seen_at_inlet: none,
  }

  expect report.verdict == alone.verdict or report.verdict == :poor_fit and report.outlet_lead > 0.0
}

// A mark in the inlet alone then costs just that reading.

test "with doses, a mark in the inlet alone is no salt, and changes no share or recovery" {
  // Leaving these lines out would lose the whole shortcut, and make a gap.
  log = plain_log()
  mark = each(9999.0, F64.nan())
  inlet = during(during(log.inlet, first_hour, -2, mark), 5, 14, mark)
  report = report_of(Logged { ..log, inlet }, [usual], mark: mark)
  expect report
    == Report { ..report_of(one_probe(), [usual]), inlet_background: 5.0, seen_at_inlet: 1.0 }
}

test "with doses, a mark in the inlet doesn't excuse an impossible reading beside it" {
  base = plain_log()
  log = Logged { ..base, inlet: at(base.inlet, 60, 9999.0), flow: at(base.flow, 60, -1.0) }
  expect report_of(log, mark: 9999.0).lines_left_out == 1
  expect report_of(log, [usual], mark: 9999.0) fails :bad_reading(BadReading {
    column: :flow,
    index: line_at(60),
  })
}

test "with doses, an inlet probe that's marked too often to tell anything is done without" {
  // These leave it no lines, no background, one reading from the pour onward, and two with no flow.
  (from, to) = each((first_hour, last_hour), (first_hour, -1), (1, last_hour), (0, 198))
  base = plain_log()
  log = Logged { ..base, flow: during(base.flow, 199, last_hour, 0.0) }
  report =
    report_of(Logged { ..log, inlet: during(log.inlet, from, to, 9999.0) }, [usual], mark: 9999.0)
  expect_plain(report)
  expect report == report_of(Logged { ..log, inlet: [] }, [usual])
}

test "with doses, a mark in the inlet alone doesn't dry up a trickle" {
  base = plain_log()
  log = Logged {
    ..base,
    inlet: during(base.inlet, 20, 30, 9999.0),
    flow: during(base.flow, 20, 30, 0.04),
  }

  expect report_of(log, [usual], mark: 9999.0).mean_flow
    == report_of(Logged { ..log, inlet: [] }, [usual]).mean_flow
  expect report_of(log, mark: 9999.0).mean_flow < report_of(log, [usual], mark: 9999.0).mean_flow
}

fn expect_whole_dose_seen(report: Report) {
  expect report.seen_at_inlet is some(seen) and is_about(seen, 1.0)
  expect report.lines_left_out == 0
}

test "a mark in the inlet doesn't hide swapped probes" {
  log = plain_log(0.0)
  swapped = Logged { ..log, inlet: at(log.outlet, 1, 9999.0), outlet: log.inlet }
  report = report_of(swapped, [usual], mark: 9999.0)
  expect report.verdict == :poor_fit
  expect_whole_dose_seen(report)
}

test "an inlet probe that stops answering doesn't cost a good test its verdict" {
  log = plain_log()
  outlet = at(at(log.outlet, 0, 7.02), 2, 6.99)
  report = report_of(
    Logged { ..log, inlet: during(log.inlet, 4, last_hour, 9999.0), outlet },
    [usual],
    mark: 9999.0,
  )
  expect_plain(report)
  expect_whole_dose_seen(report)
}

test "an inlet reading doesn't stand for the marked ones beside it" {
  log = plain_log()
  report =
    report_of(Logged { ..log, inlet: during(log.inlet, 2, 40, 9999.0) }, [usual], mark: 9999.0)
  expect_plain(report)
  expect_whole_dose_seen(report)
}

test "with a dose, an inlet that's marked between short batches doesn't get a log refused" {
  doses = [dose_of(100.0, 0.01, 0.02)]
  report = report_of(short_batches(), doses, mark: 9999.0, bed_volume: 12.0)
  expect_plain(report, 11.0)
  expect_whole_dose_seen(report)
}

test "with doses, a marked inlet reading counts as one that's at the background" (seed: u32) {
  var rng = random.new(seed)
  period = rng.between(1, 4)
  var log = noisy_log(edit rng, period)
  if rng.chance(0.5) { log = Logged { ..log, inlet: log.outlet, outlet: log.inlet } }
  doses = [dose_in(log)]

  // The probe may stop for good too. It's always left enough to go on.
  var lines = failing_lines(edit rng)
  if rng.chance(0.5) {
    lines += List.filled_by(rng.below(line_count), i => line_at(last_hour - i))
  }

  spared = log.flow.find_where(flow => flow > 0.0) else panic("the log has some flow")
  lines.retain(line => line != spared and line != line_at(85) and line != line_at(97))

  var wet = List<F64>()
  for i in 0..line_at(0) {
    if log.flow[i] > 0.0 and not lines.has(i) { wet.push(log.inlet[i]) }
  }

  wet.sort()
  level = (wet[(wet.size - 1) / 2] + wet[wet.size / 2]) / 2.0
  failures = Failures { inlet: lines, outlet: [], flow: [] }
  mark = each(9999.0, F64.nan())
  expect report_of(failures.written(log, mark), doses, mark: mark)
    == report_of(failures.written(log, level), doses)
}

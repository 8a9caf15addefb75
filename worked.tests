// The owner's worked cases. Each is a change to one plain log, whose figures can be found by hand.

import ./helpers { report_of }
import ./plain { during, is_about, last_hour, plain_log }
import ./simulated { Logged }
import ./spread

test "the plain log has a shortcut" {
  report = report_of(plain_log())
  expect report.verdict == :shortcut and report.first_gap is none
  expect is_about(report.early_share, 0.18) and is_about(report.recovery, 1.0)
}

test "a late rise at the outlet stays in the spread, and out of the mean stay" {
  log = plain_log()
  report = report_of(Logged { ..log, outlet: during(log.outlet, 181, 195, 7.4) })
  expect (report.mean_stay - 50.4).abs() < 1.0 and (report_of(log).mean_stay - 50.4).abs() < 1.0
  expect is_about(report.recovery, 1.06)
  expect is_about(1.0 - spread.share_before(report.bands, 150.0), 0.057)
}

test "a bed that holds five times what it was said to keeps its mean stay" {
  report = report_of(plain_log(), bed_volume: 10.0)
  expect (report.mean_stay - 50.4).abs() < 1.0
}

test "a log that ends at the pour, or before it, has too few readings" {
  log = plain_log().without(each(1.0, 0.0), 200.0)
  expect report_of(log) fails :too_few_readings
}

test "a whole log whose meter shows 0 from the pour onward has no flow" {
  log = plain_log()
  expect report_of(Logged { ..log, flow: during(log.flow, 0, last_hour, 0.0) }) fails :no_flow
}

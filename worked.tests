// The owner's worked cases. Each is a change to one plain log, whose figures can be found by hand.

import ./helpers { at_once, report_of }
import ./plain { during, is_about, last_hour, one_probe, plain_log }
import ./simulated { Logged }
import ./spread
import ./verdict { Thresholds, Verdict }

test "the plain log has a shortcut" {
  report = report_of(plain_log())
  expect report.verdict == :shortcut and report.first_gap is none
  expect is_about(report.early_share, 0.18) and is_about(report.recovery, 1.0)
}

test "a bed with 9% early isn't told that it has a shortcut because its log stopped early" {
  report = report_of(plain_log(9.0).without(75.0, 200.0))
  expect report.verdict == :too_close
  expect is_about(report.early_share, 0.106)
}

test "an early share that's inside the caller's margin is too close to call" {
  (early, thresholds, wanted) = each(
    (7.0, Thresholds {}, Verdict.no_shortcut),
    (9.0, Thresholds {}, Verdict.too_close),
    (12.0, Thresholds {}, Verdict.too_close),
    (13.0, Thresholds {}, Verdict.shortcut),
    (9.0, Thresholds { margin: 0.0 }, Verdict.no_shortcut),
    (12.0, Thresholds { margin: 0.0 }, Verdict.shortcut),
    (9.0, Thresholds { max_early_share: 0.2, margin: 0.5 }, Verdict.no_shortcut),
    (11.0, Thresholds { max_early_share: 0.2, margin: 0.5 }, Verdict.too_close),
    (29.0, Thresholds { max_early_share: 0.2, margin: 0.5 }, Verdict.too_close),
    (31.0, Thresholds { max_early_share: 0.2, margin: 0.5 }, Verdict.shortcut),
  )

  report = report_of(plain_log(early), thresholds: thresholds)
  expect report.verdict == wanted and is_about(report.early_share, early / 100.0)
}

test "a late rise at the outlet stays in the spread, and out of the mean stay" {
  log = plain_log()
  report = report_of(Logged { ..log, outlet: during(log.outlet, 181, 195, 7.4) })
  expect (report.mean_stay - 50.4).abs() < 1.0 and (report_of(log).mean_stay - 50.4).abs() < 1.0
  expect is_about(report.recovery, 1.06)
  expect is_about(1.0 - spread.share_before(report.bands, 150.0), 0.057)
}

test "a bed that holds five times what it was said to keeps its mean stay" {
  report = report_of(plain_log(), bed_volume: 10.0)
  expect (report.mean_stay - 50.4).abs() < 1.0
}

test "a log that ends at the pour, or before it, has too few readings" {
  log = plain_log().without(each(1.0, 0.0), 200.0)
  expect report_of(log) fails :too_few_readings
}

test "a whole log whose meter shows 0 from the pour onward has no flow" {
  log = plain_log()
  expect report_of(Logged { ..log, flow: during(log.flow, 0, last_hour, 0.0) }) fails :no_flow
}

test "no salt leaves before its dose goes in" {
  report = report_of(one_probe(), [at_once(100.0, each(100.0, 200.0))])
  expect report.verdict == :poor_fit and report.bands.all(band => band.share == 0.0)
}

// Logs and settings that are refused. Doses, marks and units have their own refusals' tests.

import ./helpers { report_of }
import ./plain { during, last_hour, plain_log }
import ./problem { BadReading, Setting }
import ./reedbed { problem_text }
import ./simulated { Logged, Trial, healthy }
import ./verdict { Thresholds }

test "timestamps are refused ahead of any other fault" {
  log = Logged { time: [0.0, 1.0, 1.0, 0.0], inlet: [], outlet: [F64.nan()], flow: [] }
  expect report_of(log, bed_volume: 0.0) fails :time_not_increasing(2)
}

test "an impossible reading is named, however late in the log" {
  var log = Trial { routes: healthy }.run()
  index = each(0, 500, log.time.size - 1)
  log.flow[index] = -1e-300
  expect report_of(log) fails :bad_reading(bad) and bad == BadReading { column: :flow, index }
}

test "a log that ends at the pour, or before it, has too few readings" {
  log = plain_log().without(each(1.0, 0.0), 200.0)
  expect report_of(log) fails :too_few_readings
}

test "a whole log whose meter shows 0 from the pour onward has no flow" {
  log = plain_log()
  expect report_of(Logged { ..log, flow: during(log.flow, 0, last_hour, 0.0) }) fails :no_flow
}

test "a dip at both ends isn't taken for salt" {
  log = Trial { routes: healthy }.run()
  dips = Logged {
    ..log,
    inlet: log.inlet.map(value => -value),
    outlet: log.outlet.map(value => -value),
  }

  expect report_of(dips) fails :no_salt_at_inlet
}

test "a setting that's out of range is named" {
  log = Logged { time: [], inlet: [], outlet: [], flow: [] }
  bad = each(0.0, -1.0, F64.nan())
  expect report_of(log, bed_volume: bad) fails :bad_setting(:bed_volume)
  expect report_of(log, poured_at: F64.nan()) fails :bad_setting(:poured_at)

  (thresholds, wanted) = each(
    (Thresholds { early_fraction: bad }, Setting.early_fraction),
    (Thresholds { early_fraction: 50.0 }, Setting.early_fraction),
    (Thresholds { max_early_share: bad }, Setting.max_early_share),
    (Thresholds { max_early_share: 10.0 }, Setting.max_early_share),
    (Thresholds { min_recovery: bad }, Setting.min_recovery),
    (Thresholds { min_recovery: 80.0 }, Setting.min_recovery),
    (Thresholds { max_recovery: bad }, Setting.max_recovery),
    (Thresholds { max_misfit: bad }, Setting.max_misfit),
    (Thresholds { max_misfit: 1.0 }, Setting.max_misfit),
    (Thresholds { max_gap: bad }, Setting.max_gap),
    (Thresholds { margin: -0.1 }, Setting.margin),
    (Thresholds { margin: 1.0 }, Setting.margin),
    (Thresholds { margin: F64.nan() }, Setting.margin),
  )

  expect report_of(log, thresholds: thresholds) fails :bad_setting(named) and named == wanted
}

test "a setting that's only just out of range is named too" {
  log = Logged { time: [], inlet: [], outlet: [], flow: [] }
  expect report_of(log, bed_volume: F64.infinity()) fails :bad_setting(:bed_volume)
  expect report_of(log, poured_at: -F64.infinity()) fails :bad_setting(:poured_at)

  (thresholds, wanted) = each(
    (Thresholds { early_fraction: 1.001 }, Setting.early_fraction),
    (Thresholds { max_early_share: 1.0 }, Setting.max_early_share),
    (Thresholds { min_recovery: 1.001 }, Setting.min_recovery),
    (Thresholds { max_recovery: 0.999 }, Setting.max_recovery),
  )

  expect report_of(log, thresholds: thresholds) fails :bad_setting(named) and named == wanted
}

test "a threshold at the end of its range is accepted" {
  thresholds = each(
    Thresholds {
      early_fraction: 1.0,
      max_early_share: 0.999,
      min_recovery: 1.0,
      max_recovery: 1.0,
      max_misfit: 0.999,
      max_gap: F64.infinity(),
      margin: 0.999,
    },
    Thresholds {
      early_fraction: 1e-9,
      max_early_share: 1e-9,
      min_recovery: 1e-9,
      max_misfit: 1e-9,
      max_gap: 1e-9,
      margin: 0.0,
    },
  )

  expect report_of(Trial { routes: healthy }.run(), thresholds: thresholds) succeeds
}

test problem_text {
  :time_not_increasing(7)     => "the timestamps fail to increase at index 7"
  :wrong_size(:flow)          => "the flow readings don't match the timestamps in number"
  :bad_setting(:max_misfit)   => "max_misfit is out of range"
  :bad_setting(:max_gap)      => "max_gap is out of range"
  :bad_setting(:margin)       => "margin is out of range"
  :bad_setting(:missing_mark) => "missing_mark is out of range"
  :no_background              => "no flowing water was logged before the pour, so the background is unknown"
  :too_few_readings           => "too few readings were logged after the pour"
  :no_flow                    => "no water flowed after the pour"
  :no_salt_at_inlet           => "the inlet shows no salt above its background"
  :log_too_long               => "over 1000 bed volumes flowed: are the units the same?"
  :out_of_range               => "the numbers are too large or too small to work with"
  :unsettled                  => "the search for the best fit didn't settle"
  :bad_dose(1)                => "the dose at index 1 is impossible"
  :out_too_soon               => "the salt was out before a tenth of a bed volume flowed: are the units the same?"
}

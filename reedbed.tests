import math
import random
import ./helpers { report_of, worst_error }
import ./problem { BadReading }
import ./simulated { Flow, Logged, Trial, healthy, true_share_before, with_shortcut }

test "a bed's true delays are found, however the flow changes and the salt is poured" {
  (routes, wanted) = each((healthy, Verdict.no_shortcut), (with_shortcut(0.25), Verdict.shortcut))
  report = report_of(Trial { routes, flow: each(Flow.all), pour_hours: each(0.25, 30.0) }.run())

  expect report.verdict == wanted
  expect worst_error(report, routes) < 0.003
  expect (report.early_share - true_share_before(routes, 25.0)).abs() < 0.001
  expect (report.recovery - 1.0).abs() < 0.001 and report.misfit < 0.005
  expect (report.fitted_recovery - 1.0).abs() < 0.001
  expect (report.mean_stay * report.mean_flow - 50.0).abs() < 0.1
  expect report.inlet_background == 40.0 and report.outlet_background == 55.0
}

test "the hours with no flow count toward the reported times" {
  // This bed is fed one hour in four, and gets as much water as a steady one.
  report = report_of(Trial { routes: healthy, flow: :batches }.run())
  expect (report.mean_flow - 1.0).abs() < 0.001
  expect (report.nominal_stay - 50.0).abs() < 0.05 and (report.early_before - 25.0).abs() < 0.05
  expect (report.mean_stay - 50.0).abs() < 0.1
}

test "noise of 3% of the peak moves the early share by little" (seed: u16) {
  routes = with_shortcut(0.25)
  report = report_of(Trial { routes, flow: :daily, noise: 1.0, seed }.run())
  expect report.verdict == :shortcut
  expect (report.early_share - true_share_before(routes, 25.0)).abs() < 0.04
}

test "a sharp peak is measured wherever it falls between two steps" {
  // A narrow pulse comes out unchanged, 30% of it about 10 hours later and the rest much later.
  // Past one bed volume the bands are wider than this pulse, which then counts for a bit too much.
  (delay, tolerance) = each((450, 0.01), (500, 0.025))
  poured = each(0, 3, 5, 8)
  late = each(0, 2, 5, 7)
  time = List.filled_by(1000, i => F64(i - 10) / 10.0)
  var inlet = List.filled(1000, 0.0), outlet = List.filled(1000, 0.0)
  inlet[10 + poured] = 1.0
  outlet[110 + poured + late] = 0.3
  outlet[10 + poured + delay] = 0.7

  report = report_of(Logged { time, inlet, outlet, flow: List.filled(1000, 1.0) })
  expect report.verdict == :shortcut and (report.early_share - 0.3).abs() < tolerance
}

test "a setting that's out of range is named" {
  log = Logged { time: [], inlet: [], outlet: [], flow: [] }
  bad = each(0.0, -1.0, F64.nan())
  expect report_of(log, bed_volume: bad) fails :bad_setting(:bed_volume)
  expect report_of(log, poured_at: F64.nan()) fails :bad_setting(:poured_at)

  (thresholds, wanted) = each(
    (Thresholds { early_fraction: bad }, Setting.early_fraction),
    (Thresholds { early_fraction: 50.0 }, Setting.early_fraction),
    (Thresholds { max_early_share: bad }, Setting.max_early_share),
    (Thresholds { max_early_share: 10.0 }, Setting.max_early_share),
    (Thresholds { min_recovery: bad }, Setting.min_recovery),
    (Thresholds { min_recovery: 80.0 }, Setting.min_recovery),
    (Thresholds { max_recovery: bad }, Setting.max_recovery),
    (Thresholds { max_misfit: bad }, Setting.max_misfit),
    (Thresholds { max_misfit: 1.0 }, Setting.max_misfit),
    (Thresholds { max_gap: bad }, Setting.max_gap),
    (Thresholds { margin: -0.1 }, Setting.margin),
    (Thresholds { margin: 1.0 }, Setting.margin),
    (Thresholds { margin: F64.nan() }, Setting.margin),
  )

  expect report_of(log, thresholds: thresholds) fails :bad_setting(named) and named == wanted
}

test "a setting that's only just out of range is named too" {
  log = Logged { time: [], inlet: [], outlet: [], flow: [] }
  expect report_of(log, bed_volume: F64.infinity()) fails :bad_setting(:bed_volume)
  expect report_of(log, poured_at: -F64.infinity()) fails :bad_setting(:poured_at)

  (thresholds, wanted) = each(
    (Thresholds { early_fraction: 1.001 }, Setting.early_fraction),
    (Thresholds { max_early_share: 1.0 }, Setting.max_early_share),
    (Thresholds { min_recovery: 1.001 }, Setting.min_recovery),
    (Thresholds { max_recovery: 0.999 }, Setting.max_recovery),
  )

  expect report_of(log, thresholds: thresholds) fails :bad_setting(named) and named == wanted
}

test "a threshold at the end of its range is accepted" {
  thresholds = each(
    Thresholds {
      early_fraction: 1.0,
      max_early_share: 0.999,
      min_recovery: 1.0,
      max_recovery: 1.0,
      max_misfit: 0.999,
      max_gap: F64.infinity(),
      margin: 0.999,
    },
    Thresholds {
      early_fraction: 1e-9,
      max_early_share: 1e-9,
      min_recovery: 1e-9,
      max_misfit: 1e-9,
      max_gap: 1e-9,
      margin: 0.0,
    },
  )

  expect report_of(Trial { routes: healthy }.run(), thresholds: thresholds) succeeds
}

test "a dip at both ends isn't taken for salt" {
  log = Trial { routes: healthy }.run()
  dips = Logged {
    ..log,
    inlet: log.inlet.map(value => -value),
    outlet: log.outlet.map(value => -value),
  }

  expect report_of(dips) fails :no_salt_at_inlet
}

test "an impossible reading is named, however late in the log" {
  var log = Trial { routes: healthy }.run()
  index = each(0, 500, log.time.size - 1)
  log.flow[index] = -1e-300
  expect report_of(log) fails :bad_reading(bad) and bad == BadReading { column: :flow, index }
}

test "timestamps are refused ahead of any other fault" {
  log = Logged { time: [0.0, 1.0, 1.0, 0.0], inlet: [], outlet: [F64.nan()], flow: [] }
  expect report_of(log, bed_volume: 0.0) fails :time_not_increasing(2)
}

// Expects what has to hold of any report, whatever the log.
fn expect_sound(report: Report) {
  var total = 0.0, edge = 0.0
  for band in report.bands {
    expect band.share >= 0.0 and band.from == edge and band.to > band.from
    total += band.share
    edge = band.to
  }

  expect total == 0.0 or (total - 1.0).abs() < 1e-9
  expect 0.0 <= report.early_share <= 1.0 and 0.0 <= report.misfit <= 1.0 + 1e-9
  expect report.mean_stay.is_finite() and report.recovery.is_finite()
  if report.verdict is :too_close | :shortcut | :no_shortcut {
    expect report.recovery >= 0.8 and total > 0.0
  }
}

const odd_sizes = [0.0, 1.0, 1e-308, 1e-160, 1e-20, 1e20, 1e160, 1e308]

// Returns numbers of one size, with now and then one of another.
fn odd_column(edit rng: random.Rng, size: Size, least: F64) -> List<F64> {
  usual = if rng.chance(0.7) { 1.0 } else { odd_sizes[rng.below(odd_sizes.size)] }
  List.filled_by(size, _ => {
    scale = if rng.chance(0.9) { usual } else { odd_sizes[rng.below(odd_sizes.size)] }
    scale * (least + rng.float())
  })
}

// Returns a short log, and a bed that's sized to its flow so that most get as far as the fit.
fn absurd_log(edit rng: random.Rng, size: Size) -> (Logged, F64) {
  tick = odd_column(edit rng, 1, 0.1)[0]
  log = Logged {
    time: List.filled_by(size, i => F64(i - 1) * tick),
    inlet: odd_column(edit rng, size, -0.3),
    outlet: odd_column(edit rng, size, -0.3),
    flow: odd_column(edit rng, size, 0.0),
  }

  (log, math.sum(log.flow) * tick * (0.2 + 3.0 * rng.float()))
}

test "a log of absurd numbers gets a sound report or a fitting refusal" (seed: u32) {
  var rng = random.new(seed)
  for _ in 0..20 {
    size = rng.between(2, 12)
    (log, bed_volume) = absurd_log(edit rng, size)
    report = report_of(log, bed_volume: bed_volume) catch problem {
      expect problem is not :unsettled
      continue
    }

    expect_sound(report)
  }
}

test "absurd doses get a sound report or a fitting refusal" (seed: u32) {
  var rng = random.new(seed)
  for _ in 0..20 {
    size = rng.between(3, 12)
    (both, bed_volume) = absurd_log(edit rng, size)
    log = if rng.chance(0.5) { both } else { Logged { ..both, inlet: [] } }
    doses = odd_column(edit rng, rng.between(1, 4), 0.1).map(amount => {
      moments = odd_column(edit rng, 2, 0.0).map(part => min(part, 1.0) * log.time[size - 1])
      Dose { amount, start: min(moments[0], moments[1]), end: moments[1] }
    })

    report = report_of(log, doses, bed_volume: bed_volume) catch problem {
      expect problem is not :unsettled | :no_salt_at_inlet
      continue
    }

    expect_sound(report)
  }
}

// The technician reads these words, and may never see the verdict itself.
test verdict_text {
  :too_little_salt => "no verdict: too little salt was recovered"
  :too_much_salt   => "no verdict: more salt came out than went in"
  :gap_in_log      => "no verdict: the log has a gap"
  :poor_fit        => "no verdict: no spread of delays explains the outlet"
  :too_gradual     => "no verdict: the salt went in too gradually"
  :too_close       => "no verdict: too close to call"
  :shortcut        => "the water has found a shortcut"
  :no_shortcut     => "no shortcut was found"
}

test problem_text {
  :time_not_increasing(7)     => "the timestamps fail to increase at index 7"
  :wrong_size(:flow)          => "the flow readings don't match the timestamps in number"
  :bad_setting(:max_misfit)   => "max_misfit is out of range"
  :bad_setting(:max_gap)      => "max_gap is out of range"
  :bad_setting(:margin)       => "margin is out of range"
  :bad_setting(:missing_mark) => "missing_mark is out of range"
  :no_background              => "no flowing water was logged before the pour, so the background is unknown"
  :too_few_readings           => "too few readings were logged after the pour"
  :no_flow                    => "no water flowed after the pour"
  :no_salt_at_inlet           => "the inlet shows no salt above its background"
  :log_too_long               => "over 1000 bed volumes flowed: are the units the same?"
  :out_of_range               => "the numbers are too large or too small to work with"
  :unsettled                  => "the search for the best fit didn't settle"
  :bad_dose(1)                => "the dose at index 1 is impossible"
  :out_too_soon               => "the salt was out before a tenth of a bed volume flowed: are the units the same?"
}

test "the misfit is at most 1 when the outlet is so faint that its digits run out" {
  log = Logged {
    time: [-0.64, 0.0, 0.64, 1.28, 1.92],
    inlet: [0.0, 0.0, 5.2e159, 0.0, 0.0],
    outlet: [2.3e-161, -1.2e-161, 8.2e-162, -1.6e-161, 6.5e-161],
    flow: [0.73, 0.39, 0.34, 0.31, 0.19],
  }

  bed_volume = F64(each(50..100)) / 100.0
  expect_sound(report_of(log, bed_volume: bed_volume))
}

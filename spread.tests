import ./helpers { report_of }
import ./plain { during, is_about, plain_log }
import ./simulated { Logged }

const runs: List<Lags> = [
  Lags { first: 0, end: 1 },
  Lags { first: 1, end: 2 },
  Lags { first: 2, end: 5 },
]

test "a band's share counts every lag in it, and the first band starts at zero" {
  bands = bands_of(Fit { runs, weights: [2.0, 3.0, 1.0], misfit: 0.0 }, 100.0)
  expect bands.map(band => (band.from, band.to, band.share))
    == [(0.0, 1.0, 0.25), (1.0, 3.0, 0.375), (3.0, 9.0, 0.375)]
  expect mean_stay(bands, 100.0) == 3.125
}

test "with no salt at the outlet, every share is zero" {
  bands = bands_of(Fit { runs, weights: [0.0, 0.0, 0.0], misfit: 0.0 }, 1.0)
  expect bands.all(b => b.share == 0.0) and mean_stay(bands, 1.0) == 0.0
}

test "each band has some width at the most extreme scales" {
  longest =
    runs + [Lags { first: 5, end: max_points - 1 }, Lags { first: max_points - 1, end: max_points }]
  fit = Fit { runs: longest, weights: [1.0, 1.0, 1.0, 1.0, 1.0], misfit: 0.0 }
  expect bands_of(fit, each(1e-300, 1e300)).all(band => band.from < band.to)
}

test "a band that a time falls in counts in proportion" {
  bands = [Band { from: 0.0, to: 2.0, share: 0.25 }, Band { from: 2.0, to: 6.0, share: 0.75 }]
  expect [0.0, 1.0, 2.0, 4.0, 9.0].map(time => share_before(bands, time))
    == [0.0, 0.125, 0.25, 0.625, 1.0]
}

test "the mean stay stops at three times the nominal stay or the median, partway through a band" {
  // The median is 2, and the last band has a share of 1/64 in each unit of time.
  bands = [
    Band { from: 0.0, to: 1.0, share: 0.25 },
    Band { from: 1.0, to: 3.0, share: 0.5 },
    Band { from: 3.0, to: 19.0, share: 0.25 },
  ]

  (nominal_stay, limit) = each((0.1, 6.0), (2.0, 6.0), (3.0, 9.0), (100.0, 19.0))
  late = (limit - 3.0) / 64.0
  expect mean_stay(bands, nominal_stay)
    == (0.25 * 0.5 + 0.5 * 2.0 + late * (3.0 + limit) / 2.0) / (0.75 + late)
}

test "the median of two equal peaks is the end of the first" {
  bands = [
    Band { from: 0.0, to: 2.0, share: 0.5 },
    Band { from: 2.0, to: 8.0, share: 0.0 },
    Band { from: 8.0, to: 9.0, share: 0.5 },
  ]

  expect median_delay(bands) == 2.0
}

// The mean stay of whole logs. accuracy.tests has its error in noisy ones.

test "a late rise at the outlet stays in the spread, and out of the mean stay" {
  log = plain_log()
  report = report_of(Logged { ..log, outlet: during(log.outlet, 181, 195, 7.4) })
  expect (report.mean_stay - 50.4).abs() < 1.0 and (report_of(log).mean_stay - 50.4).abs() < 1.0
  expect is_about(report.recovery, 1.06)
  expect is_about(1.0 - share_before(report.bands, 150.0), 0.057)
}

test "a bed that holds five times what it was said to keeps its mean stay" {
  report = report_of(plain_log(), bed_volume: 10.0)
  expect (report.mean_stay - 50.4).abs() < 1.0
}

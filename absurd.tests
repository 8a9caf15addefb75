// No log, however bad, gets a report that makes no sense.

import math
import random
import ./doses { Dose }
import ./helpers { report_of }
import ./reedbed { Report }
import ./simulated { Logged }

// Expects what has to hold of any report, whatever the log.
fn expect_sound(report: Report) {
  var total = 0.0, edge = 0.0
  for band in report.bands {
    expect band.share >= 0.0 and band.from == edge and band.to > band.from
    total += band.share
    edge = band.to
  }

  expect total == 0.0 or (total - 1.0).abs() < 1e-9
  expect 0.0 <= report.early_share <= 1.0 and 0.0 <= report.misfit <= 1.0 + 1e-9
  expect report.mean_stay.is_finite() and report.recovery.is_finite()
  if report.verdict is :too_close | :shortcut | :no_shortcut {
    expect report.recovery >= 0.8 and total > 0.0
  }
}

const odd_sizes = [0.0, 1.0, 1e-308, 1e-160, 1e-20, 1e20, 1e160, 1e308]

// Returns numbers of one size, with now and then one of another.
fn odd_column(edit rng: random.Rng, size: Size, least: F64) -> List<F64> {
  usual = if rng.chance(0.7) { 1.0 } else { odd_sizes[rng.below(odd_sizes.size)] }
  List.filled_by(size, _ => {
    scale = if rng.chance(0.9) { usual } else { odd_sizes[rng.below(odd_sizes.size)] }
    scale * (least + rng.float())
  })
}

// Returns a short log, and a bed that's sized to its flow so that most get as far as the fit.
fn absurd_log(edit rng: random.Rng, size: Size) -> (Logged, F64) {
  tick = odd_column(edit rng, 1, 0.1)[0]
  log = Logged {
    time: List.filled_by(size, i => F64(i - 1) * tick),
    inlet: odd_column(edit rng, size, -0.3),
    outlet: odd_column(edit rng, size, -0.3),
    flow: odd_column(edit rng, size, 0.0),
  }

  (log, math.sum(log.flow) * tick * (0.2 + 3.0 * rng.float()))
}

test "a log of absurd numbers gets a sound report or a fitting refusal" (seed: u32) {
  var rng = random.new(seed)
  for _ in 0..20 {
    size = rng.between(2, 12)
    (log, bed_volume) = absurd_log(edit rng, size)
    report = report_of(log, bed_volume: bed_volume) catch problem {
      expect problem is not :unsettled
      continue
    }

    expect_sound(report)
  }
}

test "absurd doses get a sound report or a fitting refusal" (seed: u32) {
  var rng = random.new(seed)
  for _ in 0..20 {
    size = rng.between(3, 12)
    (both, bed_volume) = absurd_log(edit rng, size)
    log = if rng.chance(0.5) { both } else { Logged { ..both, inlet: [] } }
    doses = odd_column(edit rng, rng.between(1, 4), 0.1).map(amount => {
      moments = odd_column(edit rng, 2, 0.0).map(part => min(part, 1.0) * log.time[size - 1])
      Dose { amount, start: min(moments[0], moments[1]), end: moments[1] }
    })

    report = report_of(log, doses, bed_volume: bed_volume) catch problem {
      expect problem is not :unsettled | :no_salt_at_inlet
      continue
    }

    expect_sound(report)
  }
}

test "the misfit is at most 1 when the outlet is so faint that its digits run out" {
  log = Logged {
    time: [-0.64, 0.0, 0.64, 1.28, 1.92],
    inlet: [0.0, 0.0, 5.2e159, 0.0, 0.0],
    outlet: [2.3e-161, -1.2e-161, 8.2e-162, -1.6e-161, 6.5e-161],
    flow: [0.73, 0.39, 0.34, 0.31, 0.19],
  }

  bed_volume = F64(each(50..100)) / 100.0
  expect_sound(report_of(log, bed_volume: bed_volume))
}

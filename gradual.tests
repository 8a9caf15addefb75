// Inlet curves that rise and fall slowly, as when the salt comes through an earlier bed.

import math { pi }
import random
import ./reedbed { Report, Settings, analyze }
import ./simulated { Logged }

const settings = Settings { bed_volume: 50.0, poured_at: 0.0 }
const too_gradual = "no verdict: the salt went in too gradually"

// The inlet rises above its background for some hours from the pour. `through` is a bucket that
// came through an earlier bed, which is a chain of stirred tanks.
type Pour = smooth(F64) | even(F64) | through(Chain)

data Chain { stay: F64, tanks: Int }

fn Pour.rise_at(self, hour: F64) -> F64 {
  match self {
    :smooth(hours) => if 0.0 <= hour <= hours {
      100.0 * (pi * hour / hours).sin().powi(2)
    } else {
      0.0
    }
    :even(hours) => if 0.0 <= hour < hours { 50.0 } else { 0.0 }
    :through(chain) => {
      if hour <= 0.0 { return 0.0 }
      part_of_peak_time = hour / chain.stay * F64(chain.tanks) / F64(chain.tanks - 1)
      100.0 * (part_of_peak_time * (1.0 - part_of_peak_time).exp()).powi(chain.tanks - 1)
    }
  }
}

// A part of the water takes `quick` hours, and the rest takes `slow`.
data Bed { part: F64, quick: F64, slow: F64 }

const bad_bed = Bed { part: 0.2, quick: 20.0, slow: 45.0 }
const good_bed = Bed { part: 0.0, quick: 20.0, slow: 30.0 }

fn log_of(pour: Pour, bed: Bed) -> Logged {
  time = List.filled_by(1697, i => F64(i) / 4.0 - 24.0)
  Logged {
    time,
    inlet: time.map(hour => 5.0 + pour.rise_at(hour)),
    outlet: time.map(hour => {
      7.0
        + bed.part * pour.rise_at(hour - bed.quick)
        + (1.0 - bed.part) * pour.rise_at(hour - bed.slow)
    }),
    flow: List.filled(time.size, 1.0),
  }
}

fn report_of(log: Logged) -> Report { analyze(log.readings(), settings) }

test "salt that arrives slowly and smoothly gets no verdict, and keeps its figures" {
  (bed, early_share) = each((bad_bed, 0.06), (good_bed, 0.15))
  report = report_of(log_of(:smooth(200.0), bed))
  expect "{report.verdict}" == too_gradual
  expect (report.early_share - early_share).abs() < 0.005
}

test "a quick smooth pour and a long even one keep their verdicts" {
  (pour, early_share) = each((Pour.smooth(25.0), 0.199), (Pour.even(200.0), 0.196))
  bad = report_of(log_of(pour, bad_bed))
  expect bad.verdict == :shortcut and (bad.early_share - early_share).abs() < 0.005

  good = report_of(log_of(pour, good_bed))
  expect good.verdict == :no_shortcut and good.early_share < 0.005
}

test "no shape of pour gets a bed the wrong verdict" (seed: u32) {
  var rng = random.new(seed)
  hours = 5.0 + 295.0 * rng.float()
  pour: Pour = match rng.below(3) {
    0 => :smooth(hours)
    1 => :even(hours)
    else => :through(Chain { stay: 0.7 * hours, tanks: rng.between(2, 30) })
  }

  // The bed is five points or more from the threshold, and its water is five hours from the limit.
  is_bad = rng.chance(0.5)
  part = if is_bad { 0.15 + 0.1 * rng.float() } else { 0.05 * rng.float() }
  exact =
    log_of(pour, Bed { part, quick: 5.0 + 15.0 * rng.float(), slow: 30.0 + 25.0 * rng.float() })
  noise = 2.0 * rng.float().powi(2)
  log = Logged {
    ..exact,
    inlet: exact.inlet.map(value => value + noise * rng.normal()),
    outlet: exact.outlet.map(value => value + noise * rng.normal()),
  }

  expect report_of(log).verdict != if is_bad { :no_shortcut } else { :shortcut }
}

// Inlet curves that rise and fall slowly, as when the salt comes through an earlier bed.

import math { pi }
import random
import ./curves { Curves }
import ./doses { Dose, slugs_of }
import ./helpers { report_of }
import ./simulated { Trial, Flow, Logged, Logger }
import ./tracer { Tracer }
import ./verdict { Thresholds }

// The inlet rises above its background for some hours from the pour. `through` is a bucket that
// came through an earlier bed, which is a chain of stirred tanks.
type Pour = smooth(F64) | even(F64) | through(Chain)

data Chain { stay: F64, tanks: Int }

fn Pour.rise_at(self, hour: F64) -> F64 {
  match self {
    :smooth(hours) => if 0.0 <= hour <= hours {
      100.0 * (pi * hour / hours).sin().powi(2)
    } else {
      0.0
    }
    :even(hours) => if 0.0 <= hour < hours { 50.0 } else { 0.0 }
    :through(chain) => {
      if hour <= 0.0 { return 0.0 }
      part_of_peak_time = hour / chain.stay * F64(chain.tanks) / F64(chain.tanks - 1)
      100.0 * (part_of_peak_time * (1.0 - part_of_peak_time).exp()).powi(chain.tanks - 1)
    }
  }
}

// A part of the water takes `quick` hours, and the rest takes `slow`.
data Bed { part: F64, quick: F64, slow: F64 }

const bad_bed = Bed { part: 0.2, quick: 20.0, slow: 45.0 }
const good_bed = Bed { part: 0.0, quick: 20.0, slow: 30.0 }

fn log_of(pour: Pour, bed: Bed) -> Logged {
  time = List.filled_by(1697, i => F64(i) / 4.0 - 24.0)
  Logged {
    time,
    inlet: time.map(hour => 5.0 + pour.rise_at(hour)),
    outlet: time.map(hour => {
      7.0
        + bed.part * pour.rise_at(hour - bed.quick)
        + (1.0 - bed.part) * pour.rise_at(hour - bed.slow)
    }),
    flow: List.filled(time.size, 1.0),
  }
}

test "salt that arrives slowly and smoothly gets no verdict, and keeps its figures" {
  (bed, early_share) = each((bad_bed, 0.06), (good_bed, 0.15))
  report = report_of(log_of(:smooth(200.0), bed))
  expect report.verdict == :too_gradual
  expect (report.early_share - early_share).abs() < 0.005
}

test "a quick smooth pour and a long even one keep their verdicts" {
  (pour, early_share) = each((Pour.smooth(25.0), 0.199), (Pour.even(200.0), 0.196))
  bad = report_of(log_of(pour, bad_bed))
  expect bad.verdict == :shortcut and (bad.early_share - early_share).abs() < 0.005

  good = report_of(log_of(pour, good_bed))
  expect good.verdict == :no_shortcut and good.early_share < 0.005
}

test "no shape of pour gets a bed the wrong verdict" (seed: u32) {
  var rng = random.new(seed)
  hours = 5.0 + 295.0 * rng.float()
  pour: Pour = match rng.below(3) {
    0 => :smooth(hours)
    1 => :even(hours)
    else => :through(Chain { stay: 0.7 * hours, tanks: rng.between(2, 30) })
  }

  // The bed is five points or more from the threshold, and its water is five hours from the limit.
  is_bad = rng.chance(0.5)
  part = if is_bad { 0.15 + 0.1 * rng.float() } else { 0.05 * rng.float() }
  exact =
    log_of(pour, Bed { part, quick: 5.0 + 15.0 * rng.float(), slow: 30.0 + 25.0 * rng.float() })
  noise = 2.0 * rng.float().powi(2)
  log = Logged {
    ..exact,
    inlet: exact.inlet.map(value => value + noise * rng.normal()),
    outlet: exact.outlet.map(value => value + noise * rng.normal()),
  }

  expect report_of(log).verdict != if is_bad { :no_shortcut } else { :shortcut }
}

test "a smooth pour keeps its verdict up to about one and a quarter stays, and is then within 2.5 points" {
  report = report_of(log_of(:smooth(60.0), bad_bed))
  expect report.verdict == :shortcut and (report.early_share - 0.2).abs() < 0.025
  expect report_of(log_of(:smooth(65.0), bad_bed)).verdict == :too_gradual
}

test "a gap is named ahead of a gradual pour" {
  report = report_of(log_of(:smooth(200.0), bad_bed).without(50.0, 60.0))
  expect report.verdict == :gap_in_log and report.first_gap == 296
}

test "a gradual pour is named after a poor fit, and before a close call" {
  log = log_of(:smooth(150.0), bad_bed)
  report = report_of(log)
  expect report.verdict == :too_gradual and 0.075 < report.early_share < 0.125

  strict = Thresholds { max_misfit: 1e-9 }
  expect report_of(log, thresholds: strict).verdict == :poor_fit
}

test "one stray inlet reading doesn't pass for an edge" {
  var log = log_of(:smooth(200.0), bad_bed)
  stray = log.time.find(100.0) else panic("the log has that hour")
  log.inlet[stray] = 305.0
  expect report_of(log).verdict == :too_gradual
}

test "a pour is too gradual whatever the limit for early water" {
  log = log_of(:smooth(200.0), bad_bed)
  expect report_of(log, thresholds: Thresholds { early_fraction: 1.0 }).verdict == :too_gradual
}

test "a log that ends while the inlet is still high has no edge there" {
  expect report_of(log_of(:smooth(each(500.0, 600.0)), good_bed)).verdict == :too_gradual
}

test "with doses, it's their curve that has to have an edge, whatever the inlet probe shows" {
  pour = Pour.smooth(200.0)
  doses = List.filled_by(200, i => {
    Dose { amount: pour.rise_at(F64(i) + 0.5), start: F64(i), end: F64(i + 1) }
  })

  sharp = log_of(:even(200.0), bad_bed)
  smooth = log_of(pour, bad_bed)
  expect report_of(Logged { ..smooth, inlet: sharp.inlet }, doses).verdict == :too_gradual

  drip = [Dose { amount: 10_000.0, start: 0.0, end: 200.0 }]
  expect report_of(Logged { ..sharp, inlet: smooth.inlet }, drip).verdict == :shortcut
}

test "no even drip of up to four stays is too gradual, and nor are separate short doses" (
  seed: u32,
  flow: Flow,
) {
  var rng = random.new(seed)
  bed_volume = 4.0 + 96.0 * rng.float().powi(2)
  start = 24.0 * rng.float()
  hours = 4.0 * bed_volume * rng.float()
  var doses = List<Dose>()
  if rng.chance(0.7) {
    doses.push(Dose { amount: 1.0, start, end: start + hours })
  } else {
    for _ in 0..rng.between(1, 10) {
      at = start + hours * rng.float()
      doses.push(Dose {
        amount: 0.1 + rng.float(),
        start: at,
        end: at + 0.05 * bed_volume * rng.float(),
      })
    }
  }

  // The outlet doesn't matter, so this trial only gives the flows.
  trial = Trial { routes: [], flow, hours: 30.0 + 6.0 * bed_volume }
  log = trial.read_by(Logger { minutes_apart: 5, late: 2 })
  tracer = Tracer.of(log.readings(), 0.0, doses)
  slugs = slugs_of(doses, tracer.timeline)
  expect not Curves.of_slugs(slugs, tracer.outlet.curve(bed_volume), bed_volume)
    .shapes()
    .is_gradual()
}

// What the tests of `analyze` share.

import ./doses { Dose }
import ./reedbed { Report, Settings, analyze }
import ./simulated { Logged }
import ./verdict { Thresholds }

pub fn report_of(
  log: Logged,
  doses: [Dose] = [],
  mark: F64? = none,
  thresholds: Thresholds = Thresholds {},
  bed_volume: F64 = simulated.bed_volume,
  poured_at: F64 = 0.0,
) -> Report {
  analyze(log.readings(), Settings { bed_volume, poured_at, thresholds, doses, missing_mark: mark })
}

pub fn dose_of(amount: F64, start: F64, end: F64) -> Dose { Dose { amount, start, end } }

pub fn at_once(amount: F64, hour: F64) -> Dose { dose_of(amount, hour, hour) }

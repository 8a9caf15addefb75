// What the tests of `analyze` share.

import ./doses { Dose }
import ./reedbed { Report, Settings, analyze }
import ./simulated { Logged, Logger, Route, Trial, true_share_before }
import ./verdict { Thresholds }

pub fn report_of(
  log: Logged,
  doses: [Dose] = [],
  mark: F64? = none,
  thresholds: Thresholds = Thresholds {},
  bed_volume: F64 = simulated.bed_volume,
  poured_at: F64 = 0.0,
) -> Report {
  analyze(log.readings(), Settings { bed_volume, poured_at, thresholds, doses, missing_mark: mark })
}

pub fn dose_of(amount: F64, start: F64, end: F64) -> Dose { Dose { amount, start, end } }

pub fn at_once(amount: F64, hour: F64) -> Dose { dose_of(amount, hour, hour) }

// Returns the salt that a trial pours, as one dose for each minute.
pub fn doses_of(trial: Trial) -> List<Dose> {
  log = Trial { ..trial, hours: trial.pour_hours }.read_by(Logger { minutes_apart: 1, late: 0 })
  var doses = List<Dose>()
  for i, start in log.time {
    amount = log.flow[i] / 60.0 * 1000.0 / trial.pour_hours
    if start >= 0.0 and amount > 0.0 { doses.push(Dose { amount, start, end: start + 1.0 / 60.0 }) }
  }

  doses
}

// A bed of 12 that's fed for three minutes every two hours, and logged every minute for 14 days.
// Its inlet probe writes 9999 between batches.
pub fn short_batches() -> Logged {
  minutes = List.filled_by(240 + 14 * 1440, i => i - 240)
  Logged {
    time: minutes.map(minute => F64(minute) / 60.0),
    inlet: minutes.map(minute => {
      if minute.floor_mod(120) >= 3 { 9999.0 } else if minute == 1 { 155.0 } else { 5.0 }
    }),
    outlet: minutes.map(minute => {
      if 120 <= minute < 240 { 16.0 } else if 600 <= minute < 1080 { 17.25 } else { 7.0 }
    }),
    flow: minutes.map(minute => if minute.floor_mod(120) < 3 { 40.0 } else { 0.0 }),
  }
}

// A margin would hide errors near the threshold, so the tests that look for those have none.
pub const no_margin = Thresholds { margin: 0.0 }

// Returns the most that the reported share out by any time differs from the true one.
pub fn worst_error(report: Report, routes: [Route]) -> F64 {
  var out = 0.0, worst = 0.0
  for band in report.bands {
    out += band.share
    worst = max(worst, (out - true_share_before(routes, band.to * report.mean_flow)).abs())
  }

  worst
}

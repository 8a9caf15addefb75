// The owner's plain log, and ways to change it. Its figures can be found by hand.

import random
import ./doses { Dose }
import ./reedbed { Report }
import ./simulated { Logged }

pub const first_hour = -4
pub const last_hour = 200
pub const line_count = last_hour - first_hour + 1

pub fn line_at(hour: Int) -> Int { hour - first_hour }

pub fn hour_of(line: Int) -> Int { line + first_hour }

// A reading every hour. `early` percent of the salt is out by hour 14, and the rest by hour 80.
pub fn plain_log(early: F64 = 18.0) -> Logged {
  time = List.filled_by(line_count, line => F64(hour_of(line)))
  Logged {
    time,
    inlet: time.map(hour => if hour == 1.0 { 105.0 } else { 5.0 }),
    outlet: time.map(hour => {
      if 5.0 <= hour <= 14.0 { return 7.0 + early / 10.0 }
      if 41.0 <= hour <= 80.0 { 7.0 + (100.0 - early) / 40.0 } else { 7.0 }
    }),
    flow: steady(1.0),
  }
}

pub fn one_probe() -> Logged { Logged { ..plain_log(), inlet: [] } }

// The dose that the plain log's inlet shows.
pub const usual = Dose { amount: 100.0, start: 0.5, end: 1.5 }

pub fn is_about(share: F64, wanted: F64) -> Bool { (share - wanted).abs() < 0.005 }

pub fn expect_plain(report: Report, mean_stay: F64 = 50.3) {
  expect report.verdict == :shortcut and is_about(report.early_share, 0.18)
  expect is_about(report.recovery, 1.0) and (report.mean_stay - mean_stay).abs() < 1.0
}

// Returns a column with the same value at every hour.
pub fn steady(value: F64) -> List<F64> { List.filled(line_count, value) }

// Returns a column with another value from one hour to another, inclusive.
pub fn during(column: [F64], from: Int, to: Int, value: F64) -> List<F64> {
  List.filled_by(column.size, line => if from <= hour_of(line) <= to {
    value
  } else {
    column[line]
  })
}

pub fn at(column: [F64], hour: Int, value: F64) -> List<F64> { during(column, hour, hour, value) }

pub fn delayed(column: [F64], hours: Int) -> List<F64> {
  List.filled_by(column.size, line => column[max(line - hours, 0)])
}

// Returns a plain log with up to 20% early, noise at both probes and an uneven flow. That comes in
// batches, one of them with the salt, if `period` is over 1.
pub fn noisy_log(edit rng: random.Rng, period: Int = 1) -> Logged {
  log = plain_log(20.0 * rng.float())
  Logged {
    ..log,
    inlet: log.inlet.map(value => value + 0.1 * rng.normal()),
    outlet: log.outlet.map(value => value + 0.1 * rng.normal()),
    flow: List.filled_by(line_count, line => {
      is_fed = (line - line_at(1)).floor_mod(period) == 0
      if is_fed { F64(period) * (0.5 + rng.float()) } else { 0.0 }
    }),
  }
}

// The dose that a noisy log's inlet shows.
pub fn dose_in(log: Logged) -> Dose { Dose { ..usual, amount: 100.0 * log.flow[line_at(1)] } }

// A log's marks, as the indexes of the lines on which each instrument failed to answer.
pub data Failures { inlet: List<Int>, outlet: List<Int>, flow: List<Int> }

pub fn Failures.drawn(edit rng: random.Rng) -> Failures {
  Failures {
    inlet: failing_lines(edit rng),
    outlet: failing_lines(edit rng),
    flow: failing_lines(edit rng),
  }
}

// Returns a few runs of lines, some of which are long enough to be a gap.
pub fn failing_lines(edit rng: random.Rng) -> List<Int> {
  var lines = List<Int>()
  for _ in 0..rng.below(4) {
    start = rng.below(if rng.chance(0.3) { line_at(12) } else { line_count })
    for line in start..(start + rng.between(1, 7)) { lines.push(line) }
  }

  lines
}

pub fn Failures.written(self, log: Logged, mark: F64) -> Logged {
  Logged {
    time: log.time,
    inlet: List.filled_by(line_count, i => if @inlet.has(i) { mark } else { log.inlet[i] }),
    outlet: List.filled_by(line_count, i => if @outlet.has(i) { mark } else { log.outlet[i] }),
    flow: List.filled_by(line_count, i => if @flow.has(i) { mark } else { log.flow[i] }),
  }
}

// The owner's worked cases. Each is a change to one plain log, whose figures can be found by hand.

import ./reedbed { Report, Settings, analyze }
import ./simulated { Logged }

const settings = Settings { bed_volume: 50.0, poured_at: 0.0 }

fn report_of(log: Logged) -> Report { analyze(log.readings(), settings) }

// A reading every hour. `early` percent of the salt is out by hour 14, and the rest by hour 80.
fn plain_log(early: F64 = 18.0) -> Logged {
  time = List.filled_by(205, i => F64(i - 4))
  Logged {
    time,
    inlet: time.map(hour => if hour == 1.0 { 105.0 } else { 5.0 }),
    outlet: time.map(hour => {
      if 5.0 <= hour <= 14.0 { return 7.0 + early / 10.0 }
      if 41.0 <= hour <= 80.0 { 7.0 + (100.0 - early) / 40.0 } else { 7.0 }
    }),
    flow: List.filled(time.size, 1.0),
  }
}

fn is_about(share: F64, wanted: F64) -> Bool { (share - wanted).abs() < 0.005 }

test "the plain log has a shortcut" {
  report = report_of(plain_log())
  expect report.verdict == :shortcut
  expect is_about(report.early_share, 0.18) and is_about(report.recovery, 1.0)
}

test "a log that's missing the hours of its shortcut gets no verdict" {
  report = report_of(plain_log().without(5.0, 14.0))
  expect report.verdict is not :shortcut | :no_shortcut
  expect is_about(report.recovery, 0.82)
}

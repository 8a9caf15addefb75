import random
import ./helpers { at_once, dose_of, report_of }
import ./plain {
  delayed, during, expect_plain, is_about, last_hour, line_at, line_count, one_probe, plain_log,
  steady, usual,
}
import ./simulated { Logged }
import ./verdict { Verdict }

test "doses that overlap are added together, in order" {
  expect added_up([dose_of(4.0, 2.0, 6.0), dose_of(4.0, 2.0, 2.0), dose_of(8.0, 0.0, 4.0)]) == [
    dose_of(4.0, 0.0, 2.0),
    dose_of(4.0, 2.0, 2.0),
    dose_of(6.0, 2.0, 4.0),
    dose_of(2.0, 4.0, 6.0),
  ]
}

test "a very brief dose keeps its salt, and takes none from a slow one around it" {
  brief = each(1e-15, 1e-300, 1e-308, 5e-324)
  added = added_up([dose_of(3e9, -1.0, 2.0), dose_of(5e9, 0.0, brief)])
  expect (total(added) / 8e9 - 1.0).abs() < 1e-12
  expect added.last() is some(last) and (last.amount / 2e9 - 1.0).abs() < 1e-12
}

// The readings from the pour at 0 onward stand for 2 to 4, 4 to 6, 6 to 8 and 8 to 9.
fn log_with(flow: [F64]) -> Readings { Readings { time: times, inlet: [], outlet: [], flow } }

fn timeline_of(log: Readings) -> Timeline {
  Timeline.of(log, 0.0) else panic("the log begins before the pour")
}

const times = [-1.0, 3.0, 5.0, 7.0, 9.0]

test "a dose goes in evenly over its time, whatever the flow does" {
  expect slugs_of([dose_of(8.0, 3.0, 7.0)], timeline_of(log_with([9.0, 1.0, 3.0, 2.0, 1.0]))) == [
    Slug { salt: 2.0, from: 1.0, to: 2.0 },
    Slug { salt: 4.0, from: 2.0, to: 8.0 },
    Slug { salt: 2.0, from: 8.0, to: 10.0 },
  ]
}

test "a dose before the first reading has that reading's flow, and not one from before the pour" {
  expect slugs_of([dose_of(8.0, 0.0, 0.5)], timeline_of(log_with([9.0, 2.0, 1.0, 1.0, 1.0])))
    == [Slug { salt: 8.0, from: -4.0, to: -3.0 }]
}

test "salt that's poured while nothing flows is at the front of the next water" {
  moment = each(4.0, 5.0, 7.9, 8.0)
  expect slugs_of([dose_of(8.0, moment, moment)], timeline_of(log_with([1.0, 1.0, 0.0, 0.0, 1.0])))
    == [Slug { salt: 8.0, from: 2.0, to: 2.0 }]
}

test "only the salt that's poured before the flow stops for good enters" {
  doses = [dose_of(1.0, 3.0, 3.0), dose_of(8.0, 5.0, 9.0), dose_of(1.0, each(6.0, 9.0), 9.0)]
  expect entering(doses, log_with([1.0, 0.0, 1.0, 0.0, 0.0])) == [doses[0], dose_of(2.0, 5.0, 6.0)]
  expect entering(doses, log_with([1.0, 0.0, 0.0, 0.0, 1.0])) == doses
  expect entering([dose_of(1.0, 6.0, 6.0)], log_with([1.0, 1.0, 1.0, 0.0, 0.0])).is_empty()
}

// A slow model of how doses enter, for a pour at 0 and times in whole hours. It returns the
// salt that entered, and that salt times the volume that flowed after it did.
fn by_quarter_hours(doses: [Dose], log: Readings) -> (F64, F64) {
  var waiting = 0.0, inside = 0.0, carried = 0.0
  for quarter in 0..4 * (log.time[log.time.size - 1].to_int() else 0) {
    hour = F64(quarter) / 4.0
    nearest = log.time[1..].find_min_by(time => (time - (hour + 0.125)).abs()) else panic("no log")
    water = log.flow[1 + nearest] / 4.0

    var pouring = 0.0
    for dose in doses {
      if dose.start == hour and dose.end == hour { waiting += dose.amount }
      if dose.start <= hour < dose.end { pouring += dose.amount / (dose.end - dose.start) / 4.0 }
    }

    carried += (inside + waiting + pouring / 2.0) * water
    waiting += pouring
    if water > 0.0 { inside += replace(edit waiting, 0.0) }
  }

  (inside, carried)
}

test "any doses enter with the water that a slow model gives them" (seed: u32) {
  var rng = random.new(seed), time: List<F64> = [-9.0], hour = rng.below(6)
  for _ in 0..rng.between(2, 12) {
    time.push(F64(hour))
    hour += rng.between(1, 4)
  }

  flow = time.map(_ => F64(rng.below(3)))
  log = Readings { time, inlet: [], outlet: [], flow }
  last = time[time.size - 1]
  doses = List.filled_by(rng.between(1, 6), _ => {
    start = (4.0 * last * rng.float()).floor() / 4.0
    length = if rng.chance(0.3) { 0.0 } else { F64(rng.below(60)) / 4.0 }
    dose_of(0.1 + rng.float(), start, min(start + length, last))
  })

  timeline = timeline_of(log)
  var salt = 0.0, carried = 0.0
  for slug in slugs_of(entering(doses, log), timeline) {
    salt += slug.salt
    carried += slug.salt * (timeline.volume - (slug.from + slug.to) / 2.0)
  }

  (wanted_salt, wanted_carried) = by_quarter_hours(doses, log)
  expect (salt - wanted_salt).abs() < 1e-9 and (carried - wanted_carried).abs() < 1e-9
}

// What the doses do to a report.

test "a weighed dose needs no inlet probe, however it's poured" {
  doses: List<Dose> =
    each([usual], [at_once(100.0, 1.0)], [dose_of(50.0, 1.0, 1.5), dose_of(50.0, 0.5, 1.0)])
  report = report_of(one_probe(), doses)
  expect_plain(report)
  expect report.inlet_background == 0.0 and report.outlet_background == 7.0
  expect report.seen_at_inlet is none
}

test "both recoveries are parts of the doses' total" {
  (amount, wanted, recovery) = each(
    (110.0, Verdict.shortcut, 0.91),
    (130.0, Verdict.too_little_salt, 0.77),
    (80.0, Verdict.too_much_salt, 1.25),
  )

  report = report_of(one_probe(), [Dose { ..usual, amount }])
  expect report.verdict == wanted and is_about(report.early_share, 0.18)
  expect is_about(report.recovery, recovery) and (report.fitted_recovery - recovery).abs() < 0.01
}

test "a second dose's delays count from its own time" {
  log = one_probe()
  second = delayed(log.outlet, 30)
  outlet = List.filled_by(line_count, i => log.outlet[i] + (second[i] - 7.0) / 2.0)
  expect_plain(report_of(Logged { ..log, outlet }, [at_once(100.0, 1.0), at_once(50.0, 31.0)]))
}

test "salt that's poured before a batch enters with it" {
  log = one_probe()
  outlet = delayed(log.outlet, 10)
  dose = each(at_once(100.0, 3.0), at_once(100.0, 9.5), dose_of(100.0, 0.0, 9.0))
  expect_plain(report_of(Logged { ..log, outlet, flow: during(log.flow, 0, 9, 0.0) }, [dose]), 54.5)
}

// Returns the log with one probe, and no flow from hour 190 onward.
fn stopping() -> Logged {
  log = one_probe()
  Logged { ..log, flow: during(log.flow, 190, last_hour, 0.0) }
}

test "salt that no water follows isn't recovered, by the fit either" {
  (left, wanted, recovery) =
    each((30.0, Verdict.too_little_salt, 0.77), (10.0, Verdict.shortcut, 0.91))
  report = report_of(stopping(), [usual, at_once(left, 195.0)])
  expect report.verdict == wanted and is_about(report.early_share, 0.18)
  expect is_about(report.recovery, recovery) and (report.fitted_recovery - recovery).abs() < 0.01
}

test "there's no verdict if too little salt entered, however much the outlet shows" {
  (left, wanted) = each((20.0, Verdict.shortcut), (21.0, Verdict.poor_fit))
  report = report_of(stopping(), [Dose { ..usual, amount: 100.0 - left }, at_once(left, 195.0)])
  expect report.verdict == wanted and is_about(report.recovery, 1.0)
}

test "if no water follows any of the salt, there's a report with no share and no verdict" {
  (outlet, wanted) =
    each((steady(7.0), Verdict.too_little_salt), (plain_log().outlet, Verdict.poor_fit))
  report = report_of(Logged { ..stopping(), outlet }, [at_once(100.0, 195.0)])
  expect report.verdict == wanted and report.fitted_recovery == 0.0
  expect report.bands.all(band => band.share == 0.0)
}

test "a slow dose is thinner while the flow is high" {
  log = one_probe()
  outlet = during(during(steady(7.0), 41, 50, 13.0), 51, 80, 9.0)
  stormy = Logged { ..log, outlet, flow: during(log.flow, 11, 20, 3.0) }
  report = report_of(stormy, [dose_of(120.0, 0.5, 20.5)])
  expect report.verdict == :no_shortcut and is_about(report.early_share, 0.0)
  expect is_about(report.recovery, 1.0) and (report.mean_stay - 54.6).abs() < 1.0
  expect report.misfit < 0.1
}

test "delays count from a dose that went in before the first reading" {
  log = Logged { ..plain_log().without(0.0, 3.0), inlet: [] }
  report = report_of(log, [at_once(100.0, 0.0)])
  expect_plain(report, 51.3)
  expect report.mean_flow == 1.0
}

test "a dose that's noted at the wrong time shifts every delay, and can change the verdict" {
  // This bed's shortcut takes from 3.5 to 13.5 hours. Its log is moved 20 hours later here.
  log = one_probe()
  later = Logged { ..log, outlet: delayed(log.outlet, 20) }
  expect_plain(report_of(later, [at_once(100.0, 21.0)]))

  too_early = report_of(later, [at_once(100.0, 0.0)])
  expect too_early.verdict == :no_shortcut and (too_early.mean_stay - 71.3).abs() < 1.0

  // The shortcut's salt is now out before the dose is in, so no delay accounts for it.
  too_late = report_of(later, [at_once(100.0, 38.0)])
  expect too_late.verdict == :no_shortcut and is_about(too_late.fitted_recovery, 0.82)
}

test "doses whose total overflows are refused" {
  expect report_of(one_probe(), [at_once(1e308, 1.0), at_once(1e308, 2.0)]) fails :out_of_range
}

test "without doses, the inlet readings are still needed" {
  expect report_of(one_probe(), []) fails :wrong_size(:inlet)
}

test "the first impossible dose is named" {
  odd = each(F64.nan(), F64.infinity(), -F64.infinity())
  bad = each(
    Dose { ..usual, amount: 0.0 },
    Dose { ..usual, amount: -1.0 },
    Dose { ..usual, amount: odd },
    Dose { ..usual, start: odd },
    Dose { ..usual, end: odd },
    dose_of(100.0, -1.0, 1.0),
    dose_of(100.0, 2.0, 1.0),
    dose_of(100.0, 1.0, 201.0),
  )

  expect report_of(one_probe(), [usual, bad, bad]) fails :bad_dose(1)
}

test "a bad dose is named after bad timestamps, readings and settings, and before the rest" {
  log = one_probe()
  doses = [usual, Dose { ..usual, amount: 0.0 }]
  repeated = Logged { ..log, time: during(log.time, 3, 3, 2.0) }
  expect report_of(repeated, doses) fails :time_not_increasing(index) and index == line_at(3)
  expect report_of(Logged { ..log, inlet: [5.0] }, doses) fails :wrong_size(:inlet)
  expect report_of(Logged { ..log, inlet: steady(F64.nan()) }, doses) fails :bad_reading(_)
  expect report_of(log, doses, bed_volume: 0.0) fails :bad_setting(_)

  expect report_of(Logged { ..log, flow: steady(0.0) }, doses) fails :bad_dose(1)
  expect report_of(Logged { time: [], inlet: [], outlet: [], flow: [] }, doses) fails :bad_dose(0)
}

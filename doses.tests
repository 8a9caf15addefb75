import random
import ./helpers { dose_of }

test "doses that overlap are added together, in order" {
  expect added_up([dose_of(4.0, 2.0, 6.0), dose_of(4.0, 2.0, 2.0), dose_of(8.0, 0.0, 4.0)]) == [
    dose_of(4.0, 0.0, 2.0),
    dose_of(4.0, 2.0, 2.0),
    dose_of(6.0, 2.0, 4.0),
    dose_of(2.0, 4.0, 6.0),
  ]
}

test "a very brief dose keeps its salt, and takes none from a slow one around it" {
  brief = each(1e-15, 1e-300, 1e-308, 5e-324)
  added = added_up([dose_of(3e9, -1.0, 2.0), dose_of(5e9, 0.0, brief)])
  expect (total(added) / 8e9 - 1.0).abs() < 1e-12
  expect added.last() is some(last) and (last.amount / 2e9 - 1.0).abs() < 1e-12
}

// The readings from the pour at 0 onward stand for 2 to 4, 4 to 6, 6 to 8 and 8 to 9.
fn log_with(flow: [F64]) -> Readings { Readings { time: times, inlet: [], outlet: [], flow } }

const times = [-1.0, 3.0, 5.0, 7.0, 9.0]

test "a dose goes in evenly over its time, whatever the flow does" {
  expect slugs_of([dose_of(8.0, 3.0, 7.0)], log_with([9.0, 1.0, 3.0, 2.0, 1.0]), 0.0) == [
    Slug { salt: 2.0, from: 1.0, to: 2.0 },
    Slug { salt: 4.0, from: 2.0, to: 8.0 },
    Slug { salt: 2.0, from: 8.0, to: 10.0 },
  ]
}

test "a dose before the first reading has that reading's flow, and not one from before the pour" {
  expect slugs_of([dose_of(8.0, 0.0, 0.5)], log_with([9.0, 2.0, 1.0, 1.0, 1.0]), 0.0)
    == [Slug { salt: 8.0, from: -4.0, to: -3.0 }]
}

test "salt that's poured while nothing flows is at the front of the next water" {
  moment = each(4.0, 5.0, 7.9, 8.0)
  expect slugs_of([dose_of(8.0, moment, moment)], log_with([1.0, 1.0, 0.0, 0.0, 1.0]), 0.0)
    == [Slug { salt: 8.0, from: 2.0, to: 2.0 }]
}

test "only the salt that's poured before the flow stops for good enters" {
  doses = [dose_of(1.0, 3.0, 3.0), dose_of(8.0, 5.0, 9.0), dose_of(1.0, each(6.0, 9.0), 9.0)]
  expect entering(doses, log_with([1.0, 0.0, 1.0, 0.0, 0.0])) == [doses[0], dose_of(2.0, 5.0, 6.0)]
  expect entering(doses, log_with([1.0, 0.0, 0.0, 0.0, 1.0])) == doses
  expect entering([dose_of(1.0, 6.0, 6.0)], log_with([1.0, 1.0, 1.0, 0.0, 0.0])).is_empty()
}

// A slow model of how doses enter, for a pour at 0 and times in whole hours. It returns the
// salt that entered, and that salt times the volume that flowed after it did.
fn by_quarter_hours(doses: [Dose], log: Readings) -> (F64, F64) {
  var waiting = 0.0, inside = 0.0, carried = 0.0
  for quarter in 0..4 * (log.time[log.time.size - 1].to_int() else 0) {
    hour = F64(quarter) / 4.0
    nearest = log.time[1..].find_min_by(time => (time - (hour + 0.125)).abs()) else panic("no log")
    water = log.flow[1 + nearest] / 4.0

    var pouring = 0.0
    for dose in doses {
      if dose.start == hour and dose.end == hour { waiting += dose.amount }
      if dose.start <= hour < dose.end { pouring += dose.amount / (dose.end - dose.start) / 4.0 }
    }

    carried += (inside + waiting + pouring / 2.0) * water
    waiting += pouring
    if water > 0.0 { inside += replace(edit waiting, 0.0) }
  }

  (inside, carried)
}

test "any doses enter with the water that a slow model gives them" (seed: u32) {
  var rng = random.new(seed), time: List<F64> = [-9.0], hour = rng.below(6)
  for _ in 0..rng.between(2, 12) {
    time.push(F64(hour))
    hour += rng.between(1, 4)
  }

  flow = time.map(_ => F64(rng.below(3)))
  log = Readings { time, inlet: [], outlet: [], flow }
  last = time[time.size - 1]
  doses = List.filled_by(rng.between(1, 6), _ => {
    start = (4.0 * last * rng.float()).floor() / 4.0
    length = if rng.chance(0.3) { 0.0 } else { F64(rng.below(60)) / 4.0 }
    dose_of(0.1 + rng.float(), start, min(start + length, last))
  })

  var volume = 0.0, salt = 0.0, carried = 0.0
  for i in 1..time.size { volume += flow[i] * span_of(time, i, 1) }
  for slug in slugs_of(entering(doses, log), log, 0.0) {
    salt += slug.salt
    carried += slug.salt * (volume - (slug.from + slug.to) / 2.0)
  }

  (wanted_salt, wanted_carried) = by_quarter_hours(doses, log)
  expect (salt - wanted_salt).abs() < 1e-9 and (carried - wanted_carried).abs() < 1e-9
}

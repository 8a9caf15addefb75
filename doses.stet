// The salt that the technician weighed, and the water that it went in with.

import ./measured
import ./problem { Problem }
import ./readings { Readings }
import ./sums { Sums }
import ./tracer { span_of }

// Salt that went in evenly from `start` to `end` on the log's clock, or all at once if they're the
// same. It starts no earlier than the pour, and ends by the last reading.
pub data Dose {
  // In the outlet's unit of concentration times `bed_volume`'s unit. Finite, and above 0.
  amount: F64,
  start: F64,
  end: F64,
}

// Fails with the first dose that's impossible. The pour and the timestamps have to be finite.
pub fn check(doses: [Dose], time: [F64], poured_at: F64) fails Problem {
  for i, dose in doses {
    is_in_log = time.last() is some(last) and poured_at <= dose.start <= dose.end <= last
    if not (is_in_log and dose.amount > 0.0 and dose.amount.is_finite()) { fail :bad_dose(i) }
  }
}

pub fn total(doses: [Dose]) -> F64 {
  var sum = 0.0
  for dose in doses { sum += dose.amount }
  sum
}

// Returns the doses without any salt that was poured after the flow had stopped for good.
pub fn entering(doses: [Dose], log: Readings) -> List<Dose> {
  require log.flow.size == log.time.size

  last_wet = log.flow.find_last_where(flow => flow > 0.0) else return []
  stopped = handover(log.time, last_wet)
  var kept = List<Dose>()
  for dose in doses {
    if dose.start >= stopped { continue }
    end = min(dose.end, stopped)
    kept.push(Dose { amount: dose.salt_between(dose.start, end), start: dose.start, end })
  }

  kept
}

// Salt that's even across the water between two volumes. They count from where the first reading
// after the pour begins, so they're negative for salt that went in before that.
pub data Slug { salt: F64, from: F64, to: F64 }

// Returns the water that the doses went in with. While nothing flows the volume stands still, so
// that salt is at the front of the next water.
pub fn slugs_of(doses: [Dose], log: Readings, poured_at: F64) -> List<Slug> {
  require log.flow.size == log.time.size
  proved require measured.first_after(log.time, poured_at) > 0

  first = log.time.partition_point(time => time < poured_at)
  added = added_up(doses)
  var slugs = List<Slug>(), next: Size = 0, flowed = 0.0
  for i in first..log.time.size {
    span = span_of(log.time, i, first)
    ends = handover(log.time, i)
    begins = if i == first { ends - span } else { handover(log.time, i - 1) }
    while added.get(next) is some(dose) and dose.start < ends {
      // The first reading is also the nearest one to any moment before it.
      from = if i == first { dose.start } else { max(dose.start, begins) }
      to = min(dose.end, ends)
      slugs.push(Slug {
        salt: dose.salt_between(from, to),
        from: flowed + log.flow[i] * (from - begins),
        to: flowed + log.flow[i] * (to - begins),
      })

      if dose.end > ends { break }
      next += 1
    }

    if log.flow[i] * span != 0.0 { flowed += log.flow[i] * span }
  }

  slugs
}

// Returns when the next reading becomes the nearest one, which is never for the last.
fn handover(time: [F64], index: Int) -> F64 {
  require 0 <= index < time.size

  if index + 1 < time.size { time[index] / 2.0 + time[index + 1] / 2.0 } else { F64.infinity() }
}

// Returns the salt that went in between two moments, which are both within the dose's time.
fn Dose.salt_between(self, from: F64, to: F64) -> F64 {
  if from == @start and to == @end { @amount } else { @amount * ((to - from) / (@end - @start)) }
}

// Returns the same salt as doses that are in order and don't overlap, so that one pass over the log
// can place them, however many there are.
fn added_up(doses: [Dose]) -> List<Dose> {
  var moments = doses.map(dose => dose.start) + doses.map(dose => dose.end)
  moments.sort()
  moments.dedup()

  // A rate is in parts of the whole, so that only a dose that takes next to no time overflows it.
  whole = total(doses)
  var rates = Sums.of_size(moments.size), at_once = List.filled(moments.size, 0.0)
  for dose in doses {
    first = moments.partition_point(moment => moment < dose.start)
    end = moments.partition_point(moment => moment < dose.end)
    rate = dose.amount / whole / (dose.end - dose.start)
    if rate.is_finite() { rates.add(first, end, rate) } else { at_once[first] += dose.amount }
  }

  var added = List<Dose>()
  for i, start in moments {
    if at_once[i] > 0.0 { added.push(Dose { amount: at_once[i], start, end: start }) }
    end = moments.get(i + 1) else break
    added.push(Dose { amount: rates.at(i) * (end - start) * whole, start, end })
  }

  added
}

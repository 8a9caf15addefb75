// The salt that the technician weighed, and the water that it went in with.

part proofs/doses

import ./curves { Slug, enter_after }
import ./measured { Stretch }
import ./problem { Problem }
import ./readings { Readings }
import ./sums { Sums }
import ./timeline { Timeline, handover }

// Salt that went in evenly from `start` to `end` on the log's clock, or all at once if they're the
// same. It starts no earlier than the pour, and ends by the last reading.
pub data Dose {
  // In the outlet's unit of concentration times `bed_volume`'s unit. Finite, and above 0.
  amount: F64,
  start: F64,
  end: F64,
}

pub spec fn is_possible(dose: Dose, time: [F64], poured_at: F64) -> Bool {
  dose.amount.is_finite()
    and dose.start.is_finite()
    and dose.end.is_finite()
    and dose.amount > 0.0
    and dose.start >= poured_at
    and dose.end >= dose.start
    and time.size > 0
    and dose.end <= time[time.size - 1]
}

pub spec fn is_first_bad(doses: [Dose], time: [F64], poured_at: F64, index: Int) -> Bool {
  0 <= index < doses.size
    and not is_possible(doses[index], time, poured_at)
    and every i in 0..index { is_possible(doses[i], time, poured_at) }
}

// Fails with the first dose that's impossible.
pub fn check(doses: [Dose], time: [F64], poured_at: F64) fails Problem {
  proved require poured_at.is_finite(), time.size == 0 or time[time.size - 1].is_finite()

  claim succeeds == every dose in doses { is_possible(dose, time, poured_at) }
  claim succeeds or fails :bad_dose(index) and is_first_bad(doses, time, poured_at, index)

  for i, dose in doses {
    is_in_log = time.last() is some(last) and poured_at <= dose.start <= dose.end <= last
    if not (is_in_log and dose.amount > 0.0 and dose.amount.is_finite()) { fail :bad_dose(i) }
  }
}

pub fn total(doses: [Dose]) -> F64 {
  claim identical(result, measured.weighed(doses))

  var sum = 0.0
  for dose in doses { sum += dose.amount }
  sum
}

pub spec fn start_from(doses: [Dose], moment: F64) -> Bool {
  every dose in doses { dose.start >= moment and dose.end >= moment }
}

// Returns the doses without any salt that was poured after the flow had stopped for good.
pub fn entering(doses: [Dose], log: Readings) -> List<Dose> {
  require log.flow.size == log.time.size

  proved require log.is_usable(), every dose in doses { dose.start <= dose.end }

  claim identical(measured.weighed(result), measured.poured_before(doses, measured.flow_stops(log)))
  claim every moment: F64 {
    if start_from(doses, moment) { start_from(result, moment) }
  }

  last_wet = log.flow.find_last_where(flow => flow > 0.0) else return []
  stopped = handover(log.time, last_wet)
  var kept = List<Dose>()
  for i, dose in doses {
    invariant identical(measured.weighed(kept), measured.poured_before(doses[..i], stopped))
    invariant every moment: F64 {
      if start_from(doses, moment) { start_from(kept, moment) }
    }

    if dose.start >= stopped { continue }
    end = min(dose.end, stopped)
    kept.push(Dose { amount: dose.salt_between(dose.start, end), start: dose.start, end })
  }

  kept
}

// Returns the water that the doses went in with. While nothing flows the volume stands still, so
// that salt is at the front of the next water.
pub fn slugs_of(doses: [Dose], timeline: Timeline) -> List<Slug> {
  spec log = timeline.log
  spec poured_at = timeline.poured_at

  proved require log.is_usable()

  claim every stretch: Stretch, moment: F64 {
    if stretch.bed_volume > 0.0
        and start_from(doses, moment)
        and measured.is_over_by(log, poured_at, stretch, moment) {
      enter_after(result, stretch)
    }
  }

  first = timeline.first
  added = added_up(doses)
  var slugs = List<Slug>(), next: Size = 0, flowed = 0.0
  for i in first..timeline.end() {
    invariant identical(flowed, measured.volume(log, first, i))
    invariant keep_behind(doses, log, poured_at, slugs)

    flow = timeline.log.flow[i]
    begins = timeline.begins(i)
    ends = handover(timeline.log.time, i)
    while added.get(next) is some(dose) and dose.start < ends {
      decreases added.size - next

      // The first reading is also the nearest one to any moment before it.
      from = if i == first { dose.start } else { max(dose.start, begins) }
      to = min(dose.end, ends)
      slug = Slug {
        salt: dose.salt_between(from, to),
        from: flowed + flow * (from - begins),
        to: flowed + flow * (to - begins),
      }

      prove if i > first { slug.from.is_nan() or slug.from >= flowed } by {
        adds_no_less(flowed, flow, from, begins)
      }

      proof stays_behind(doses, log, poured_at, slugs, i, slug)
      slugs.push(slug)

      if dose.end > ends { break }
      next += 1
    }

    water = timeline.water(i)
    if water != 0.0 { flowed += water }
  }

  slugs
}

// Returns the salt that went in between two moments, which are both within the dose's time.
fn Dose.salt_between(self, from: F64, to: F64) -> F64 {
  if from == @start and to == @end { @amount } else { @amount * ((to - from) / (@end - @start)) }
}

// Returns the same salt as doses that are in order and don't overlap, so that one pass over the log
// can place them, however many there are.
fn added_up(doses: [Dose]) -> List<Dose> {
  claim every moment: F64 {
    if start_from(doses, moment) { start_from(result, moment) }
  }

  var moments = doses.map(dose => dose.start) + doses.map(dose => dose.end)
  moments.sort()
  prove every earliest: F64 {
    if start_from(doses, earliest) {
      every moment in moments { moment >= earliest }
    }
  }

  moments.dedup()

  // A rate is in parts of the whole, so that only a dose that takes next to no time overflows it.
  whole = total(doses)
  var rates = Sums.of_size(moments.size), at_once = List.filled(moments.size, 0.0)
  for dose in doses {
    first = moments.partition_point(moment => moment < dose.start)
    end = moments.partition_point(moment => moment < dose.end)
    rate = dose.amount / whole / (dose.end - dose.start)
    if rate.is_finite() { rates.add(first, end, rate) } else { at_once[first] += dose.amount }
  }

  var added = List<Dose>()
  for i, start in moments {
    if at_once[i] > 0.0 { added.push(Dose { amount: at_once[i], start, end: start }) }
    end = moments.get(i + 1) else break
    added.push(Dose { amount: rates.at(i) * (end - start) * whole, start, end })
  }

  added
}

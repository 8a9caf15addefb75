// The salt that the technician weighed, and the water that it went in with.

import ./sums { Sums }

// Salt that went in evenly from `start` to `end` on the log's clock, or all at once if they're the
// same. It starts no earlier than the pour, and ends by the last reading.
pub data Dose {
  // In the outlet's unit of concentration times `bed_volume`'s unit. Finite, and above 0.
  amount: F64,
  start: F64,
  end: F64,
}

pub fn total(doses: [Dose]) -> F64 {
  var sum = 0.0
  for dose in doses { sum += dose.amount }
  sum
}

// Returns the same salt as doses that are in order and don't overlap, so that one pass over the log
// can place them, however many there are.
fn added_up(doses: [Dose]) -> List<Dose> {
  var moments = doses.map(dose => dose.start) + doses.map(dose => dose.end)
  moments.sort()
  moments.dedup()

  // A rate is in parts of the whole, so that only a dose that takes next to no time overflows it.
  whole = total(doses)
  var rates = Sums.of_size(moments.size), at_once = List.filled(moments.size, 0.0)
  for dose in doses {
    first = moments.partition_point(moment => moment < dose.start)
    end = moments.partition_point(moment => moment < dose.end)
    rate = dose.amount / whole / (dose.end - dose.start)
    if rate.is_finite() { rates.add(first, end, rate) } else { at_once[first] += dose.amount }
  }

  var added = List<Dose>()
  for i, start in moments {
    if at_once[i] > 0.0 { added.push(Dose { amount: at_once[i], start, end: start }) }
    end = moments.get(i + 1) else break
    added.push(Dose { amount: rates.at(i) * (end - start) * whole, start, end })
  }

  added
}

// The technician's log, and what makes one fit to use.

import ./measured
import ./problem { Problem, Column, BadReading }

// One entry in each array for each moment that was logged. Any units will do, if the flow is
// volume per unit of `time`, and both ends use the same unit of concentration. With doses, `inlet`
// may be empty.
pub data Readings { time: [F64], inlet: [F64], outlet: [F64], flow: [F64] }

// Says whether a timestamp is a finite number that's later than the one before it.
pub spec fn advances(time: [F64], index: Int) -> Bool {
  0 <= index < time.size
    and time[index].is_finite()
    and (index == 0 or time[index - 1] < time[index])
}

pub spec fn is_first_bad_time(time: [F64], index: Int) -> Bool {
  0 <= index < time.size and not advances(time, index) and every i in 0..index { advances(time, i) }
}

// Says whether the timestamps increase, each has a finite reading from every instrument that was
// used, and no flow is negative.
pub spec fn Readings.is_usable(self) -> Bool {
  @has_equal_sizes()
    and every i in 0..@time.size { advances(@time, i) }
    and every value in @inlet { value.is_finite() }
    and every value in @outlet { value.is_finite() }
    and every value in @flow { value.is_finite() and value >= 0.0 }
}

// An inlet with no probe doesn't count.
pub fn Readings.has_equal_sizes(self) -> Bool {
  (@inlet.is_empty() or @inlet.size == @time.size)
    and @outlet.size == @time.size
    and @flow.size == @time.size
}

pub fn Readings.without_inlet(self) -> Readings {
  // Claims call this too, so a slip here mustn't be able to empty them.
  claim result.inlet.size == 0
    and identical(result.time, @time)
    and identical(result.outlet, @outlet)
    and identical(result.flow, @flow)

  Readings { ..self, inlet: [] }
}

// Says whether a line's inlet, outlet or flow reading is the logger's mark for a missing one. The
// arrays may differ in size, since this is also asked while they're being checked.
pub fn Readings.is_marked(self, index: Int, missing_mark: F64?) -> Bool {
  claim result == measured.is_marked(self, index, missing_mark)

  mark = missing_mark else return false
  has_mark(@inlet, index, mark) or has_mark(@outlet, index, mark) or has_mark(@flow, index, mark)
}

pub fn has_mark(values: [F64], index: Int, mark: F64) -> Bool {
  values.get(index) is some(value) and (value == mark or value.is_nan() and mark.is_nan())
}

// Fails with the log's first fault. The timestamps are looked at before anything else, and on every
// line. Nothing else is asked of a line that will be left out.
pub fn Readings.check(self, needs_inlet: Bool = true, mark: F64? = none) fails Problem {
  claim (fails :time_not_increasing(_)) == any i in 0..@time.size { not advances(@time, i) }
  claim if fails :time_not_increasing(index) { is_first_bad_time(@time, index) }
  claim succeeds or fails :time_not_increasing(_) | :wrong_size(_) | :bad_reading(_)
  claim if succeeds { @has_equal_sizes() }
  claim succeeds
    == (measured.is_usable_where_unmarked(self, mark)
      and if needs_inlet {
        @inlet.size == @time.size
      } else {
        measured.is_usable_where_unmarked(@without_inlet(), mark)
      })

  for i, time in @time {
    if not (time.is_finite() and (i == 0 or time > @time[i - 1])) { fail :time_not_increasing(i) }
  }

  if needs_inlet or not @inlet.is_empty() { @check_column(:inlet, @inlet, mark) }

  // If the inlet isn't needed, a mark there leaves the line's other readings in use.
  believed = if needs_inlet { self } else { @without_inlet() }
  believed.check_column(:outlet, @outlet, mark)
  believed.check_column(:flow, @flow, mark)
}

fn Readings.check_column(self, column: Column, values: [F64], mark: F64?) fails Problem {
  claim succeeds or fails :wrong_size(_) | :bad_reading(_)
  claim succeeds
    == (values.size == @time.size and every i in 0..values.size {
      is_possible(column, values[i]) or measured.is_marked(self, i, mark)
    })

  if values.size != @time.size { fail :wrong_size(column) }
  for index, value in values {
    if not (is_possible(column, value) or @is_marked(index, mark)) {
      fail :bad_reading(BadReading { column, index })
    }
  }
}

// A concentration may be negative, since a probe's offset is removed with the background.
pub fn is_possible(column: Column, value: F64) -> Bool {
  value.is_finite() and (column != :flow or value >= 0.0)
}

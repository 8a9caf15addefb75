// The technician's log, and what makes one fit to use.

import ./measured
import ./problem { Problem, Column, BadReading }

// One entry in each array for each moment that was logged. Any units will do, if the flow is
// volume per unit of `time`, and both ends use the same unit of concentration. With doses, `inlet`
// may be empty.
pub data Readings { time: [F64], inlet: [F64], outlet: [F64], flow: [F64] }

// Says whether a timestamp is a finite number that's later than the one before it.
pub spec fn advances(time: [F64], index: Int) -> Bool {
  0 <= index < time.size
    and time[index].is_finite()
    and (index == 0 or time[index - 1] < time[index])
}

pub spec fn is_first_bad_time(time: [F64], index: Int) -> Bool {
  0 <= index < time.size and not advances(time, index) and every i in 0..index { advances(time, i) }
}

// Says whether the timestamps increase, each has a finite reading from every instrument that was
// used, and no flow is negative.
pub spec fn Readings.is_usable(self) -> Bool {
  @has_equal_sizes()
    and every i in 0..@time.size { advances(@time, i) }
    and every value in @inlet { value.is_finite() }
    and every value in @outlet { value.is_finite() }
    and every value in @flow { value.is_finite() and value >= 0.0 }
}

// An inlet with no probe doesn't count.
pub fn Readings.has_equal_sizes(self) -> Bool {
  (@inlet.is_empty() or @inlet.size == @time.size)
    and @outlet.size == @time.size
    and @flow.size == @time.size
}

pub fn Readings.without_inlet(self) -> Readings {
  // Claims call this too, so a slip here mustn't be able to empty them.
  claim result.inlet.size == 0
    and identical(result.time, @time)
    and identical(result.outlet, @outlet)
    and identical(result.flow, @flow)

  Readings { ..self, inlet: [] }
}

// What becomes of a line. A dry one is kept with a flow of 0, since leaving it out would take the
// hours with no flow with it.
pub type Fate = kept | dry | left_out

// Says whether a line's inlet, outlet or flow reading is the logger's mark for a missing one. The
// arrays may differ in size, since this is asked before they're checked.
pub fn Readings.is_marked(self, index: Int, mark: F64?) -> Bool {
  claim result == measured.is_marked(self, index, mark)

  has_mark(@inlet, index, mark) or has_mark(@outlet, index, mark) or has_mark(@flow, index, mark)
}

pub fn has_mark(values: [F64], index: Int, missing_mark: F64?) -> Bool {
  claim result == measured.is_mark(values, index, missing_mark)

  mark = missing_mark else return false
  values.get(index) is some(value) and is_mark(value, mark)
}

pub fn is_mark(value: F64, mark: F64) -> Bool { value == mark or value.is_nan() and mark.is_nan() }

// Says whether each of a column's readings is possible, or the mark, or on a line that's left out.
pub spec fn is_sound(column: Column, values: [F64], mark: F64?, fates: [Fate]) -> Bool {
  every i in 0..values.size {
    is_possible(column, values[i])
      or measured.is_mark(values, i, mark)
      or i < fates.size and fates[i] is :left_out
  }
}

// Fails with the log's first fault. The timestamps are looked at before anything else, and on every
// line. Nothing else is asked of a mark, or of a line that will be left out.
pub fn Readings.check(self, needs_inlet: Bool = true, mark: F64? = none, fates: [Fate] = [])
    fails Problem {
  claim (fails :time_not_increasing(_)) == any i in 0..@time.size { not advances(@time, i) }
  claim if fails :time_not_increasing(index) { is_first_bad_time(@time, index) }
  claim succeeds or fails :time_not_increasing(_) | :wrong_size(_) | :bad_reading(_)
  claim succeeds
    == (@has_equal_sizes()
      and (@inlet.size == @time.size or not needs_inlet)
      and is_sound(:inlet, @inlet, mark, fates)
      and is_sound(:outlet, @outlet, mark, fates)
      and is_sound(:flow, @flow, mark, fates)
      and every i in 0..@time.size { advances(@time, i) })

  for i, time in @time {
    if not (time.is_finite() and (i == 0 or time > @time[i - 1])) { fail :time_not_increasing(i) }
  }

  if needs_inlet or not @inlet.is_empty() { @check_column(:inlet, @inlet, mark, fates) }
  @check_column(:outlet, @outlet, mark, fates)
  @check_column(:flow, @flow, mark, fates)
}

fn Readings.check_column(self, column: Column, values: [F64], mark: F64?, fates: [Fate])
    fails Problem {
  claim succeeds or fails :wrong_size(_) | :bad_reading(_)
  claim succeeds == (values.size == @time.size and is_sound(column, values, mark, fates))

  if values.size != @time.size { fail :wrong_size(column) }
  for index, value in values {
    if is_possible(column, value) or has_mark(values, index, mark) { continue }
    if fates.get(index) is not some(:left_out) { fail :bad_reading(BadReading { column, index }) }
  }
}

// A concentration may be negative, since a probe's offset is removed with the background.
pub fn is_possible(column: Column, value: F64) -> Bool {
  value.is_finite() and (column != :flow or value >= 0.0)
}

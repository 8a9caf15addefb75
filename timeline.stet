// Says which of a log's readings come after the pour, and the time and the water that each of
// those stands for.

import ./measured
import ./problem { Problem }
import ./readings { Readings }

// A flow that's under a twentieth of the mean is a trickle, in which a probe may be dry.
const trickles_per_mean_flow = 20.0

pub type Timeline {
  pub readonly log: Readings,
  pub readonly poured_at: F64,
  // The index of the first reading from the pour onward.
  pub readonly first: Size,
  // The water that each of those readings stands for, and all of it together. Copies of a timeline
  // share the list.
  waters: Frozen<List<F64>>,
  pub readonly volume: F64,
  // That water over their time, hours with no flow included. It's NaN if they have no time.
  pub readonly mean_flow: F64,
} where log.flow.size == log.time.size and first > 0 and first + waters.size == log.time.size
  claim every i in @first..@log.time.size {
    identical(@waters[i - @first], measured.volume_at(@log, @first, i))
  }
  claim @first == measured.first_after(@log.time, @poured_at)
  claim identical(@volume, measured.volume(@log, @first, @log.time.size))
  claim identical(@mean_flow, measured.mean_flow(@log, @poured_at))
  claim if @mean_flow > 0.0 { @volume != 0.0 }

// Returns none if nothing was logged before the pour.
pub fn Timeline.of(log: Readings, poured_at: F64) -> Timeline? {
  require log.flow.size == log.time.size

  claim (result is none) == (measured.first_after(log.time, poured_at) == 0)
  claim if result is some(timeline) {
    identical(timeline.log, log) and identical(timeline.poured_at, poured_at)
  }

  first = log.time.find_where(time => not (time < poured_at)) else log.time.size
  if first == 0 { return none }

  waters = List.filled_by(log.time.size - first, k => {
    log.flow[first + k] * span_of(log.time, first, first + k)
  })

  var volume = 0.0, duration = 0.0
  for i in first..log.time.size {
    invariant identical(duration, measured.duration(log.time, first, i))
    invariant identical(volume, measured.volume(log, first, i))

    duration += span_of(log.time, first, i)
    if waters[i - first] != 0.0 { volume += waters[i - first] }
  }

  Timeline {
    log,
    poured_at,
    first,
    waters: Frozen.of(waters),
    volume,
    mean_flow: volume / duration,
  }
}

// The readings from the pour onward are those in `first..end()`.
pub fn Timeline.end(self) -> Size { @log.time.size }

// Returns the water that one of them stands for.
pub fn Timeline.water(self, index: Int) -> F64 {
  require @first <= index < @end()

  claim identical(result, measured.volume_at(@log, @first, index))

  @waters[index - @first]
}

// Returns when that water begins to flow.
pub fn Timeline.begins(self, index: Int) -> F64 {
  require @first <= index < @end()

  if index > @first { return handover(@log.time, index - 1) }
  handover(@log.time, index) - span_of(@log.time, @first, index)
}

// Returns the volume that flowed after the pour. Until the first reading's water begins, that's at
// the first reading's flow.
pub fn Timeline.flowed_since_pour(self) -> F64 {
  require @first < @end()

  claim identical(result, measured.flowed_since(@log, @poured_at))

  begins = @begins(@first)
  if begins > @poured_at { @volume + @log.flow[@first] * (begins - @poured_at) } else { @volume }
}

pub fn Timeline.has_mean_flow(self) -> Bool { @mean_flow > 0.0 and @mean_flow.is_finite() }

// Returns how long one bed volume takes to flow.
pub fn Timeline.nominal_stay(self, bed_volume: F64) -> F64 fails Problem {
  stay = bed_volume / @mean_flow
  if not (1e-300 <= stay <= 1e300) { fail :out_of_range }
  stay
}

// A flow that's under this is a trickle.
pub fn Timeline.trickle_limit(self) -> F64 { @mean_flow / trickles_per_mean_flow }

// Says whether a reading, which may be from before the pour, had more than a trickle.
pub fn Timeline.is_wet(self, index: Int) -> Bool {
  require 0 <= index < @end()

  @log.flow[index] > 0.0 and @log.flow[index] >= @trickle_limit()
}

// Returns when the next reading becomes the nearest one, which is never for the last.
pub fn handover(time: [F64], index: Int) -> F64 {
  require 0 <= index < time.size

  if index + 1 < time.size { time[index] / 2.0 + time[index + 1] / 2.0 } else { F64.infinity() }
}

// Returns how long a reading stands for, which is halfway to each of its neighbors. The background
// may have been logged long before the pour, so the first reading after it reaches no further back
// than forward.
fn span_of(time: [F64], first: Int, index: Int) -> F64 {
  require 0 < index < time.size

  before = time[index] - time[index - 1]
  after = if index + 1 < time.size { time[index + 1] - time[index] } else { 0.0 }
  back = if index == first { min(before, after) } else { before }
  (back + after) / 2.0
}

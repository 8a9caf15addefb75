// Finds where too much passed between two readings for a log to be trusted.

import ./measured
import ./probe { Probe }
import ./readings { Readings }
import ./timeline { Timeline }

// A log is in its tail once this part of the outlet's salt is out, and can't have a gap after that.
const out_before_tail = 0.9

// The most that may pass between two readings, by the clock and in water.
pub data StepLimit { time: F64, volume: F64 }

// Returns the index of the reading that ends the log's first gap. `salt_out` is all of the salt
// that the outlet saw.
pub fn first(outlet: Probe, salt_out: F64, limit: StepLimit) -> Size? {
  spec log = outlet.timeline.log
  spec poured_at = outlet.timeline.poured_at

  proved require log.is_usable(), identical(outlet.answers, :whole(log.outlet))
  proved require identical(
    salt_out,
    measured.salt_after(log, poured_at, log.outlet, outlet.background),
  )

  claim if result is some(index) {
    measured.ends_gap(log, poured_at, outlet.background, limit, index)
  }

  claim every i in 0..(result else log.time.size) {
    not measured.ends_gap(log, poured_at, outlet.background, limit, i)
  }

  // The two readings around a gap stand for all of it, so their salt is a guess and isn't counted.
  timeline = outlet.timeline
  var salt_before = 0.0
  for i in timeline.first..timeline.end() {
    invariant identical(
      salt_before,
      measured.salt(log, log.outlet, outlet.background, timeline.first, i - 1),
    )
    invariant every j in 0..i {
      not measured.ends_gap(log, poured_at, outlet.background, limit, j)
    }

    if ends_long_step(timeline, i, limit) and not is_in_tail(salt_before, salt_out) { return i }
    if i > timeline.first and outlet.salt_at(i - 1) is some(salt) { salt_before += salt }
  }

  none
}

// Only time after the pour counts. A long step is one even with no flow at its ends, since batches
// may have passed unlogged.
fn ends_long_step(timeline: Timeline, index: Int, limit: StepLimit) -> Bool {
  require timeline.first <= index < timeline.end()

  Readings { time, flow, .. } = timeline.log
  step = time[index] - (if index == timeline.first { timeline.poured_at } else { time[index - 1] })
  step > limit.time or step * (flow[index - 1] / 2.0 + flow[index] / 2.0) > limit.volume
}

fn is_in_tail(salt_before: F64, salt_out: F64) -> Bool {
  salt_out > 0.0 and salt_before / salt_out >= out_before_tail
}

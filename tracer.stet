// Works out how much added salt passed each end after the pour.

import ./measured
import ./probe { Probe }
import ./problem { Problem }
import ./readings { Readings }
import ./timeline { Timeline }

pub data Tracer { timeline: Timeline, inlet: Probe?, outlet: Probe, salt_in: F64, salt_out: F64 }

pub fn Tracer.inlet_background(self) -> F64 { @inlet?.background else 0.0 }

// If the inlet has no readings, its background and its salt are 0.
pub fn Tracer.of(log: Readings, poured_at: F64, needs_inlet: Bool = true) -> Tracer fails Problem {
  require log.has_equal_sizes()
  proved require log.is_usable()

  claim never fails :time_not_increasing(_) | :bad_dose(_) | :out_too_soon
  claim if fails :no_flow { measured.shows_no_flow(log, poured_at) }
  claim if succeeds { measured.has_enough_lines(log, poured_at) }
  claim if fails :no_background | :too_few_readings | :no_flow {
    not measured.has_enough_lines(log, poured_at)
  }

  claim if succeeds {
    measured.is_inlet_background(result.inlet_background(), log, poured_at)
      and measured.is_background(result.outlet.background, log, log.outlet, poured_at)
  }

  claim if succeeds and needs_inlet { result.salt_in > 0.0 }
  claim if succeeds {
    identical(
      result.salt_in,
      measured.salt_after(log, poured_at, log.inlet, result.inlet_background()),
    )
  }

  claim if succeeds {
    identical(
      result.salt_out,
      measured.salt_after(log, poured_at, log.outlet, result.outlet.background),
    )
  }

  claim if succeeds {
    result.timeline.mean_flow > 0.0
      and identical(result.timeline.log, log)
      and identical(result.timeline.poured_at, poured_at)
  }

  claim if succeeds {
    identical(
      result.salt_out / result.salt_in,
      measured.recovery(log, poured_at, result.inlet_background(), result.outlet.background),
    )
  }

  // The background depends on the mean flow, but the lack of one is named first.
  timeline = Timeline.of(log, poured_at) else fail :no_background
  first = timeline.first
  if log.flow[..first].all(flow => flow == 0.0) { fail :no_background }
  if log.time.size - first < 2 { fail :too_few_readings }
  if log.flow[first..].all(flow => flow == 0.0) { fail :no_flow }
  if not timeline.has_mean_flow() { fail :out_of_range }

  outlet = Probe.of(:whole(log.outlet), timeline) else fail :no_background
  inlet = if log.inlet.is_empty() { none } else { Probe.of(:whole(log.inlet), timeline) }
  salt_in = if inlet is some(probe) { probe.salt() } else { 0.0 }
  salt_out = outlet.salt()
  if not (salt_in.is_finite() and salt_out.is_finite()) { fail :out_of_range }
  if needs_inlet and salt_in <= 0.0 { fail :no_salt_at_inlet }
  Tracer { timeline, inlet, outlet, salt_in, salt_out }
}

// A log is in its tail once this part of the outlet's salt is out, and can't have a gap after that.
const out_before_tail = 0.9

// The most that may pass between two readings, by the clock and in water.
pub data StepLimit { time: F64, volume: F64 }

// Returns the index of the reading that ends the log's first gap. A long step is one even with no
// flow at its ends, since batches may have passed unlogged.
pub fn Tracer.first_gap(self, limit: StepLimit) -> Size? {
  proved require @timeline.log.is_usable()
  proved require identical(
    @salt_out,
    measured.salt_after(
      @timeline.log, @timeline.poured_at, @timeline.log.outlet, @outlet.background,
    ),
  )

  claim if result is some(index) {
    measured.ends_gap(@timeline.log, @timeline.poured_at, @outlet.background, limit, index)
  }

  claim every i in 0..(result else @timeline.log.time.size) {
    not measured.ends_gap(@timeline.log, @timeline.poured_at, @outlet.background, limit, i)
  }

  first = @timeline.first

  // The two readings around a gap stand for all of it, so their salt is a guess and isn't counted.
  var salt_before = 0.0
  for i in first..@timeline.log.time.size {
    invariant identical(
      salt_before,
      measured.salt(@timeline.log, @timeline.log.outlet, @outlet.background, first, i - 1),
    )
    invariant every j in 0..i {
      not measured.ends_gap(@timeline.log, @timeline.poured_at, @outlet.background, limit, j)
    }

    step = @timeline.log.time[i]
      - (if i == first { @timeline.poured_at } else { @timeline.log.time[i - 1] })
    flowed = step * (@timeline.log.flow[i - 1] / 2.0 + @timeline.log.flow[i] / 2.0)
    if (step > limit.time or flowed > limit.volume) and not @is_in_tail(salt_before) { return i }

    if i > first and @outlet.salt_at(i - 1) is some(salt) { salt_before += salt }
  }

  none
}

fn Tracer.is_in_tail(self, salt_before: F64) -> Bool {
  @salt_out > 0.0 and salt_before / @salt_out >= out_before_tail
}

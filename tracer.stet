// Turns a log into the water and the added salt that passed each end after the pour.

import ./measured { Stretch }
import ./problem { Problem }
import ./readings { Readings }

// The water that one reading stands for, and the amount of added salt in it at each end. Noise
// makes some amounts negative. They're kept, since dropping them would turn noise into salt.
pub data Parcel { volume: F64, salt_in: F64, salt_out: F64 }

pub spec fn volume_of(parcels: [Parcel]) -> F64 {
  last = parcels.last() else return 0.0
  volume_of(parcels[..parcels.size - 1]) + last.volume
}

// A NaN doesn't count, since curves that have one are refused.
pub spec fn is_salt(amount: F64) -> Bool { amount < 0.0 or amount > 0.0 }

// Says whether the outlet's salt is all before a stretch, and the inlet's is all after it.
pub spec fn leave_before_entering(parcels: [Parcel], stretch: Stretch) -> Bool {
  last = parcels.last() else return true
  before = parcels[..parcels.size - 1]
  leave_before_entering(before, stretch)
    and (not is_salt(last.salt_out) or stretch.starts_after(volume_of(parcels)))
    and (not is_salt(last.salt_in) or stretch.ends_by(volume_of(before)))
}

pub data Tracer {
  inlet_background: F64,
  outlet_background: F64,
  parcels: List<Parcel>,
  total: Parcel,
  mean_flow: F64,
}

// If the inlet has no readings, its background and its salt are 0.
pub fn Tracer.of(log: Readings, poured_at: F64, needs_inlet: Bool = true) -> Tracer fails Problem {
  require log.has_equal_sizes()
  proved require log.is_usable()

  claim never fails :time_not_increasing(_) | :bad_dose(_) | :out_too_soon
  claim if fails :no_flow { measured.shows_no_flow(log, poured_at) }
  claim if succeeds { measured.has_enough_lines(log, poured_at) }
  claim if fails :no_background | :too_few_readings | :no_flow {
    not measured.has_enough_lines(log, poured_at)
  }

  claim if succeeds {
    measured.is_inlet_background(result.inlet_background, log, poured_at)
      and measured.is_background(result.outlet_background, log, log.outlet, poured_at)
  }

  claim if succeeds {
    identical(
      result.total.volume,
      measured.volume(log, measured.first_after(log.time, poured_at), log.time.size),
    )
  }

  claim if succeeds and needs_inlet { result.total.salt_in > 0.0 }
  claim if succeeds {
    identical(
      result.total.salt_in,
      measured.salt_after(log, poured_at, log.inlet, result.inlet_background),
    )
  }

  claim if succeeds {
    identical(
      result.total.salt_out,
      measured.salt_after(log, poured_at, log.outlet, result.outlet_background),
    )
  }

  claim if succeeds {
    measured.first_after(log.time, poured_at) > 0 and result.parcels.size > 0
  }

  claim if succeeds {
    result.mean_flow > 0.0 and identical(result.mean_flow, measured.mean_flow(log, poured_at))
  }

  claim if succeeds {
    identical(
      result.total.salt_out / result.total.salt_in,
      measured.recovery(log, poured_at, result.inlet_background, result.outlet_background),
    )
  }

  claim if succeeds {
    every stretch: Stretch {
      if measured.leaves_before_entering(
        log, poured_at, result.inlet_background, result.outlet_background, stretch,
      ) {
        leave_before_entering(result.parcels, stretch)
      }
    }
  }

  first = log.time.partition_point(time => time < poured_at)
  prove first == measured.first_after(log.time, poured_at)

  // The background depends on the mean flow, but the lack of one is named first.
  if log.flow[..first].all(flow => flow == 0.0) { fail :no_background }
  if log.time.size - first < 2 { fail :too_few_readings }
  if log.flow[first..].all(flow => flow == 0.0) { fail :no_flow }

  mean_flow = mean_flow_from(log, first)
  if not (mean_flow > 0.0 and mean_flow.is_finite()) { fail :out_of_range }

  has_inlet = not log.inlet.is_empty()
  inlet_background = if has_inlet {
    background(log.inlet[..first], log.flow[..first], mean_flow)
  } else {
    0.0
  }

  outlet_background = background(log.outlet[..first], log.flow[..first], mean_flow)

  var parcels = List<Parcel>()
  var total = Parcel { volume: 0.0, salt_in: 0.0, salt_out: 0.0 }
  for i in first..log.time.size {
    invariant identical(total.volume, measured.volume(log, first, i))
    invariant identical(total.salt_in, measured.salt(log, log.inlet, inlet_background, first, i))
    invariant identical(total.salt_out, measured.salt(log, log.outlet, outlet_background, first, i))
    invariant identical(total.volume, volume_of(parcels))
    invariant every stretch: Stretch {
      if measured.leaves_before_entering(
        log, poured_at, inlet_background, outlet_background, stretch,
      ) {
        leave_before_entering(parcels, stretch)
      }
    }

    volume = log.flow[i] * span_of(log.time, i, first)
    if volume == 0.0 { continue }

    salt_in = if has_inlet { volume * (log.inlet[i] - inlet_background) } else { 0.0 }
    salt_out = volume * (log.outlet[i] - outlet_background)
    prove if not has_inlet or log.inlet[i] == inlet_background { not is_salt(salt_in) }
    prove if log.outlet[i] == outlet_background { not is_salt(salt_out) }
    spec before = parcels
    parcels.push(Parcel { volume, salt_in, salt_out })
    prove identical(parcels[..parcels.size - 1], before)
    prove identical(volume_of(parcels), measured.volume(log, first, i + 1))
    total.volume += volume
    total.salt_in += salt_in
    total.salt_out += salt_out
  }

  if not (total.salt_in.is_finite() and total.salt_out.is_finite()) { fail :out_of_range }
  if needs_inlet and total.salt_in <= 0.0 { fail :no_salt_at_inlet }
  Tracer { inlet_background, outlet_background, parcels, total, mean_flow }
}

// The most that may pass between two readings, by the clock and in water.
pub data StepLimit { time: F64, volume: F64 }

// Returns the index of the reading that ends the log's first gap. A long step is one even with no
// flow at its ends, since batches may have passed unlogged.
pub fn Tracer.first_gap(self, log: Readings, poured_at: F64, limit: StepLimit) -> Size? {
  proved require log.is_usable(), measured.first_after(log.time, poured_at) > 0
  proved require identical(
    @total.salt_out,
    measured.salt_after(log, poured_at, log.outlet, @outlet_background),
  )

  claim if result is some(index) {
    measured.ends_gap(log, poured_at, @outlet_background, limit, index)
  }

  claim every i in 0..(result else log.time.size) {
    not measured.ends_gap(log, poured_at, @outlet_background, limit, i)
  }

  first = log.time.partition_point(time => time < poured_at)
  prove first == measured.first_after(log.time, poured_at)

  // The two readings around a gap stand for all of it, so their salt is a guess and isn't counted.
  var salt_before = 0.0
  for i in first..log.time.size {
    invariant identical(
      salt_before,
      measured.salt(log, log.outlet, @outlet_background, first, i - 1),
    )
    invariant every j in 0..i {
      not measured.ends_gap(log, poured_at, @outlet_background, limit, j)
    }

    step = log.time[i] - (if i == first { poured_at } else { log.time[i - 1] })
    flowed = step * (log.flow[i - 1] / 2.0 + log.flow[i] / 2.0)
    is_in_tail = @total.salt_out > 0.0 and salt_before / @total.salt_out >= 0.9
    if (step > limit.time or flowed > limit.volume) and not is_in_tail { return i }

    if i > first {
      volume = log.flow[i - 1] * span_of(log.time, i - 1, first)
      if volume != 0.0 {
        salt_before += volume * (log.outlet[i - 1] - @outlet_background)
      }
    }
  }

  none
}

// Returns the volume that flowed after the pour. Until the time that the first reading stands for,
// that's at the first reading's flow.
pub fn Tracer.flowed_since(self, log: Readings, poured_at: F64) -> F64 {
  spec start = measured.first_after(log.time, poured_at)

  proved require log.is_usable(), 0 < start < log.time.size - 1
  proved require identical(@total.volume, measured.volume(log, start, log.time.size))

  claim identical(result, measured.flowed_since(log, poured_at))

  first = log.time.partition_point(time => time < poured_at)
  prove first == start

  begins = log.time[first] / 2.0 + log.time[first + 1] / 2.0 - span_of(log.time, first, first)
  if begins > poured_at {
    @total.volume + log.flow[first] * (begins - poured_at)
  } else {
    @total.volume
  }
}

// Returns the mean flow over the readings from an index on, hours with no flow included.
pub fn mean_flow_from(log: Readings, first: Int) -> F64 {
  require log.flow.size == log.time.size, 0 < first <= log.time.size

  claim if result > 0.0 { measured.volume(log, first, log.time.size) != 0.0 }
  claim identical(
    result,
    measured.volume(log, first, log.time.size) / measured.duration(log.time, first, log.time.size),
  )

  var volume = 0.0, duration = 0.0
  for i in first..log.time.size {
    invariant identical(duration, measured.duration(log.time, first, i))
    invariant identical(volume, measured.volume(log, first, i))

    span = span_of(log.time, i, first)
    duration += span
    if log.flow[i] * span != 0.0 { volume += log.flow[i] * span }
  }

  volume / duration
}

// Returns the median, so that a stray spike doesn't move it. A reading with no flow or just a
// trickle is left out, since the probe may have been dry.
fn background(values: [F64], flow: [F64], mean_flow: F64) -> F64 fails Problem {
  require values.size == flow.size

  proved require every value in values { value.is_finite() }
  claim succeeds == measured.has_wet_reading(flow, mean_flow, flow.size)
  claim if succeeds {
    measured.is_median(result, measured.wet_readings(values, flow, mean_flow, values.size))
  }

  var wet = List<F64>()
  for i, value in values {
    invariant identical(wet, measured.wet_readings(values, flow, mean_flow, i))
    invariant every x in wet { x.is_finite() }
    invariant (wet.size > 0) == measured.has_wet_reading(flow, mean_flow, i)

    if is_wet(flow[i], mean_flow) { wet.push(value) }
  }

  if wet.is_empty() { fail :no_background }
  median(wet)
}

// Says whether a flow is more than a trickle.
pub fn is_wet(flow: F64, mean_flow: F64) -> Bool { flow > 0.0 and flow >= mean_flow / 20.0 }

pub fn median(values: [F64]) -> F64 {
  require values.size > 0

  proved require every value in values { value.is_finite() }
  claim measured.is_median(result, values)

  var ordered = copy values
  ordered.sort()
  ordered[(ordered.size - 1) / 2] / 2.0 + ordered[ordered.size / 2] / 2.0
}

// Returns how long a reading stands for, which is halfway to each of its neighbors. The background
// may have been logged long before the pour, so the first reading after it reaches no further back
// than forward.
pub fn span_of(time: [F64], index: Int, first: Int) -> F64 {
  require 0 < index < time.size

  before = time[index] - time[index - 1]
  after = if index + 1 < time.size { time[index + 1] - time[index] } else { 0.0 }
  back = if index == first { min(before, after) } else { before }
  (back + after) / 2.0
}

// Turns a log into the water and the added salt that passed each end after the pour.

import ./measured { Stretch }
import ./probe { Probe }
import ./problem { Problem }
import ./readings { Readings }
import ./timeline { Timeline }

// The water that one reading stands for, and the amount of added salt in it at each end. Noise
// makes some amounts negative. They're kept, since dropping them would turn noise into salt.
pub data Parcel { volume: F64, salt_in: F64, salt_out: F64 }

pub spec fn volume_of(parcels: [Parcel]) -> F64 {
  last = parcels.last() else return 0.0
  volume_of(parcels[..parcels.size - 1]) + last.volume
}

// A NaN doesn't count, since curves that have one are refused.
pub spec fn is_salt(amount: F64) -> Bool { amount < 0.0 or amount > 0.0 }

// Says whether the outlet's salt is all before a stretch, and the inlet's is all after it.
pub spec fn leave_before_entering(parcels: [Parcel], stretch: Stretch) -> Bool {
  last = parcels.last() else return true
  before = parcels[..parcels.size - 1]
  leave_before_entering(before, stretch)
    and (not is_salt(last.salt_out) or stretch.starts_after(volume_of(parcels)))
    and (not is_salt(last.salt_in) or stretch.ends_by(volume_of(before)))
}

pub data Tracer {
  timeline: Timeline,
  inlet: Probe?,
  outlet: Probe,
  parcels: List<Parcel>,
  total: Parcel,
}

pub fn Tracer.inlet_background(self) -> F64 { @inlet?.background else 0.0 }

// If the inlet has no readings, its background and its salt are 0.
pub fn Tracer.of(log: Readings, poured_at: F64, needs_inlet: Bool = true) -> Tracer fails Problem {
  require log.has_equal_sizes()
  proved require log.is_usable()

  claim never fails :time_not_increasing(_) | :bad_dose(_) | :out_too_soon
  claim if fails :no_flow { measured.shows_no_flow(log, poured_at) }
  claim if succeeds { measured.has_enough_lines(log, poured_at) }
  claim if fails :no_background | :too_few_readings | :no_flow {
    not measured.has_enough_lines(log, poured_at)
  }

  claim if succeeds {
    measured.is_inlet_background(result.inlet_background(), log, poured_at)
      and measured.is_background(result.outlet.background, log, log.outlet, poured_at)
  }

  claim if succeeds {
    identical(
      result.total.volume,
      measured.volume(log, measured.first_after(log.time, poured_at), log.time.size),
    )
  }

  claim if succeeds and needs_inlet { result.total.salt_in > 0.0 }
  claim if succeeds {
    identical(
      result.total.salt_in,
      measured.salt_after(log, poured_at, log.inlet, result.inlet_background()),
    )
  }

  claim if succeeds {
    identical(
      result.total.salt_out,
      measured.salt_after(log, poured_at, log.outlet, result.outlet.background),
    )
  }

  claim if succeeds {
    measured.first_after(log.time, poured_at) > 0 and result.parcels.size > 0
  }

  claim if succeeds {
    result.timeline.mean_flow > 0.0
      and identical(result.timeline.log, log)
      and identical(result.timeline.poured_at, poured_at)
  }

  claim if succeeds {
    identical(
      result.total.salt_out / result.total.salt_in,
      measured.recovery(log, poured_at, result.inlet_background(), result.outlet.background),
    )
  }

  claim if succeeds {
    every stretch: Stretch {
      if measured.leaves_before_entering(
        log,
        poured_at,
        result.inlet_background(),
        result.outlet.background,
        stretch,
      ) {
        leave_before_entering(result.parcels, stretch)
      }
    }
  }

  // The background depends on the mean flow, but the lack of one is named first.
  timeline = Timeline.of(log, poured_at) else fail :no_background
  first = timeline.first
  if log.flow[..first].all(flow => flow == 0.0) { fail :no_background }
  if log.time.size - first < 2 { fail :too_few_readings }
  if log.flow[first..].all(flow => flow == 0.0) { fail :no_flow }
  if not timeline.has_mean_flow() { fail :out_of_range }

  outlet = Probe.of(:whole(log.outlet), timeline) else fail :no_background
  inlet = if log.inlet.is_empty() { none } else { Probe.of(:whole(log.inlet), timeline) }
  spec inlet_background = inlet?.background else 0.0
  spec outlet_background = outlet.background

  var parcels = List<Parcel>()
  var total = Parcel { volume: 0.0, salt_in: 0.0, salt_out: 0.0 }
  for i in first..log.time.size {
    invariant identical(total.volume, measured.volume(log, first, i))
    invariant identical(total.salt_in, measured.salt(log, log.inlet, inlet_background, first, i))
    invariant identical(total.salt_out, measured.salt(log, log.outlet, outlet_background, first, i))
    invariant identical(total.volume, volume_of(parcels))
    invariant every stretch: Stretch {
      if measured.leaves_before_entering(
        log, poured_at, inlet_background, outlet_background, stretch,
      ) {
        leave_before_entering(parcels, stretch)
      }
    }

    volume = timeline.water(i)
    if volume == 0.0 { continue }

    salt_in = if inlet is some(probe) { probe.salt_at(i) else 0.0 } else { 0.0 }
    salt_out = outlet.salt_at(i) else 0.0
    spec before = parcels
    parcels.push(Parcel { volume, salt_in, salt_out })
    prove identical(parcels[..parcels.size - 1], before)
    prove identical(volume_of(parcels), measured.volume(log, first, i + 1))
    total.volume += volume
    total.salt_in += salt_in
    total.salt_out += salt_out
  }

  if not (total.salt_in.is_finite() and total.salt_out.is_finite()) { fail :out_of_range }
  if needs_inlet and total.salt_in <= 0.0 { fail :no_salt_at_inlet }
  Tracer { timeline, inlet, outlet, parcels, total }
}

// The most that may pass between two readings, by the clock and in water.
pub data StepLimit { time: F64, volume: F64 }

// Returns the index of the reading that ends the log's first gap. A long step is one even with no
// flow at its ends, since batches may have passed unlogged.
pub fn Tracer.first_gap(self, limit: StepLimit) -> Size? {
  proved require @timeline.log.is_usable()
  proved require identical(
    @total.salt_out,
    measured.salt_after(
      @timeline.log, @timeline.poured_at, @timeline.log.outlet, @outlet.background,
    ),
  )

  claim if result is some(index) {
    measured.ends_gap(@timeline.log, @timeline.poured_at, @outlet.background, limit, index)
  }

  claim every i in 0..(result else @timeline.log.time.size) {
    not measured.ends_gap(@timeline.log, @timeline.poured_at, @outlet.background, limit, i)
  }

  first = @timeline.first

  // The two readings around a gap stand for all of it, so their salt is a guess and isn't counted.
  var salt_before = 0.0
  for i in first..@timeline.log.time.size {
    invariant identical(
      salt_before,
      measured.salt(@timeline.log, @timeline.log.outlet, @outlet.background, first, i - 1),
    )
    invariant every j in 0..i {
      not measured.ends_gap(@timeline.log, @timeline.poured_at, @outlet.background, limit, j)
    }

    step = @timeline.log.time[i]
      - (if i == first { @timeline.poured_at } else { @timeline.log.time[i - 1] })
    flowed = step * (@timeline.log.flow[i - 1] / 2.0 + @timeline.log.flow[i] / 2.0)
    is_in_tail = @total.salt_out > 0.0 and salt_before / @total.salt_out >= 0.9
    if (step > limit.time or flowed > limit.volume) and not is_in_tail { return i }

    if i > first and @outlet.salt_at(i - 1) is some(salt) { salt_before += salt }
  }

  none
}

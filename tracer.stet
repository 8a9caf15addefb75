// Works out how much added salt passed each end after the pour, and lays it out as curves.

import ./curves { Curves, max_points }
import ./doses { Dose }
import ./measured { Stretch }
import ./probe { Probe }
import ./problem { Problem }
import ./readings { Readings }
import ./timeline { Timeline }

// What tells how much salt went in, and when.
pub type Source = inlet(Probe) | weighed([Dose])

pub data Tracer { timeline: Timeline, source: Source, outlet: Probe, salt_in: F64, salt_out: F64 }

// With doses, the inlet's readings aren't looked at.
pub fn Tracer.of(log: Readings, poured_at: F64, weighed: [Dose] = []) -> Tracer fails Problem {
  require log.has_equal_sizes(), not weighed.is_empty() or log.inlet.size == log.time.size
  proved require log.is_usable()

  claim never fails :time_not_increasing(_) | :bad_dose(_) | :out_too_soon
  claim if fails :no_flow { measured.shows_no_flow(log, poured_at) }
  claim if succeeds { measured.has_enough_lines(log, poured_at) }
  claim if fails :no_background | :too_few_readings | :no_flow {
    not measured.has_enough_lines(log, poured_at)
  }

  claim if succeeds {
    identical(result.timeline.log, log)
      and identical(result.timeline.poured_at, poured_at)
      and result.timeline.mean_flow > 0.0
  }

  claim if succeeds {
    result.is_measured(result.outlet, log.outlet, result.salt_out)
  }

  claim if succeeds {
    match result.source {
      :inlet(inlet) => weighed.is_empty() and result.is_measured(inlet, log.inlet, result.salt_in)
      :weighed(given) => not weighed.is_empty()
        and identical(given, weighed)
        and identical(result.salt_in, measured.weighed(weighed))
    }
  }

  claim if succeeds { result.salt_in > 0.0 and result.recovery().is_finite() }

  timeline = checked_timeline(log, poured_at)
  outlet = Probe.of(:whole(log.outlet), timeline) else fail :no_background
  source: Source = if weighed.is_empty() {
    :inlet(Probe.of(:whole(log.inlet), timeline) else fail :no_background)
  } else {
    :weighed(weighed)
  }

  tracer = Tracer { timeline, source, outlet, salt_in: source.salt(), salt_out: outlet.salt() }
  if not (tracer.salt_in.is_finite() and tracer.salt_out.is_finite()) { fail :out_of_range }
  if tracer.salt_in <= 0.0 { fail :no_salt_at_inlet }
  if not tracer.recovery().is_finite() { fail :out_of_range }
  tracer
}

// Says whether a probe has a column's readings, and measured.stet's background and salt for them.
pub spec fn Tracer.is_measured(self, probe: Probe, column: [F64], salt: F64) -> Bool {
  Timeline { log, poured_at, .. } = @timeline
  identical(probe.timeline, @timeline)
    and identical(probe.answers, :whole(column))
    and measured.is_background(probe.background, log, column, poured_at)
    and identical(salt, measured.salt_after(log, poured_at, column, probe.background))
}

// A background depends on the mean flow, but the lack of one is named first.
fn checked_timeline(log: Readings, poured_at: F64) -> Timeline fails Problem {
  require log.flow.size == log.time.size

  timeline = Timeline.of(log, poured_at) else fail :no_background
  if log.flow[..timeline.first].all(flow => flow == 0.0) { fail :no_background }
  if timeline.end() - timeline.first < 2 { fail :too_few_readings }
  if log.flow[timeline.first..].all(flow => flow == 0.0) { fail :no_flow }
  if not timeline.has_mean_flow() { fail :out_of_range }
  timeline
}

fn Source.salt(self) -> F64 {
  match self {
    :inlet(probe) => probe.salt()
    :weighed(weighed) => doses.total(weighed)
  }
}

// Returns 0 if there are doses.
pub fn Tracer.inlet_background(self) -> F64 {
  if @source is :inlet(probe) { probe.background } else { 0.0 }
}

pub fn Tracer.recovery(self) -> F64 { @salt_out / @salt_in }

pub data Layout {
  curves: Curves,
  // The outlet's curve from the first reading after the pour, though `curves` may begin earlier.
  logged_outlet: List<F64>,
  // The part of the salt that any water took into the bed, and so is in the inlet's curve.
  entered: F64,
}

pub fn Tracer.laid_out(self, bed_volume: F64) -> Layout fails Problem {
  spec log = @timeline.log
  spec poured_at = @timeline.poured_at

  proved require log.is_usable(), bed_volume > 0.0, @timeline.mean_flow > 0.0
  proved require @is_measured(@outlet, log.outlet, @salt_out)
  proved require if @source is :inlet(inlet) { @is_measured(inlet, log.inlet, @salt_in) }
  proved require if @source is :weighed(weighed) {
    every dose in weighed { dose.start <= dose.end }
  }

  claim succeeds or fails :log_too_long
  claim if succeeds { 0 < result.curves.inlet.size <= max_points }
  claim if succeeds {
    match @source {
      :inlet(_) => result.entered == 1.0
      :weighed(weighed) => identical(
        result.entered,
        measured.poured_before(weighed, measured.flow_stops(log)) / @salt_in,
      )
    }
  }

  // The curves keep apart any salt that left before the rest entered.
  claim if succeeds and @source is :inlet(inlet) {
    every stretch: Stretch {
      if identical(stretch.bed_volume, bed_volume)
          and measured.leaves_before_entering(
            log, poured_at, inlet.background, @outlet.background, stretch,
          ) {
        result.curves.are_apart_at(stretch.start)
      }
    }
  }

  claim if succeeds and @source is :weighed(weighed) {
    every stretch: Stretch, moment: F64 {
      if identical(stretch.bed_volume, bed_volume)
          and measured.leaves_before_entering(log, poured_at, 0.0, @outlet.background, stretch)
          and measured.is_over_by(log, poured_at, stretch, moment)
          and doses.start_from(weighed, moment) {
        result.curves.are_apart_at(stretch.start)
      }
    }
  }

  logged_outlet = @outlet.curve(bed_volume)
  match @source {
    :inlet(probe) => {
      Layout {
        curves: Curves.of(probe.curve(bed_volume), logged_outlet),
        logged_outlet,
        entered: 1.0,
      }
    }
    :weighed(weighed) => {
      entering = doses.entering(weighed, @timeline.log)
      slugs = doses.slugs_of(entering, @timeline)
      Layout {
        curves: Curves.of_slugs(slugs, logged_outlet, bed_volume),
        logged_outlet,
        entered: doses.total(entering) / @salt_in,
      }
    }
  }
}

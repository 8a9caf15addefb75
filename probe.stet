// What the inlet probe saw of salt that was weighed. It's a check on the probes, and is kept out
// of the fit.

import ./curves { Curves }
import ./measured
import ./problem { Problem }
import ./readings { Readings }
import ./tracer { Tracer }

// `seen` is a part of the doses' total, and `outlet_lead` is over the probe's own curve.
pub data Probe { background: F64, seen: F64, outlet_lead: F64 }

// Returns none if the lines that the probe answered on are too few to tell anything. The doses and
// the outlet don't need it, so that's no reason to refuse the log.
pub fn Probe.of(log: Readings, poured_at: F64, bed_volume: F64, weighed: F64) -> Probe?
    fails Problem {
  require log.has_equal_sizes()
  proved require log.is_usable()

  claim never fails :time_not_increasing(_) | :bad_dose(_) | :no_flow
  claim if succeeds {
    (result is not none) == measured.has_enough_lines(log, poured_at)
  }

  claim if succeeds and result is some(probe) {
    measured.is_inlet_background(probe.background, log, poured_at)
      and probe.seen == measured.salt_after(log, poured_at, log.inlet, probe.background) / weighed
  }

  tracer = Tracer.of(log, poured_at, needs_inlet: false) catch :no_background | :too_few_readings
      | :no_flow {
    return none
  }

  seen = tracer.total.salt_in / weighed
  if not seen.is_finite() { fail :out_of_range }

  outlet_lead = Curves.of(tracer.parcels, bed_volume).outlet_lead()
  Probe { background: tracer.inlet_background, seen, outlet_lead }
}

// Returns the outlet's lead, given the one over the doses. Swapped probes show in the probe's
// curve, but that's only noise if it missed most of the salt.
pub fn Probe.greater_lead(self, over_doses: F64) -> F64 {
  if @seen >= 0.5 { max(over_doses, @outlet_lead) } else { over_doses }
}

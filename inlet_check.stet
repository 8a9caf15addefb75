// What the inlet probe saw of salt that was weighed. It's a check on the probes, and is kept out
// of the fit.

part proofs/inlet_check

import ./curves { Curves }
import ./measured
import ./probe { Probe }
import ./problem { Problem }
import ./readings { Readings }
import ./timeline { Timeline }
import ./tracer { Tracer }

// A probe that saw less of the doses than this shows only noise, so it can't show a swap.
const min_seen = 0.5

pub data InletCheck {
  background: F64,
  // The probe's salt, as a part of the doses' total.
  seen: F64,
  // The outlet's lead over the probe's curve, which shows a swap. It's absent if that's only noise.
  outlet_lead: F64?,
}

// `answers` has the probe's reading on each line, or none where it wrote the mark. Returns none if
// there are no answers, or too few to tell anything. The doses and the outlet don't need them, so
// that's no reason to refuse the log.
pub fn InletCheck.of(
  answers: [F64?],
  tracer: Tracer,
  outlet_curve: [F64],
  bed_volume: F64,
) -> InletCheck? fails Problem {
  require answers.is_empty() or answers.size == tracer.timeline.end()

  spec log = tracer.timeline.log
  spec poured_at = tracer.timeline.poured_at

  proved require every answer in answers { answer is none or answer is some(x) and x.is_finite() }

  claim succeeds or fails :out_of_range | :log_too_long
  claim if succeeds {
    (result is none)
      == (answers.is_empty() or not measured.has_enough_answers(answers, log, poured_at))
  }

  claim if succeeds and result is some(check) {
    measured.is_median(check.background, measured.wet_answers(answers, log, poured_at))
      and check.seen
        == measured.salt_answered(answers, log, poured_at, check.background) / tracer.salt_in
      and (check.outlet_lead is none or check.seen >= 0.5)
  }

  if answers.is_empty() or not has_answered_enough(answers, tracer.timeline) { return none }
  probe = try Probe.of(:patchy(answers), tracer.timeline)
  seen = probe.salt() / tracer.salt_in
  if not seen.is_finite() { fail :out_of_range }

  outlet_lead: F64? = if seen >= min_seen {
    Curves.of(probe.curve(bed_volume), outlet_curve).outlet_lead()
  } else {
    none
  }

  InletCheck { background: probe.background, seen, outlet_lead }
}

// Says whether the probe answered on two of the lines from the pour onward, or on all of them. Only
// lines with flow count, since on the others a mark is as good as a number.
fn has_answered_enough(answers: [F64?], timeline: Timeline) -> Bool {
  require answers.size == timeline.end()

  var flowing: Size = 0, answered: Size = 0
  for i in timeline.first..timeline.end() {
    invariant flowing
      == range_list(timeline.first, i).count(k => measured.has_flow(timeline.log, k))
    invariant answered == range_list(timeline.first, i)
      .count(k => measured.has_flow(timeline.log, k) and measured.is_answered(answers, k))

    if timeline.log.flow[i] > 0.0 { flowing += 1 }
    if timeline.log.flow[i] > 0.0 and answers[i] is not none { answered += 1 }
  }

  answered >= min(flowing, 2)
}

// Returns the outlet's lead over the curves that are fitted, or over the probe's if that's greater.
pub fn greater_lead(curves: Curves, check: InletCheck?) -> F64 {
  lead = curves.outlet_lead()
  if check?.outlet_lead is some(over_probe) { max(lead, over_probe) } else { lead }
}

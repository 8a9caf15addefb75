// What the inlet probe saw of salt that was weighed. It's a check on the probes, and is kept out
// of the fit.

part proofs/inlet_check

import ./curves { Curves }
import ./measured
import ./probe { Probe }
import ./problem { Problem }
import ./readings { Readings }
import ./timeline { Timeline }

// A probe that saw less of the doses than this shows only noise, so it can't show a swap.
const min_seen = 0.5

// `seen` is the probe's salt, as a part of the doses' total.
pub data InletCheck { probe: Probe, seen: F64 }

// `answers` has the probe's reading on each of the log's lines, or none where it wrote the mark.
// Returns none if those are too few to tell anything. The doses and the outlet don't need them, so
// that's no reason to refuse the log.
pub fn InletCheck.of(answers: [F64?], timeline: Timeline, weighed: F64) -> InletCheck?
    fails Problem {
  require answers.size == timeline.end()

  spec log = timeline.log
  spec poured_at = timeline.poured_at

  proved require log.is_usable()
  proved require every answer in answers { answer is none or answer is some(x) and x.is_finite() }

  claim succeeds or fails :out_of_range
  claim if succeeds {
    (result is not none) == measured.has_enough_answers(answers, log, poured_at)
  }

  claim if succeeds and result is some(check) {
    measured.is_median(check.probe.background, measured.wet_answers(answers, log, poured_at))
      and check.seen
        == measured.salt_answered(answers, log, poured_at, check.probe.background) / weighed
  }

  first = timeline.first

  probe = try Probe.of(:patchy(answers), timeline)

  // Only lines with flow count, since on the others a mark is as good as a number.
  var flowing: Size = 0, answered: Size = 0
  for i in first..timeline.end() {
    invariant flowing == range_list(first, i).count(k => measured.has_flow(log, k))
    invariant answered == range_list(first, i)
      .count(k => measured.has_flow(log, k) and measured.is_answered(answers, k))

    if timeline.log.flow[i] > 0.0 { flowing += 1 }
    if timeline.log.flow[i] > 0.0 and answers[i] is not none { answered += 1 }
  }

  if answered < min(flowing, 2) { return none }

  seen = probe.salt() / weighed
  if not seen.is_finite() { fail :out_of_range }
  InletCheck { probe, seen }
}

// Returns the outlet's lead, given the one over the doses. Swapped probes show in the probe's
// curve, but that's only noise if it missed most of the salt.
pub fn InletCheck.greater_lead(self, over_doses: F64, outlet: [F64], bed_volume: F64) -> F64
    fails Problem {
  if not (@seen >= min_seen) { return over_doses }
  max(over_doses, Curves.of(@probe.curve(bed_volume), outlet).outlet_lead())
}

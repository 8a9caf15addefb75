// What the inlet probe saw of salt that was weighed. It's a check on the probes, and is kept out
// of the fit.

part proofs/probe

import ./curves { Curves }
import ./doses { Slug }
import ./measured
import ./problem { Problem }
import ./readings { Readings }
import ./timeline { Timeline }
import ./tracer { median }

// `seen` is a part of the doses' total, and `slugs` is that salt in the water that it came with.
pub data Probe { background: F64, seen: F64, slugs: List<Slug> }

// `answers` has the probe's reading on each of the log's lines, or none where it wrote the mark.
// Returns none if those are too few to tell anything. The doses and the outlet don't need them, so
// that's no reason to refuse the log.
pub fn Probe.of(answers: [F64?], timeline: Timeline, weighed: F64) -> Probe? fails Problem {
  require answers.size == timeline.end()

  spec log = timeline.log
  spec poured_at = timeline.poured_at

  proved require log.is_usable()
  proved require every answer in answers { answer is none or answer is some(x) and x.is_finite() }

  claim succeeds or fails :out_of_range
  claim if succeeds {
    (result is not none) == measured.has_enough_answers(answers, log, poured_at)
  }

  claim if succeeds and result is some(probe) {
    measured.is_median(probe.background, measured.wet_answers(answers, log, poured_at))
      and probe.seen == measured.salt_answered(answers, log, poured_at, probe.background) / weighed
  }

  first = timeline.first

  var wet = List<F64>()
  for i in 0..first {
    invariant identical(wet, measured.wet_answers_before(answers, log.flow, timeline.mean_flow, i))

    if answers[i] is some(value) and timeline.is_wet(i) { wet.push(value) }
  }

  if wet.is_empty() { return none }
  background = median(wet)

  // Only lines with flow count, since on the others a mark is as good as a number.
  var flowing: Size = 0, answered: Size = 0
  for i in first..timeline.end() {
    invariant flowing == range_list(first, i).count(k => measured.has_flow(log, k))
    invariant answered == range_list(first, i)
      .count(k => measured.has_flow(log, k) and measured.is_answered(answers, k))

    if timeline.log.flow[i] > 0.0 { flowing += 1 }
    if timeline.log.flow[i] > 0.0 and answers[i] is not none { answered += 1 }
  }

  if answered < min(flowing, 2) { return none }

  var slugs = List<Slug>(), flowed = 0.0, salt = 0.0
  for i in first..timeline.end() {
    invariant identical(salt, measured.salt_in_answers(answers, log, background, first, i))

    volume = timeline.water(i)
    if volume == 0.0 { continue }

    if answers[i] is some(value) {
      slug = Slug { salt: volume * (value - background), from: flowed, to: flowed + volume }
      slugs.push(slug)
      salt += slug.salt
    }

    flowed += volume
  }

  seen = salt / weighed
  if not seen.is_finite() { fail :out_of_range }
  Probe { background, seen, slugs }
}

// Returns the outlet's lead, given the one over the doses. Swapped probes show in the probe's
// curve, but that's only noise if it missed most of the salt. The outlet's curve is the one in
// `logged`, which the probe's marks can't change.
pub fn Probe.greater_lead(self, over_doses: F64, logged: Curves, bed_volume: F64) -> F64
    fails Problem {
  if not (@seen >= 0.5) { return over_doses }
  max(over_doses, logged.with_inlet(@slugs, bed_volume).outlet_lead())
}

// What the inlet probe saw of salt that was weighed. It's a check on the probes, and is kept out
// of the fit.

part proofs/probe

import ./curves { Curves }
import ./doses { Slug }
import ./measured
import ./problem { Problem }
import ./readings { Readings }
import ./tracer { is_wet, median, span_of }

// `seen` is a part of the doses' total, and `slugs` is that salt in the water that it came with.
pub data Probe { background: F64, seen: F64, slugs: List<Slug> }

// `answers` has the probe's reading on each of the log's lines, or none where it wrote the mark.
// Returns none if those are too few to tell anything. The doses and the outlet don't need them, so
// that's no reason to refuse the log.
pub fn Probe.of(
  answers: [F64?],
  log: Readings,
  poured_at: F64,
  mean_flow: F64,
  weighed: F64,
) -> Probe? fails Problem {
  require log.has_equal_sizes(), answers.size == log.time.size
  proved require log.is_usable(), measured.first_after(log.time, poured_at) > 0
  proved require identical(mean_flow, measured.mean_flow(log, poured_at))
  proved require every answer in answers { answer is none or answer is some(x) and x.is_finite() }

  claim succeeds or fails :out_of_range
  claim if succeeds {
    (result is not none) == measured.has_enough_answers(answers, log, poured_at)
  }

  claim if succeeds and result is some(probe) {
    measured.is_median(probe.background, measured.wet_answers(answers, log, poured_at))
      and probe.seen == measured.salt_answered(answers, log, poured_at, probe.background) / weighed
  }

  first = log.time.partition_point(time => time < poured_at)
  prove first == measured.first_after(log.time, poured_at)

  var wet = List<F64>()
  for i in 0..first {
    invariant identical(wet, measured.wet_answers_before(answers, log.flow, mean_flow, i))

    if answers[i] is some(value) and is_wet(log.flow[i], mean_flow) { wet.push(value) }
  }

  if wet.is_empty() { return none }
  background = median(wet)

  // Only lines with flow count, since on the others a mark is as good as a number.
  var flowing: Size = 0, answered: Size = 0
  for i in first..log.time.size {
    invariant flowing == range_list(first, i).count(k => measured.has_flow(log, k))
    invariant answered == range_list(first, i)
      .count(k => measured.has_flow(log, k) and measured.is_answered(answers, k))

    if log.flow[i] > 0.0 { flowing += 1 }
    if log.flow[i] > 0.0 and answers[i] is not none { answered += 1 }
  }

  if answered < min(flowing, 2) { return none }

  var slugs = List<Slug>(), flowed = 0.0, salt = 0.0
  for i in first..log.time.size {
    invariant identical(salt, measured.salt_in_answers(answers, log, background, first, i))

    volume = log.flow[i] * span_of(log.time, i, first)
    if volume == 0.0 { continue }

    if answers[i] is some(value) {
      slug = Slug { salt: volume * (value - background), from: flowed, to: flowed + volume }
      slugs.push(slug)
      salt += slug.salt
    }

    flowed += volume
  }

  seen = salt / weighed
  if not seen.is_finite() { fail :out_of_range }
  Probe { background, seen, slugs }
}

// Returns the outlet's lead, given the one over the doses. Swapped probes show in the probe's
// curve, but that's only noise if it missed most of the salt. The outlet's curve is the one in
// `logged`, which the probe's marks can't change.
pub fn Probe.greater_lead(self, over_doses: F64, logged: Curves, bed_volume: F64) -> F64
    fails Problem {
  if not (@seen >= 0.5) { return over_doses }
  max(over_doses, logged.with_inlet(@slugs, bed_volume).outlet_lead())
}

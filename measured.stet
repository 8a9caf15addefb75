// What the log says, for claims to compare a report with. Nothing here is built, and it has to
// stay apart from the code that it checks.

import ./doses { Dose }
import ./gaps { StepLimit }
import ./readings { Readings, advances }

pub spec fn is_mark(values: [F64], i: Int, missing_mark: F64?) -> Bool {
  missing_mark is some(mark)
    and 0 <= i < values.size
    and (if mark.is_nan() { values[i].is_nan() } else { values[i] == mark })
}

pub spec fn is_marked(log: Readings, i: Int, mark: F64?) -> Bool {
  is_mark(log.inlet, i, mark) or is_mark(log.outlet, i, mark) or is_mark(log.flow, i, mark)
}

// Says whether a line's flow is possible and unmarked.
pub spec fn is_metered(flow: [F64], i: Int, mark: F64?) -> Bool {
  0 <= i < flow.size and flow[i].is_finite() and flow[i] >= 0.0 and not is_mark(flow, i, mark)
}

// A column's values on those lines, before `end`.
pub spec fn metered(values: [F64], flow: [F64], mark: F64?, end: Int) -> [F64] {
  decreases end

  claim result.size <= max(end, 0)

  if not (0 < end <= values.size) { return [] }
  before = metered(values, flow, mark, end - 1)
  if is_metered(flow, end - 1, mark) { before + [values[end - 1]] } else { before }
}

// A twentieth of the mean flow over those lines, or 0 if they have none.
pub spec fn trickle_limit(log: Readings, mark: F64?, poured_at: F64) -> F64 {
  opaque

  time = metered(log.time, log.flow, mark, log.time.size)
  flow = metered(log.flow, log.flow, mark, log.time.size)
  mean = mean_flow(Readings { time, inlet: [], outlet: [], flow }, poured_at)
  if first_after(time, poured_at) > 0 and mean > 0.0 and mean.is_finite() {
    mean / 20.0
  } else {
    0.0
  }
}

// Says whether a line has a marked probe, and a flow of 0 or a trickle.
pub spec fn is_dry(log: Readings, i: Int, mark: F64?, poured_at: F64) -> Bool {
  (is_mark(log.inlet, i, mark) or is_mark(log.outlet, i, mark))
    and is_metered(log.flow, i, mark)
    and log.flow.get(i) is some(flow)
    and (flow == 0.0 or flow < trickle_limit(log, mark, poured_at))
}

spec fn dried_probe(probe: [F64], log: Readings, mark: F64?, poured_at: F64) -> [F64] {
  List.filled_by(probe.size, i => {
    if is_dry(log, i, mark, poured_at) and is_mark(probe, i, mark) { 0.0 } else { probe[i] }
  })
}

// The log as it would be if each dry line had a flow of 0, and 0 in place of its marks.
pub spec fn dried(log: Readings, mark: F64?, poured_at: F64) -> Readings {
  opaque

  claim identical(result.time, log.time)
    and result.inlet.size == log.inlet.size
    and result.outlet.size == log.outlet.size
    and result.flow.size == log.flow.size

  if mark is none or not log.has_equal_sizes() { return log }
  Readings {
    time: log.time,
    inlet: dried_probe(log.inlet, log, mark, poured_at),
    outlet: dried_probe(log.outlet, log, mark, poured_at),
    flow: List.filled_by(log.flow.size, i => if is_dry(log, i, mark, poured_at) {
      0.0
    } else {
      log.flow[i]
    }),
  }
}

// The same for the columns that a bed is judged by, which don't include the inlet beside doses.
pub spec fn dried_for(log: Readings, mark: F64?, poured_at: F64, has_doses: Bool) -> Readings {
  dried(if has_doses { log.without_inlet() } else { log }, mark, poured_at)
}

// The indexes of the lines before `end` that have no mark.
pub spec fn unmarked_lines(log: Readings, mark: F64?, end: Int) -> [Int] {
  decreases end

  claim result.size == max(end, 0) - range_list(0, end).count(i => is_marked(log, i, mark))
  claim result.size <= max(end, 0)
  claim every i in result { 0 <= i < end and not is_marked(log, i, mark) }
  claim every k in 1..result.size { result[k - 1] < result[k] }
  claim if result.size == end {
    every k in 0..end { result[k] == k }
  }

  claim if every i in 0..end { not is_marked(log, i, mark) } { result.size == max(end, 0) }

  if end <= 0 { return [] }
  before = unmarked_lines(log, mark, end - 1)
  if is_marked(log, end - 1, mark) { before } else { before + [end - 1] }
}

spec fn picked(values: [F64], lines: [Int]) -> [F64] {
  if values.size == 0 { [] } else { lines.map(i => values.get(i) else 0.0) }
}

// The log as it would be if its marked lines had never been written.
pub spec fn unmarked(log: Readings, mark: F64?) -> Readings {
  lines = unmarked_lines(log, mark, log.time.size)
  Readings {
    time: picked(log.time, lines),
    inlet: picked(log.inlet, lines),
    outlet: picked(log.outlet, lines),
    flow: picked(log.flow, lines),
  }
}

// Says whether two logs are the same, except that one has its mark just where the other has its
// own.
pub spec fn differ_only_in_mark(
  log: Readings,
  mark: F64,
  other: Readings,
  other_mark: F64,
) -> Bool {
  identical(log.time, other.time)
    and is_remarked(log.inlet, mark, other.inlet, other_mark)
    and is_remarked(log.outlet, mark, other.outlet, other_mark)
    and is_remarked(log.flow, mark, other.flow, other_mark)
}

spec fn is_remarked(values: [F64], mark: F64, others: [F64], other_mark: F64) -> Bool {
  values.size == others.size and every i in 0..values.size {
    is_mark(values, i, mark) == is_mark(others, i, other_mark)
      and (is_mark(values, i, mark) or identical(values[i], others[i]))
  }
}

// Says whether all of the timestamps increase, and each line with no mark has a finite reading from
// every instrument that was used, and a flow that isn't negative.
pub spec fn is_usable_where_unmarked(log: Readings, mark: F64?) -> Bool {
  log.has_equal_sizes()
    and every i in 0..log.time.size { advances(log.time, i) }
    and every i in 0..log.inlet.size { is_marked(log, i, mark) or log.inlet[i].is_finite() }
    and every i in 0..log.outlet.size { is_marked(log, i, mark) or log.outlet[i].is_finite() }
    and every i in 0..log.flow.size {
      is_marked(log, i, mark) or log.flow[i].is_finite() and log.flow[i] >= 0.0
    }
}

// Says whether that's so of the dried log, and beside doses, with the inlet put back too.
pub spec fn is_usable(log: Readings, mark: F64?, poured_at: F64, has_doses: Bool) -> Bool {
  rest = dried_for(log, mark, poured_at, has_doses)
  is_usable_where_unmarked(rest, mark)
    and (not has_doses or is_usable_where_unmarked(Readings { ..rest, inlet: log.inlet }, mark))
}

// The index of the first reading that isn't from before the pour.
pub spec fn first_after(time: [F64], poured_at: F64) -> Int {
  claim 0 <= result <= time.size

  time.find_where(moment => not (moment < poured_at)) else time.size
}

// One probe's readings before an index, without those at which the flow was 0 or a trickle, which
// is under a twentieth of the mean.
pub spec fn wet_readings(probe: [F64], flow: [F64], mean: F64, end: Int) -> [F64] {
  decreases end

  if not (0 < end <= min(probe.size, flow.size)) { return [] }
  before = wet_readings(probe, flow, mean, end - 1)
  if flow[end - 1] > 0.0 and flow[end - 1] >= mean / 20.0 {
    before + [probe[end - 1]]
  } else {
    before
  }
}

// Says whether a number is halfway between the two middle values, which may be the same one.
pub spec fn is_median(median: F64, values: [F64]) -> Bool {
  any ordered: List<F64> {
    is_permutation(ordered, values)
      and ordered.size > 0
      and ordered.sorted((a, b) => a < b)
      and identical(median, ordered[(ordered.size - 1) / 2] / 2.0 + ordered[ordered.size / 2] / 2.0)
  }
}

pub spec fn is_background(level: F64, log: Readings, probe: [F64], poured_at: F64) -> Bool {
  first = first_after(log.time, poured_at)
  is_median(level, wet_readings(probe, log.flow, mean_flow(log, poured_at), first))
}

pub spec fn is_inlet_background(level: F64, log: Readings, poured_at: F64) -> Bool {
  if log.inlet.size == 0 { level == 0.0 } else { is_background(level, log, log.inlet, poured_at) }
}

// Says whether there are at least two readings from the pour onward, and each has a flow of 0.
pub spec fn shows_no_flow(log: Readings, poured_at: F64) -> Bool {
  first = first_after(log.time, poured_at)
  log.time.size - first >= 2 and every i in first..log.flow.size { log.flow[i] == 0.0 }
}

// Says whether a log has a background, and two or more readings from the pour onward, with some
// flow.
pub spec fn has_enough_lines(log: Readings, poured_at: F64) -> Bool {
  first = first_after(log.time, poured_at)
  log.time.size - first >= 2
    and not shows_no_flow(log, poured_at)
    and has_wet_reading(log.flow, mean_flow(log, poured_at), first)
}

pub spec fn has_wet_reading(flow: [F64], mean: F64, end: Int) -> Bool {
  any i in 0..min(end, flow.size) { flow[i] > 0.0 and flow[i] >= mean / 20.0 }
}

// How long a reading stands for: halfway to each neighbor, though the first after the pour reaches
// no further back than forward.
pub spec fn time_at(time: [F64], first: Int, i: Int) -> F64 {
  if not (0 < i < time.size) { return 0.0 }
  back = time[i] - time[i - 1]
  forward = if i == time.size - 1 { 0.0 } else { time[i + 1] - time[i] }
  ((if i == first { min(back, forward) } else { back }) + forward) / 2.0
}

pub spec fn volume_at(log: Readings, first: Int, i: Int) -> F64 {
  if 0 <= i < log.flow.size { log.flow[i] * time_at(log.time, first, i) } else { 0.0 }
}

// The time that the readings in `first..end` stand for, whether or not any water flowed.
pub spec fn duration(time: [F64], first: Int, end: Int) -> F64 {
  decreases end - first

  if end <= first {
    0.0
  } else {
    duration(time, first, end - 1) + time_at(time, first, end - 1)
  }
}

pub spec fn volume(log: Readings, first: Int, end: Int) -> F64 {
  decreases end - first

  if end <= first { return 0.0 }
  before = volume(log, first, end - 1)
  added = volume_at(log, first, end - 1)
  if added == 0.0 { before } else { before + added }
}

// The salt above a background that those readings carried past one probe.
pub spec fn salt(log: Readings, probe: [F64], background: F64, first: Int, end: Int) -> F64 {
  decreases end - first

  if end <= first or not (0 < end <= probe.size) { return 0.0 }
  before = salt(log, probe, background, first, end - 1)
  water = volume_at(log, first, end - 1)
  if water == 0.0 { before } else { before + water * (probe[end - 1] - background) }
}

pub spec fn salt_after(log: Readings, poured_at: F64, probe: [F64], background: F64) -> F64 {
  salt(log, probe, background, first_after(log.time, poured_at), log.time.size)
}

// The salt that came out after the pour, as a part of what went in.
pub spec fn recovery(
  log: Readings,
  poured_at: F64,
  inlet_background: F64,
  outlet_background: F64,
) -> F64 {
  salt_after(log, poured_at, log.outlet, outlet_background)
    / salt_after(log, poured_at, log.inlet, inlet_background)
}

// The inlet's reading on each line before `end` whose outlet and flow have no mark, or none where
// the inlet has it.
pub spec fn inlet_answers(log: Readings, mark: F64?, end: Int) -> [F64?] {
  decreases end

  claim result.size == unmarked_lines(log.without_inlet(), mark, end).size

  if end <= 0 { return [] }
  before = inlet_answers(log, mark, end - 1)
  if is_mark(log.outlet, end - 1, mark) or is_mark(log.flow, end - 1, mark) { return before }
  before + [if is_mark(log.inlet, end - 1, mark) { none } else { log.inlet.get(end - 1) }]
}

// The inlet's answers on the lines that are kept beside doses.
pub spec fn answers_beside_doses(log: Readings, mark: F64?, poured_at: F64) -> [F64?] {
  rest = dried_for(log, mark, poured_at, has_doses: true)
  inlet_answers(Readings { ..rest, inlet: log.inlet }, mark, log.time.size)
}

// The answers before an index, without any at which the flow was 0 or a trickle.
pub spec fn wet_answers_before(probe: [F64?], flow: [F64], mean: F64, end: Int) -> [F64] {
  decreases end

  if not (0 < end <= min(probe.size, flow.size)) { return [] }
  before = wet_answers_before(probe, flow, mean, end - 1)
  value = probe[end - 1] else return before
  if flow[end - 1] > 0.0 and flow[end - 1] >= mean / 20.0 { before + [value] } else { before }
}

pub spec fn wet_answers(probe: [F64?], log: Readings, poured_at: F64) -> [F64] {
  wet_answers_before(probe, log.flow, mean_flow(log, poured_at), first_after(log.time, poured_at))
}

// Says whether a probe gave a background, and from the pour onward, answered on two of the lines
// that have flow, or on all of them.
pub spec fn has_enough_answers(probe: [F64?], log: Readings, poured_at: F64) -> Bool {
  after = range_list(first_after(log.time, poured_at), log.time.size)
  answered = after.count(i => has_flow(log, i) and is_answered(probe, i))
  wet_answers(probe, log, poured_at).size > 0
    and (answered >= 2 or answered == after.count(i => has_flow(log, i)))
}

pub spec fn has_flow(log: Readings, i: Int) -> Bool { 0 <= i < log.flow.size and log.flow[i] > 0.0 }

pub spec fn is_answered(probe: [F64?], i: Int) -> Bool {
  0 <= i < probe.size and probe[i] is not none
}

// The salt that a probe's answers in `first..end` show. Each stands for its own line's water.
pub spec fn salt_in_answers(
  probe: [F64?],
  log: Readings,
  background: F64,
  first: Int,
  end: Int,
) -> F64 {
  decreases end - first

  if end <= first or not (0 < end <= probe.size) { return 0.0 }
  before = salt_in_answers(probe, log, background, first, end - 1)
  value = probe[end - 1] else return before
  water = volume_at(log, first, end - 1)
  if water == 0.0 { before } else { before + water * (value - background) }
}

pub spec fn salt_answered(probe: [F64?], log: Readings, poured_at: F64, background: F64) -> F64 {
  salt_in_answers(probe, log, background, first_after(log.time, poured_at), log.time.size)
}

pub spec fn weighed(doses: [Dose]) -> F64 {
  last = doses.last() else return 0.0
  weighed(doses[..doses.size - 1]) + last.amount
}

// When a reading stops being the nearest one. The last never does.
pub spec fn nearest_until(time: [F64], i: Int) -> F64 {
  if 0 <= i < time.size - 1 { time[i] / 2.0 + time[i + 1] / 2.0 } else { F64.infinity() }
}

// When the flow stops for good, which is never if the last reading has any.
pub spec fn flow_stops(log: Readings) -> F64 {
  last_wet = log.flow.find_last_where(flow => flow > 0.0) else return -F64.infinity()
  nearest_until(log.time, last_wet)
}

// The weighed salt that went in before a moment.
pub spec fn poured_before(doses: [Dose], moment: F64) -> F64 {
  last = doses.last() else return 0.0
  before = poured_before(doses[..doses.size - 1], moment)
  if last.start >= moment { return before }
  if last.end <= moment { return before + last.amount }
  before + last.amount * ((moment - last.start) / (last.end - last.start))
}

pub spec fn mean_flow(log: Readings, poured_at: F64) -> F64 {
  first = first_after(log.time, poured_at)
  volume(log, first, log.time.size) / duration(log.time, first, log.time.size)
}

// The water of the readings from the pour onward, and any between the pour and the first of them.
pub spec fn flowed_since(log: Readings, poured_at: F64) -> F64 {
  first = first_after(log.time, poured_at)
  logged = volume(log, first, log.time.size)
  begins = nearest_until(log.time, first) - time_at(log.time, first, first)
  if begins > poured_at and log.flow.get(first) is some(flow) {
    logged + flow * (begins - poured_at)
  } else {
    logged
  }
}

// Says whether too much time or water passed between a reading and the one before it, counting only
// time after the pour, while the readings before those two hold under nine tenths of the outlet's
// salt, or it has none.
pub spec fn ends_gap(
  log: Readings,
  poured_at: F64,
  outlet_background: F64,
  limit: StepLimit,
  i: Int,
) -> Bool {
  first = first_after(log.time, poured_at)
  if not (0 < i < min(log.time.size, log.flow.size) and i >= first) { return false }
  step = log.time[i] - (if i == first { poured_at } else { log.time[i - 1] })
  all = salt_after(log, poured_at, log.outlet, outlet_background)
  water = step * (log.flow[i - 1] / 2.0 + log.flow[i] / 2.0)
  (step > limit.time or water > limit.volume)
    and not (all > 0.0 and salt(log, log.outlet, outlet_background, first, i - 1) / all >= 0.9)
}

// A stretch of the flow after the pour. It starts after a whole number of fiftieths of a bed
// volume, and lasts for four more, so any tenth of a bed volume has one in it.
pub data Stretch { bed_volume: F64, start: u16 }

pub spec fn Stretch.starts_after(self, flowed: F64) -> Bool {
  flowed / @bed_volume * 50.0 < F64(@start)
}

pub spec fn Stretch.ends_by(self, flowed: F64) -> Bool {
  flowed / @bed_volume * 50.0 >= F64(@start) + 4.0
}

// Says whether the outlet was back at its background for good before a stretch, and the inlet
// didn't leave its own until after it, or has no readings.
pub spec fn leaves_before_entering(
  log: Readings,
  poured_at: F64,
  inlet_background: F64,
  outlet_background: F64,
  stretch: Stretch,
) -> Bool {
  first = first_after(log.time, poured_at)
  log.has_equal_sizes() and every i in first..log.time.size {
    (log.outlet[i] == outlet_background or stretch.starts_after(volume(log, first, i + 1)))
      and (log.inlet.size == 0
        or log.inlet[i] == inlet_background
        or stretch.ends_by(volume(log, first, i)))
  }
}

// Says whether a stretch is over before any of the water of the readings from a moment on, starting
// with the nearest one.
pub spec fn is_over_by(log: Readings, poured_at: F64, stretch: Stretch, moment: F64) -> Bool {
  first = first_after(log.time, poured_at)
  every i in first..log.time.size {
    nearest_until(log.time, i) <= moment or stretch.ends_by(volume(log, first, i))
  }
}

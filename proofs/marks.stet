part of marks

// Says whether a line is left out just if it's still marked in the dried log, and is otherwise dry
// just if it was marked before.
spec fn are_fates_of(fates: [Fate], log: Readings, mark: F64?, poured_at: F64) -> Bool {
  dried = measured.dried(log, mark, poured_at)
  fates.size == log.time.size and every i in 0..fates.size {
    (fates[i] is :left_out) == measured.is_marked(dried, i, mark)
      and (fates[i] is :kept) != measured.is_marked(log, i, mark)
  }
}

// The indexes of the lines before `end` that aren't left out.
spec fn kept_indexes(fates: [Fate], end: Int) -> [Int] {
  decreases end

  claim every i in result {
    0 <= i < end and i < fates.size and fates[i] is not :left_out
  }

  if not (0 < end <= fates.size) { return [] }
  before = kept_indexes(fates, end - 1)
  if fates[end - 1] is :left_out { before } else { before + [end - 1] }
}

// Says whether one column has another's readings on those lines, with 0 in place of each mark.
spec fn is_kept_probe(kept: [F64], probe: [F64], indexes: [Int], mark: F64?) -> Bool {
  if probe.size == 0 { return kept.size == 0 }
  kept.size == indexes.size and every k in 0..indexes.size {
    0 <= indexes[k] < probe.size
      and identical(
        kept[k],
        if measured.is_mark(probe, indexes[k], mark) { 0.0 } else { probe[indexes[k]] },
      )
  }
}

// Says whether one log has those lines of another, with a flow of 0 on each dry one.
spec fn has_kept_lines(kept: Readings, log: Readings, mark: F64?, fates: [Fate]) -> Bool {
  indexes = kept_indexes(fates, fates.size)
  log.time.size == fates.size
    and log.flow.size == fates.size
    and kept.time.size == indexes.size
    and kept.flow.size == indexes.size
    and is_kept_probe(kept.inlet, log.inlet, indexes, mark)
    and is_kept_probe(kept.outlet, log.outlet, indexes, mark)
    and every k in 0..indexes.size {
      identical(kept.time[k], log.time[indexes[k]])
        and identical(
          kept.flow[k],
          if fates[indexes[k]] is :dry { 0.0 } else { log.flow[indexes[k]] },
        )
    }
}

spec fn answers_by(fates: [Fate], probe: [F64], mark: F64?, end: Int) -> [F64?] {
  decreases end

  if not (0 < end <= min(probe.size, fates.size)) { return [] }
  before = answers_by(fates, probe, mark, end - 1)
  if fates[end - 1] is :left_out { return before }
  before + [if measured.is_mark(probe, end - 1, mark) { none } else { probe.get(end - 1) }]
}

proof fn keeps_unmarked(fates: [Fate], dried: Readings, mark: F64?, end: Int) {
  require 0 <= end <= fates.size
  require every i in 0..end {
    (fates[i] is :left_out) == measured.is_marked(dried, i, mark)
  }

  decreases end

  claim kept_indexes(fates, end) == measured.unmarked_lines(dried, mark, end)

  if end > 0 { keeps_unmarked(fates, dried, mark, end - 1) }
}

proof fn keeps_dried(kept: Readings, log: Readings, mark: F64?, poured_at: F64, fates: [Fate]) {
  require log.has_equal_sizes(), are_fates_of(fates, log, mark, poured_at)
  require has_kept_lines(kept, log, mark, fates)

  spec dried = measured.dried(log, mark, poured_at)

  claim kept_indexes(fates, fates.size) == measured.unmarked_lines(dried, mark, log.time.size)
  claim identical(kept, measured.unmarked(dried, mark))

  keeps_unmarked(fates, dried, mark, fates.size)
  wanted = measured.unmarked(dried, mark)
  prove identical(kept.time, wanted.time)
  prove identical(kept.inlet, wanted.inlet)
  prove identical(kept.outlet, wanted.outlet)
  prove identical(kept.flow, wanted.flow)
}

proof fn keeps_all(log: Readings, mark: F64?, poured_at: F64, fates: [Fate]) {
  require log.has_equal_sizes(), are_fates_of(fates, log, mark, poured_at)
  require every fate in fates { fate is :kept }

  spec dried = measured.dried(log, mark, poured_at)

  claim measured.unmarked_lines(dried, mark, log.time.size).size == log.time.size
  claim identical(measured.unmarked(dried, mark), log)

  prove identical(dried, log)
}

proof fn answers_unmarked(fates: [Fate], log: Readings, mark: F64?, end: Int) {
  require 0 <= end <= min(fates.size, log.inlet.size)
  require every i in 0..end {
    (fates[i] is :left_out)
      == (measured.is_mark(log.outlet, i, mark) or measured.is_mark(log.flow, i, mark))
  }

  decreases end

  claim identical(answers_by(fates, log.inlet, mark, end), measured.inlet_answers(log, mark, end))

  if end > 0 { answers_unmarked(fates, log, mark, end - 1) }
}

spec fn are_answers_of(answers: [F64?], log: Readings, mark: F64?, poured_at: F64) -> Bool {
  identical(answers, measured.answers_beside_doses(log, mark, poured_at))
    and every value in answers { value is none or value is some(x) and x.is_finite() }
}

proof fn answers_beside_doses(log: Readings, mark: F64?, poured_at: F64, fates: [Fate]) {
  require log.inlet.size == log.time.size, measured.is_usable(log, mark, poured_at, true)
  require are_fates_of(fates, log.without_inlet(), mark, poured_at)

  claim are_answers_of(answers_by(fates, log.inlet, mark, log.time.size), log, mark, poured_at)

  with_inlet = Readings { ..measured.dried_for(log, mark, poured_at, true), inlet: log.inlet }
  answers_unmarked(fates, with_inlet, mark, log.time.size)
  answers_are_finite(with_inlet, mark, log.time.size)
}

proof fn times_rise(time: [F64], from: Int, to: Int) {
  require 0 <= from < to < time.size, every i in 0..time.size { advances(time, i) }
  decreases to - from

  claim time[from] < time[to]

  if from < to - 1 { times_rise(time, from, to - 1) }
}

proof fn leaves_usable(log: Readings, mark: F64?) {
  require measured.is_usable_where_unmarked(log, mark)

  claim measured.unmarked(log, mark).is_usable()

  lines = measured.unmarked_lines(log, mark, log.time.size)
  kept = measured.unmarked(log, mark)
  prove every i in 0..lines.size { advances(kept.time, i) } by {
    if i > 0 { times_rise(log.time, lines[i - 1], lines[i]) }
  }
}

pub proof fn has_same_lines(
  log: Readings,
  mark: F64?,
  other: Readings,
  other_mark: F64?,
  end: Int,
) {
  require every i in 0..end {
    measured.is_marked(log, i, mark) == measured.is_marked(other, i, other_mark)
  }

  decreases end

  claim measured.unmarked_lines(log, mark, end) == measured.unmarked_lines(other, other_mark, end)

  if end > 0 { has_same_lines(log, mark, other, other_mark, end - 1) }
}

pub proof fn leaves_the_same(log: Readings, mark: F64, other: Readings, other_mark: F64) {
  require measured.differ_only_in_mark(log, mark, other, other_mark)

  claim measured.unmarked_lines(log, mark, log.time.size)
    == measured.unmarked_lines(other, other_mark, other.time.size)
  claim identical(measured.unmarked(log, mark), measured.unmarked(other, other_mark))

  has_same_lines(log, mark, other, other_mark, log.time.size)
}

pub proof fn has_same_answers(
  log: Readings,
  mark: F64,
  other: Readings,
  other_mark: F64,
  end: Int,
) {
  require measured.differ_only_in_mark(log, mark, other, other_mark)
  decreases end

  claim identical(
    measured.inlet_answers(log, mark, end),
    measured.inlet_answers(other, other_mark, end),
  )

  if end > 0 { has_same_answers(log, mark, other, other_mark, end - 1) }
}

proof fn answers_are_finite(log: Readings, mark: F64?, end: Int) {
  require measured.is_usable_where_unmarked(log, mark)
  decreases end

  claim every answer in measured.inlet_answers(log, mark, end) {
    answer is none or answer is some(x) and x.is_finite()
  }

  if end > 0 { answers_are_finite(log, mark, end - 1) }
}

pub proof fn always_answers(log: Readings, mark: F64?, end: Int) {
  require end <= log.inlet.size, every i in 0..end { not measured.is_mark(log.inlet, i, mark) }
  decreases end

  claim every answer in measured.inlet_answers(log, mark, end) { answer is not none }

  if end > 0 { always_answers(log, mark, end - 1) }
}

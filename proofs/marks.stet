part of marks

// Says whether a line is left out just if it's still marked in the dried log, and is otherwise dry
// just if it was marked before.
spec fn are_fates_of(fates: [Fate], log: Readings, mark: F64?, poured_at: F64) -> Bool {
  dried = measured.dried(log, mark, poured_at)
  fates.size == log.time.size and every i in 0..fates.size {
    (fates[i] is :left_out) == measured.is_marked(dried, i, mark)
      and (fates[i] is :kept) != measured.is_marked(log, i, mark)
  }
}

proof fn times_rise(time: [F64], from: Int, to: Int) {
  require 0 <= from < to < time.size, every i in 0..time.size { advances(time, i) }
  decreases to - from

  claim time[from] < time[to]

  if from < to - 1 { times_rise(time, from, to - 1) }
}

proof fn leaves_usable(log: Readings, mark: F64?) {
  require measured.is_usable_where_unmarked(log, mark)

  claim measured.unmarked(log, mark).is_usable()

  lines = measured.unmarked_lines(log, mark, log.time.size)
  kept = measured.unmarked(log, mark)
  prove every i in 0..lines.size { advances(kept.time, i) } by {
    if i > 0 { times_rise(log.time, lines[i - 1], lines[i]) }
  }
}

pub proof fn leaves_all(log: Readings, mark: F64?) {
  require log.has_equal_sizes()
  require measured.unmarked_lines(log, mark, log.time.size).size == log.time.size

  claim identical(measured.unmarked(log, mark), log)
}

pub proof fn has_same_lines(
  log: Readings,
  mark: F64?,
  other: Readings,
  other_mark: F64?,
  end: Int,
) {
  require every i in 0..end {
    measured.is_marked(log, i, mark) == measured.is_marked(other, i, other_mark)
  }

  decreases end

  claim measured.unmarked_lines(log, mark, end) == measured.unmarked_lines(other, other_mark, end)

  if end > 0 { has_same_lines(log, mark, other, other_mark, end - 1) }
}

pub proof fn leaves_the_same(log: Readings, mark: F64, other: Readings, other_mark: F64) {
  require measured.differ_only_in_mark(log, mark, other, other_mark)

  claim measured.unmarked_lines(log, mark, log.time.size)
    == measured.unmarked_lines(other, other_mark, other.time.size)
  claim identical(measured.unmarked(log, mark), measured.unmarked(other, other_mark))

  has_same_lines(log, mark, other, other_mark, log.time.size)
}

pub proof fn has_same_answers(
  log: Readings,
  mark: F64,
  other: Readings,
  other_mark: F64,
  end: Int,
) {
  require measured.differ_only_in_mark(log, mark, other, other_mark)
  decreases end

  claim identical(
    measured.inlet_answers(log, mark, end),
    measured.inlet_answers(other, other_mark, end),
  )

  if end > 0 { has_same_answers(log, mark, other, other_mark, end - 1) }
}

pub proof fn answers_are_finite(log: Readings, mark: F64?, end: Int) {
  require measured.is_usable_where_unmarked(log, mark)
  decreases end

  claim every answer in measured.inlet_answers(log, mark, end) {
    answer is none or answer is some(x) and x.is_finite()
  }

  if end > 0 { answers_are_finite(log, mark, end - 1) }
}

pub proof fn always_answers(log: Readings, mark: F64?, end: Int) {
  require end <= log.inlet.size, every i in 0..end { not measured.is_mark(log.inlet, i, mark) }
  decreases end

  claim every answer in measured.inlet_answers(log, mark, end) { answer is not none }

  if end > 0 { always_answers(log, mark, end - 1) }
}

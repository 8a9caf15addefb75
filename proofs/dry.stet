part of dry

proof fn meters_all(values: [F64], flow: [F64], mark: F64, end: Int) {
  require 0 <= end <= values.size, every i in 0..end { measured.is_metered(flow, i, mark) }
  decreases end

  claim identical(measured.metered(values, flow, mark, end), values[..end])

  if end > 0 { meters_all(values, flow, mark, end - 1) }
}

proof fn meters_the_same(log: Readings, mark: F64, other: Readings, other_mark: F64, end: Int) {
  require measured.differ_only_in_mark(log, mark, other, other_mark)
  decreases end

  claim identical(
    measured.metered(log.time, log.flow, mark, end),
    measured.metered(other.time, other.flow, other_mark, end),
  )
  claim identical(
    measured.metered(log.flow, log.flow, mark, end),
    measured.metered(other.flow, other.flow, other_mark, end),
  )

  if end > 0 { meters_the_same(log, mark, other, other_mark, end - 1) }
}

pub proof fn dries_the_same(
  log: Readings,
  mark: F64,
  other: Readings,
  other_mark: F64,
  poured_at: F64,
) {
  require measured.differ_only_in_mark(log, mark, other, other_mark), mark != 0.0, other_mark != 0.0

  claim measured.differ_only_in_mark(
    measured.dried(log, mark, poured_at),
    mark,
    measured.dried(other, other_mark, poured_at),
    other_mark,
  )

  meters_the_same(log, mark, other, other_mark, log.time.size)
  prove identical(
    measured.trickle_limit(log, mark, poured_at),
    measured.trickle_limit(other, other_mark, poured_at),
  )
  prove every i in 0..log.time.size {
    measured.is_dry(log, i, mark, poured_at) == measured.is_dry(other, i, other_mark, poured_at)
  }
}

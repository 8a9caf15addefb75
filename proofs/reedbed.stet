part of reedbed

// The sums of water and salt only read the log's times and flows, and the probe that they're given.
proof fn inlet_is_not_summed(log: Readings, other: Readings) {
  require identical(log.time, other.time),
    identical(log.flow, other.flow),
    identical(log.outlet, other.outlet)

  claim every first: Int, end: Int {
    identical(measured.volume(log, first, end), measured.volume(other, first, end))
  }

  claim every level: F64, first: Int, end: Int {
    identical(
      measured.salt(log, log.outlet, level, first, end),
      measured.salt(other, other.outlet, level, first, end),
    )
  }

  claim every poured_at: F64, level: F64, longest_step: F64, i: Int {
    measured.ends_gap(log, poured_at, level, longest_step, i)
      == measured.ends_gap(other, poured_at, level, longest_step, i)
  }
}

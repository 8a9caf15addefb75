part of reedbed

// The sum of water only reads the log's times and flows.
proof fn inlet_is_not_summed(log: Readings, other: Readings) {
  require identical(log.time, other.time), identical(log.flow, other.flow)

  claim every first: Int, end: Int {
    identical(measured.volume(log, first, end), measured.volume(other, first, end))
  }
}

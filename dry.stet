// Finds the lines on which a probe wrote the mark because it was dry.

part proofs/dry

import ./measured
import ./readings { Readings, has_mark, is_mark, is_possible }
import ./timeline { Timeline }

// Says of each line whether it has a marked probe, and a flow of 0 or a trickle. None is dry if the
// arrays differ in size or the mark is 0, since those are refused.
pub fn lines(log: Readings, mark: F64, poured_at: F64) -> List<Bool> {
  claim result.size == log.time.size
  claim every i in 0..log.time.size {
    result[i]
      == (log.has_equal_sizes() and mark != 0.0 and measured.is_dry(log, i, mark, poured_at))
  }

  if not log.has_equal_sizes() or mark == 0.0 { return List.filled(log.time.size, false) }

  trickle = trickle_limit(log, mark, poured_at)
  List.filled_by(log.time.size, i => {
    (has_mark(log.inlet, i, mark) or has_mark(log.outlet, i, mark))
      and is_metered(log.flow[i], mark)
      and (log.flow[i] == 0.0 or log.flow[i] < trickle)
  })
}

fn is_metered(flow: F64, mark: F64) -> Bool { is_possible(:flow, flow) and not is_mark(flow, mark) }

// Returns the flow that a trickle is under, by the metered lines, or 0 if they have no mean flow.
fn trickle_limit(log: Readings, mark: F64, poured_at: F64) -> F64 {
  require log.flow.size == log.time.size

  claim identical(result, measured.trickle_limit(log, mark, poured_at))

  // Most logs are metered throughout, and needn't be copied.
  if log.flow.all(flow => is_metered(flow, mark)) {
    proof meters_all(log.time, log.flow, mark, log.time.size)
    return trickle_limit_over(log.time, log.flow, poured_at)
  }

  var time = List<F64>(), flow = List<F64>()
  for i in 0..log.time.size {
    invariant identical(time, measured.metered(log.time, log.flow, mark, i))
    invariant identical(flow, measured.metered(log.flow, log.flow, mark, i))

    if not is_metered(log.flow[i], mark) { continue }
    time.push(log.time[i])
    flow.push(log.flow[i])
  }

  trickle_limit_over(time, flow, poured_at)
}

fn trickle_limit_over(time: [F64], flow: [F64], poured_at: F64) -> F64 {
  require flow.size == time.size

  timeline = Timeline.of(Readings { time, inlet: [], outlet: [], flow }, poured_at) else return 0.0
  if timeline.has_mean_flow() { timeline.trickle_limit() } else { 0.0 }
}

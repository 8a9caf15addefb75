// Rewrites the lines on which a probe wrote the mark because it was dry. Leaving those out would
// take the hours with no flow with them.

part proofs/dry

import ./measured
import ./readings { Readings, has_mark, is_possible }
import ./timeline { Timeline }

// A log whose dry lines have a flow of 0, and 0 in place of each mark. No figure depends on a
// probe's reading at that flow, and 0 is never the mark. It's only copied if it has such lines.
pub type Dried { log: Readings, copied: Columns? }

type Columns { inlet: List<F64>, outlet: List<F64>, flow: List<F64> }

// The log needn't have been checked, since what's asked of a line depends on whether it's dry.
pub fn Dried.of(log: Readings, missing_mark: F64?, poured_at: F64) -> Dried {
  claim identical(result.readings(), measured.dried(log, missing_mark, poured_at))

  as_written = Dried { log, copied: none }
  mark = missing_mark else return as_written
  if not log.has_equal_sizes() { return as_written }

  trickle = trickle_limit(log, mark, poured_at)
  is_dry = List.filled_by(log.time.size, i => {
    (has_mark(log.inlet, i, mark) or has_mark(log.outlet, i, mark))
      and is_metered(log, i, mark)
      and (log.flow[i] == 0.0 or log.flow[i] < trickle)
  })

  prove every i in 0..log.time.size { is_dry[i] == measured.is_dry(log, i, mark, poured_at) }
  if not is_dry.has(true) { return as_written }

  copied = Columns {
    inlet: without_marks(log.inlet, is_dry, mark),
    outlet: without_marks(log.outlet, is_dry, mark),
    flow: List.filled_by(log.flow.size, i => if is_dry[i] { 0.0 } else { log.flow[i] }),
  }

  Dried { log, copied }
}

pub fn Dried.readings(self) -> Readings {
  columns = @copied else return @log
  Readings { time: @log.time, inlet: columns.inlet, outlet: columns.outlet, flow: columns.flow }
}

fn without_marks(probe: [F64], is_dry: [Bool], mark: F64) -> List<F64> {
  require probe.size <= is_dry.size

  List.filled_by(probe.size, i => if is_dry[i] and has_mark(probe, i, mark) {
    0.0
  } else {
    probe[i]
  })
}

// Says whether a line's flow is possible and unmarked.
fn is_metered(log: Readings, index: Size, mark: F64) -> Bool {
  require index < log.flow.size

  is_possible(:flow, log.flow[index]) and not has_mark(log.flow, index, mark)
}

// Returns the flow that a trickle is under, by the metered lines, or 0 if they have no mean flow.
fn trickle_limit(log: Readings, mark: F64, poured_at: F64) -> F64 {
  require log.flow.size == log.time.size

  claim identical(result, measured.trickle_limit(log, mark, poured_at))

  var time = List<F64>(), flow = List<F64>()
  for i in 0..log.time.size {
    invariant identical(time, measured.metered(log.time, log.flow, mark, i))
    invariant identical(flow, measured.metered(log.flow, log.flow, mark, i))

    if not is_metered(log, i, mark) { continue }
    time.push(log.time[i])
    flow.push(log.flow[i])
  }

  timeline = Timeline.of(Readings { time, inlet: [], outlet: [], flow }, poured_at) else return 0.0
  if timeline.has_mean_flow() { timeline.trickle_limit() } else { 0.0 }
}

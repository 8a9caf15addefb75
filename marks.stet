// Leaves out the lines of a log that its logger marked as missing.

part proofs/marks

import ./measured
import ./readings { Readings, advances }

// The lines of a log that have no mark. They're only copied if some others do.
pub type Unmarked { log: Readings, copied: Lines? }

// `indexes` says where each line is in the log.
type Lines {
  indexes: List<Size>,
  time: List<F64>,
  inlet: List<F64>,
  outlet: List<F64>,
  flow: List<F64>,
}
  claim @indexes.size == @time.size

pub fn Unmarked.of(log: Readings, mark: F64?) -> Unmarked {
  require log.has_equal_sizes()

  proved require measured.is_usable_where_unmarked(log, mark)

  spec lines = measured.unmarked_lines(log, mark, log.time.size)

  claim identical(result.readings(), measured.unmarked(log, mark))
  claim result.readings().is_usable() and result.readings().time.size == lines.size
  claim every i in 0..lines.size { result.index_in_log(i) == lines[i] }

  proof leaves_usable(log, mark)
  prove if lines.size == log.time.size { identical(measured.unmarked(log, mark), log) } by {
    leaves_all(log, mark)
  }

  if mark is none { return Unmarked { log, copied: none } }

  var indexes = List<Size>()
  for i in 0..log.time.size {
    invariant indexes == measured.unmarked_lines(log, mark, i)

    if not log.is_marked(i, mark) { indexes.push(i) }
  }

  if indexes.size == log.time.size { return Unmarked { log, copied: none } }

  copied = Lines {
    time: indexes.map(i => log.time[i]),
    inlet: if log.inlet.is_empty() { [] } else { indexes.map(i => log.inlet[i]) },
    outlet: indexes.map(i => log.outlet[i]),
    flow: indexes.map(i => log.flow[i]),
    indexes,
  }

  Unmarked { log, copied }
}

pub fn Unmarked.readings(self) -> Readings {
  lines = @copied else return @log
  Readings { time: lines.time, inlet: lines.inlet, outlet: lines.outlet, flow: lines.flow }
}

// Returns where one of these lines is in the whole log.
pub fn Unmarked.index_in_log(self, index: Size) -> Size {
  proved require index < @readings().time.size

  if @copied is some(lines) { lines.indexes[index] } else { index }
}

// Returns the inlet's reading on each line whose outlet and flow have no mark, or none where the
// inlet has it.
pub fn inlet_answers(log: Readings, mark: F64?) -> List<F64?> {
  require log.inlet.size == log.time.size

  claim identical(result, measured.inlet_answers(log, mark, log.time.size))

  believed = log.without_inlet()
  var answers = List<F64?>()
  for i, value in log.inlet {
    if believed.is_marked(i, mark) { continue }
    answers.push(if log.is_marked(i, mark) { none } else { some(value) })
  }

  answers
}

// Decides what the logger's marks make of each line of a log, and gives the lines that are kept.

part proofs/marks

import ./dry
import ./measured
import ./problem { Problem }
import ./readings { Fate, Readings, advances, has_mark, is_first_bad_time }

// A log that has been checked, and sifted for marks. It's only copied if some line has one.
pub type Sifted {
  log: Readings,
  copied: Lines?,
  // Beside doses, the inlet's reading on each line that's kept, or none where it has the mark.
  // Without doses there are no answers, and the lines that are kept have the inlet's readings.
  pub readonly answers: List<F64?>,
}

// `indexes` says where each line is in the log.
type Lines {
  indexes: List<Size>,
  time: List<F64>,
  inlet: List<F64>,
  outlet: List<F64>,
  flow: List<F64>,
}
  claim @indexes.size == @time.size

// Fails with the log's first fault.
pub fn Sifted.of(log: Readings, mark: F64?, poured_at: F64, has_doses: Bool) -> Sifted
    fails Problem {
  spec dried = measured.dried_for(log, mark, poured_at, has_doses)
  spec indexes = measured.unmarked_lines(dried, mark, log.time.size)

  claim (fails :time_not_increasing(_)) == any i in 0..log.time.size { not advances(log.time, i) }
  claim if fails :time_not_increasing(index) { is_first_bad_time(log.time, index) }
  claim succeeds or fails :time_not_increasing(_) | :wrong_size(_) | :bad_reading(_)
  claim succeeds
    == (measured.is_usable(log, mark, poured_at, has_doses)
      and (has_doses or log.inlet.size == log.time.size))

  claim if succeeds { identical(result.kept(), measured.unmarked(dried, mark)) }
  claim if succeeds {
    result.kept().is_usable() and result.kept().time.size == indexes.size
  }

  claim if succeeds {
    every i in 0..indexes.size { result.index_in_log(i) == indexes[i] }
  }

  claim if succeeds {
    if has_doses and not log.inlet.is_empty() {
      identical(result.answers, measured.answers_beside_doses(log, mark, poured_at))
    } else {
      identical(result.answers, [])
    }
  }

  claim if succeeds {
    every value in result.answers { value is none or value is some(x) and x.is_finite() }
  }

  // Beside doses the inlet is only a check, so it's set aside. Its marks decide no line's fate, and
  // nothing that gives a share or the recovery is shown its readings.
  (rest, aside): (Readings, [F64]) = if has_doses {
    (log.without_inlet(), log.inlet)
  } else {
    (log, [])
  }

  fates = fates_of(rest, mark, poured_at)
  log.check(needs_inlet: not has_doses, mark: mark, fates: fates)

  prove identical(dried, measured.dried(rest, mark, poured_at))
  prove measured.is_usable_where_unmarked(dried, mark)
  proof leaves_usable(dried, mark)
  prove if aside.size > 0 {
    are_answers_of(answers_by(fates, aside, mark, aside.size), log, mark, poured_at)
  } by {
    answers_beside_doses(log, mark, poured_at, fates)
  }

  answers = answers_of(aside, mark, fates)
  if fates.all(fate => fate is :kept) {
    proof keeps_all(rest, mark, poured_at, fates)
    return Sifted { log: rest, copied: none, answers }
  }

  lines = Lines.of(rest, mark, fates)
  proof keeps_dried(lines.readings(), rest, mark, poured_at, fates)
  Sifted { log: rest, copied: lines, answers }
}

// Returns the lines that the bed is judged by.
pub fn Sifted.kept(self) -> Readings {
  if @copied is some(lines) { lines.readings() } else { @log }
}

// Returns where one of those lines is in the whole log.
pub fn Sifted.index_in_log(self, index: Size) -> Size {
  proved require index < @kept().time.size

  if @copied is some(lines) { lines.indexes[index] } else { index }
}

pub fn Sifted.lines_left_out(self) -> Int { @log.time.size - @kept().time.size }

// The log needn't have been checked, since what's asked of a line depends on its fate.
fn fates_of(log: Readings, missing_mark: F64?, poured_at: F64) -> List<Fate> {
  claim are_fates_of(result, log, missing_mark, poured_at)

  mark = missing_mark else return List.filled(log.time.size, Fate.kept)
  is_dry = dry.lines(log, mark, poured_at)
  List.filled_by(log.time.size, i => {
    if is_dry[i] { Fate.dry } else if log.is_marked(i, mark) { :left_out } else { :kept }
  })
}

// A dry line gets a flow of 0, and 0 in place of each mark. No figure depends on a probe's reading
// at that flow.
fn Lines.of(log: Readings, mark: F64?, fates: [Fate]) -> Lines {
  require log.has_equal_sizes(), fates.size == log.time.size

  claim result.indexes == kept_indexes(fates, fates.size)
  claim has_kept_lines(result.readings(), log, mark, fates)

  var indexes = List<Size>()
  indexes.reserve(fates.size)
  for i, fate in fates {
    if fate is not :left_out { indexes.push(i) }
  }

  Lines {
    time: indexes.map(i => log.time[i]),
    inlet: if log.inlet.is_empty() {
      []
    } else {
      indexes.map(i => answer(log.inlet, i, mark) else 0.0)
    },
    outlet: indexes.map(i => answer(log.outlet, i, mark) else 0.0),
    flow: indexes.map(i => if fates[i] is :dry { 0.0 } else { log.flow[i] }),
    indexes,
  }
}

fn Lines.readings(self) -> Readings {
  Readings { time: @time, inlet: @inlet, outlet: @outlet, flow: @flow }
}

fn answers_of(probe: [F64], mark: F64?, fates: [Fate]) -> List<F64?> {
  require probe.size <= fates.size

  claim identical(result, answers_by(fates, probe, mark, probe.size))

  var answers = List<F64?>()
  for i in 0..probe.size {
    if fates[i] is not :left_out { answers.push(answer(probe, i, mark)) }
  }

  answers
}

// Returns a probe's reading, unless that's the mark.
fn answer(probe: [F64], index: Size, mark: F64?) -> F64? {
  require index < probe.size

  if has_mark(probe, index, mark) { none } else { probe[index] }
}

part of probe

// A probe that answered on every line has enough answers, if the log has enough lines.
pub proof fn has_enough_answers(answers: [F64?], log: Readings, poured_at: F64) {
  require answers.size == log.time.size, log.flow.size == log.time.size
  require every answer in answers { answer is not none }

  claim if measured.has_enough_lines(log, poured_at) {
    measured.has_enough_answers(answers, log, poured_at)
  }

  first = measured.first_after(log.time, poured_at)
  has_wet_answer(answers, log.flow, measured.mean_flow(log, poured_at), first)
  answers_with_flow(answers, log, first, log.time.size)
}

proof fn has_wet_answer(answers: [F64?], flow: [F64], mean: F64, end: Int) {
  require 0 <= end <= flow.size, answers.size == flow.size
  require every answer in answers { answer is not none }
  decreases end

  claim if measured.has_wet_reading(flow, mean, end) {
    measured.wet_answers_before(answers, flow, mean, end).size > 0
  }

  if end > 0 { has_wet_answer(answers, flow, mean, end - 1) }
}

proof fn answers_with_flow(answers: [F64?], log: Readings, first: Int, end: Int) {
  require 0 <= first <= end <= answers.size
  require every answer in answers { answer is not none }
  decreases end - first

  claim range_list(first, end)
      .count(i => measured.has_flow(log, i) and measured.is_answered(answers, i))
    == range_list(first, end).count(i => measured.has_flow(log, i))

  if end > first { answers_with_flow(answers, log, first, end - 1) }
}

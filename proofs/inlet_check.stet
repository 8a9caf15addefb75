part of inlet_check

// A probe that answered on every line has enough answers, if the log has enough lines.
pub proof fn has_enough_answers(answers: [F64?], log: Readings, poured_at: F64) {
  require answers.size == log.time.size, log.flow.size == log.time.size
  require every answer in answers { answer is not none }

  claim if measured.has_enough_lines(log, poured_at) {
    measured.has_enough_answers(answers, log, poured_at)
  }

  first = measured.first_after(log.time, poured_at)
  has_wet_answer(answers, log.flow, measured.mean_flow(log, poured_at), first)
}

proof fn has_wet_answer(answers: [F64?], flow: [F64], mean: F64, end: Int) {
  require 0 <= end <= flow.size, answers.size == flow.size
  require every answer in answers { answer is not none }
  decreases end

  claim if measured.has_wet_reading(flow, mean, end) {
    measured.wet_answers_before(answers, flow, mean, end).size > 0
  }

  if end > 0 { has_wet_answer(answers, flow, mean, end - 1) }
}

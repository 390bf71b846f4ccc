part of histories

proof fn stages_keep_order(stages: [Stage], colder: Int, warmer: Int) {
  claim if colder <= warmer { after_stages(stages, colder) <= after_stages(stages, warmer) }

  first = stages.first() else return
  stages_keep_order(stages[1..], applied(first, colder), applied(first, warmer))
}

proof fn only_later_sums_reach(history: History, target: Int, first: Int, sum: Int) {
  require is_first_reaching(history, target, first)
  claim (sum >= first) == (sent_through(history, sum) >= target)

  observed = history.observed
  stages_keep_order(history.later, mean_of(observed, first), mean_of(observed, sum))
  stages_keep_order(history.later, mean_of(observed, sum), mean_of(observed, first - 1))
}

proof fn stages_end_on_a_mark(stages: [Stage], last: Step, temperature: Int) {
  spec value = after_stages(stages, temperature)
  claim if stages.last() == :round(last) { rounded(last, value) == value }

  first = stages.first() else return
  stages_end_on_a_mark(stages[1..], last, applied(first, temperature))
}

proof fn no_gap_without_a_mean(history: History, span: Span, temperature: Int, value: Int) {
  require history.observed.count == 1, holds(span, temperature)
  require may_archive(history, span.low, value), may_archive(history, span.high, value)
  claim may_archive(history, temperature, value)

  (step, error) = (history.observed.step, total_correction(history))
  one_reading_is_sent_through(history, span.low, value)
  rounding_keeps_order(step, span.low - error, temperature - error)
  rounding_keeps_order(step, temperature - error, span.high - error)
  stages_keep_order(
    history.later,
    rounded(step, span.low - error),
    rounded(step, temperature - error),
  )
  stages_keep_order(
    history.later,
    rounded(step, temperature - error),
    rounded(step, span.high - error),
  )
}

part of histories

proof fn stages_keep_order(stages: [Stage], colder: Int, warmer: Int) {
  claim if colder <= warmer { after_stages(stages, colder) <= after_stages(stages, warmer) }

  first = stages.first() else return
  stages_keep_order(stages[1..], applied(first, colder), applied(first, warmer))
}

proof fn only_later_sums_reach(history: History, target: Int, first: Int, sum: Int) {
  require is_first_reaching(history, target, first)
  claim (sum >= first) == (sent_through(history, sum) >= target)

  observed = history.observed
  stages_keep_order(history.later, mean_of(observed, first), mean_of(observed, sum))
  stages_keep_order(history.later, mean_of(observed, sum), mean_of(observed, first - 1))
}

proof fn stages_end_on_a_mark(stages: [Stage], last: Step, temperature: Int) {
  spec value = after_stages(stages, temperature)
  claim if stages.last() == :round(last) { rounded(last, value) == value }

  rounding_keeps_marks(last, chosen_mark(last, temperature))
  first = stages.first() else return
  stages_end_on_a_mark(stages[1..], last, applied(first, temperature))
}

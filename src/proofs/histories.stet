part of histories

proof fn steps_keep_order(steps: [Step], colder: Int, warmer: Int) {
  claim if colder <= warmer { after_steps(steps, colder) <= after_steps(steps, warmer) }

  first = steps.first() else return
  steps_keep_order(steps[1..], rounded(first, colder), rounded(first, warmer))
}

proof fn only_later_marks_reach(history: History, target: Int, first: Int, number: Int) {
  require is_first_reaching(history, target, first)
  claim (number >= first)
    == (after_steps(history.later, position(history.observed, number)) >= target)

  step = history.observed
  steps_keep_order(history.later, position(step, first), position(step, number))
  steps_keep_order(history.later, position(step, number), position(step, first - 1))
}

proof fn steps_end_on_a_mark(first: Step, later: [Step], temperature: Int) {
  spec value = after_steps(later, rounded(first, temperature))
  claim rounded(later.last() else first, value) == value

  rounding_keeps_marks(first, chosen_mark(first, temperature))
  second = later.first() else return
  steps_end_on_a_mark(second, later[1..], rounded(first, temperature))
}

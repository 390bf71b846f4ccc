part of histories

proof fn steps_keep_order(steps: [Step], colder: Int, warmer: Int) {
  claim if colder <= warmer { after_steps(steps, colder) <= after_steps(steps, warmer) }

  first = steps.first() else return
  steps_keep_order(steps[1..], rounded(first, colder), rounded(first, warmer))
}

proof fn only_later_marks_reach(history: History, target: Int, first: Int, number: Int) {
  require is_first_reaching(history, target, first)
  claim (number >= first)
    == (after_steps(history.later, position(history.observed, number)) >= target)

  step = history.observed
  steps_keep_order(history.later, position(step, first), position(step, number))
  steps_keep_order(history.later, position(step, number), position(step, first - 1))
}

part of patterns

proof fn lowest_terms_give_marks(observed: Observation, marks: Marks) {
  spec (step, count) = (observed.step, observed.count)
  spec terms = lowest_terms(step.pitch(), count)

  require marks.start == step.scale.zero, marks.pitch == terms.0

  claim are_first_marks(marks, observed)

  prove every temperature: Int {
    is_on(marks, temperature) == (((temperature - step.scale.zero) * count) % step.pitch() == 0)
  } by {
    fractions.whole_multiples(step.pitch(), count, terms, temperature - step.scale.zero)
  }
}

proof fn one_more_step_repeats(
  first: Marks,
  stages: [Stage],
  at: Int,
  length: Int,
  cycle: Int,
  longer: Int,
) {
  require 0 <= at < stages.size, stages_repeat_after(first, stages[..at], length)
  require stages[at] is :round(step)
    and cycle > 0
    and cycle % cycle_of(step, first, stages[..at]) == 0
  require longer > 0, longer % length == 0, longer % cycle == 0
  claim stages_repeat_after(first, stages[..at + 1], longer)
}

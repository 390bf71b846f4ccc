// Some histories lead to one value from a wider range of temperatures than to the next, in a
// pattern that repeats. This module finds that pattern's length, in ticks.

part proofs/patterns

import ./fractions { lowest_terms }
import ./histories { History }
import ./observations { Observation }
import ./stages { Stage }
import ./steps { Step, position }

// Evenly spaced temperatures, which run both ways from `start`.
pub data Marks { start: Int, pitch: Int } where pitch > 0

spec fn is_on(marks: Marks, temperature: Int) -> Bool {
  (temperature - marks.start) % marks.pitch == 0
}

// They're the whole ticks that the first step marks, or the finer one that its mean makes.
spec fn are_first_marks(marks: Marks, observed: Observation) -> Bool {
  Observation { step, count } = observed
  every temperature: Int {
    is_on(marks, temperature) == (((temperature - step.scale.zero) * count) % step.pitch() == 0)
  }
}

// A mean's marks that aren't whole ticks are left out, since no pattern ends and no half falls
// there.
pub fn first_marks(observed: Observation) -> Marks {
  claim are_first_marks(result, observed) by { lowest_terms_give_marks(observed, result) }
  claim (result.pitch * observed.count) % observed.step.pitch() == 0

  (pitch, _) = lowest_terms(observed.step.pitch(), observed.count)
  Marks { start: observed.step.scale.zero, pitch }
}

// Whether any of the marks is exactly halfway between two of the step's. The distances from
// one set of evenly spaced points to another are any one of those distances, plus each multiple of
// their pitches' greatest common divisor. So they meet just when that divides the one distance.
fn Marks.has_half_of(self, step: Step) -> Bool {
  claim every number: Int {
    if is_on(self, position(step, number) + step.pitch() / 2) { result }
  }

  (step.scale.zero + step.pitch() / 2 - @start) % @pitch.gcd(step.pitch()) == 0
}

// The start and the pitch of the last rounding step's marks, plus any corrections after it.
spec fn marks_after(first: Marks, stages: [Stage]) -> (Int, Int) {
  claim result.1 > 0

  last = stages.last() else return (first.start, first.pitch)
  if last is :round(step) { return (step.scale.zero, step.pitch()) }

  (start, pitch) = marks_after(first, stages[..stages.size - 1])
  (start + last.correction(), pitch)
}

// A half-even step takes two marks to repeat, if the earlier ones pass it a half to round.
spec fn cycle_of(step: Step, first: Marks, earlier: [Stage]) -> Int {
  (start, pitch) = marks_after(first, earlier)
  has_halves = any number: Int {
    (position(step, number) + step.pitch() / 2 - start) % pitch == 0
  }

  if step.rounding is :half_even and has_halves { 2 * step.pitch() } else { step.pitch() }
}

spec fn stages_repeat_after(first: Marks, stages: [Stage], length: Int) -> Bool {
  length > 0 and every at, stage in stages {
    if stage is :round(step) { length % cycle_of(step, first, stages[..at]) == 0 }
  }
}

// Returns none if the length is too large for an Int.
fn pattern_length(first: Marks, stages: [Stage]) -> Int? {
  claim if result is some(found) {
    found % first.pitch == 0 and stages_repeat_after(first, stages, found)
  }

  var length = first.pitch, marks = first
  for at, stage in stages {
    invariant length % first.pitch == 0 and stages_repeat_after(first, stages[..at], length)
    invariant (marks.start, marks.pitch) == marks_after(first, stages[..at])

    match stage {
      :correct(_) => marks.start += stage.correction()
      :round(step) => {
        alternates = step.rounding is :half_even and marks.has_half_of(step)
        cycle = if alternates { 2 * step.pitch() } else { step.pitch() }
        prove cycle % cycle_of(step, first, stages[..at]) == 0
        longer = try length.checked_mul(cycle / length.gcd(cycle))
        proof one_more_step_repeats(first, stages, at, length, cycle, longer)
        length = longer
        marks = Marks { start: step.scale.zero, pitch: step.pitch() }
      }
    }
  }

  length
}

// The readings' marks, and the way that every later step rounds them, repeat after `length` ticks.
pub spec fn repeats_after(history: History, length: Int) -> Bool {
  (length * history.observed.count) % history.observed.step.pitch() == 0 and any first: Marks {
    are_first_marks(first, history.observed) and stages_repeat_after(first, history.later, length)
  }
}

// Whether the history's pattern of wider and narrower values repeats within `limit` ticks.
pub fn repeats_within(history: History, limit: Int) -> Bool {
  claim if result {
    any length: Int { repeats_after(history, length) and length <= limit }
  }

  length = pattern_length(first_marks(history.observed), history.later) else return false
  length <= limit
}

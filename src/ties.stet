// Which histories have to tie, whatever the series. Nothing here runs: `evidence.scores` claims to
// score such histories alike, and `findings.ties_are_kept` carries that on to periods and offers.

part proofs/ties

import ./evidence { fit_of }
import ./fractions { lowest_terms, lowest_terms_are_unique }
import ./histories { History, Origin, produces, sent_through }
import ./observations { Observation, mean_of }
import ./patterns { first_marks, repeats_after }
import ./scales { Scale }
import ./steps { Step, StepSize, chosen_mark, position, rounded }
import ./widths {
  coarsest_width, fair_width, favors_no_value, is_coarsest, trusted_width, trusts_frequencies,
  without_seams,
}

spec fn are_equally_coarse(first: History, second: History) -> Bool {
  any one: Int {
    any other: Int {
      is_coarsest(one, first)
        and is_coarsest(other, second)
        and one * second.observed.count == other * first.observed.count
    }
  }
}

// The two histories give the same values and have the same coarsest step, and neither favors a
// value.
spec fn leave_same_digits(first: History, second: History, spread: Int) -> Bool {
  opaque
  every value: Int { produces(first, value) == produces(second, value) }
    and are_equally_coarse(first, second)
    and favors_no_value(first, spread)
    and favors_no_value(second, spread)
}

// They're the same step, once a mean of N is counted as a step of 1/N the size.
spec fn count_as_same_step(one: Observation, other: Observation) -> Bool {
  opaque
  one.step.scale == other.step.scale
    and one.step.pitch() * other.count == other.step.pitch() * one.count
}

// Nothing in a series with this spread may tell the two histories apart.
pub spec fn must_tie(first: History, second: History, spread: Int) -> Bool {
  opaque
  leave_same_digits(first, second, spread)
    or (count_as_same_step(first.observed, second.observed) and first.later == second.later)
}

spec fn nearest(size: StepSize, scale: Scale) -> Step { Step { scale, size } }

// 1C and 1F/1C have to tie in any series, and so do 1F and 0.5C/1F.
pub proof fn whole_degrees_must_tie(spread: Int) {
  spec (celsius, fahrenheit) = (nearest(1, :celsius), nearest(1, :fahrenheit))
  claim must_tie(
    History { observed: Observation { step: celsius } },
    History { observed: Observation { step: fahrenheit }, later: [:round(celsius)] },
    spread,
  )
  claim must_tie(
    History { observed: Observation { step: fahrenheit } },
    History { observed: Observation { step: nearest(0.5, :celsius) }, later: [:round(fahrenheit)] },
    spread,
  )

  // Both pairs tie for the same reason.
  finer_step_changes_nothing(fahrenheit, celsius, spread)
  finer_step_changes_nothing(nearest(0.5, :celsius), fahrenheit, spread)
}

// A mean has to tie with the finer step that it imitates, in any series, however its readings were
// rounded and whatever was done afterward.
pub proof fn mean_must_tie(averaged: History, finer: History, spread: Int) {
  spec (step, fine) = (averaged.observed.step, finer.observed.step)

  require averaged.observed.count > 1
  require finer.observed == Observation { step: nearest(fine.size, step.scale) }
  require fine.size.units * averaged.observed.count == step.size.units,
    finer.later == averaged.later

  claim must_tie(averaged, finer, spread)
}

// Histories have to tie in any series if they differ only in how their first step rounds.
pub proof fn first_roundings_must_tie(first: History, second: History, spread: Int) {
  spec (one, other) = (first.observed.step, second.observed.step)

  require one.scale == other.scale, one.size == other.size
  require first.observed.count == second.observed.count, first.later == second.later

  claim must_tie(first, second, spread)
}

// How strongly one archived value speaks for each history.
//
// Over a degree or so, the weather favors no temperature above its neighbor. So the chance of a
// value is in proportion to the width of the range of temperatures that lead to it. Whole
// Fahrenheit degrees reach only 18 in 100 of the Celsius tenths, but each of those from 5.6 times
// the width.

part proofs/evidence

import ./fractions { is_lowest, lowest_terms, lowest_terms_are_unique }
import ./histories { History, Origin, produces, sent_through }
import ./observations { Observation, mean_of }
import ./odds { score_of }
import ./patterns { first_marks, repeats_after }
import ./scales { Scale }
import ./steps { Step, StepSize, chosen_mark, position, rounded }
import ./widths {
  coarsest_width, fair_width, favors_no_value, is_coarsest, trusted_width, trusts_frequencies,
  without_seams,
}

spec fn are_equally_coarse(first: History, second: History) -> Bool {
  any one: Int {
    any other: Int {
      is_coarsest(one, first)
        and is_coarsest(other, second)
        and one * second.observed.count == other * first.observed.count
    }
  }
}

// The two histories give the same values and have the same coarsest step, and neither favors a
// value.
spec fn leave_same_digits(first: History, second: History, spread: Int) -> Bool {
  opaque
  every value: Int { produces(first, value) == produces(second, value) }
    and are_equally_coarse(first, second)
    and favors_no_value(first, spread)
    and favors_no_value(second, spread)
}

// They're the same step, once a mean of N is counted as a step of 1/N the size.
spec fn count_as_same_step(one: Observation, other: Observation) -> Bool {
  opaque
  one.step.scale == other.step.scale
    and one.step.pitch() * other.count == other.step.pitch() * one.count
}

// Nothing in a series with this spread may tell the two histories apart.
pub spec fn must_tie(first: History, second: History, spread: Int) -> Bool {
  opaque
  leave_same_digits(first, second, spread)
    or (count_as_same_step(first.observed, second.observed) and first.later == second.later)
}

// Returns none if the history can't produce the value.
fn fit_of(history: History, value: Int, spread: Int) -> Int? {
  origin = try history.origin_of(value)
  (ticks, parts) =
    lowest_terms(trusted_width(history, value, origin, spread), history.observed.count)
  score_of(ticks) - score_of(parts)
}

// Returns each history's score for a value in ticks, or none if no history can produce it.
// A history that can't produce it has to call it a stray, such as a slip of the pen. It then scores
// `stray_cost` below the weakest that can, so one slip doesn't rule out a history.
// `spread` is that of all the values in the series that fit a history.
pub fn scores(histories: [History], value: Int, stray_cost: Int, spread: Int) -> List<Int>? {
  claim (result is none) == every history in histories { not produces(history, value) }

  // A history that can't produce the value is at least `stray_cost` behind each one that can.
  claim if result is some(row) {
    row.size == histories.size and every unable, first in histories {
      every able, second in histories {
        if produces(second, value) and not produces(first, value) {
          row[unable] <= row[able] - stray_cost
        }
      }
    }
  }

  claim if result is some(row) {
    every one, first in histories {
      every other, second in histories {
        if must_tie(first, second, spread) { row[one] == row[other] }
      }
    }
  }

  fits = histories.map(history => fit_of(history, value, spread))

  prove every one, first in histories {
    every other, second in histories {
      if must_tie(first, second, spread) { fits[one] == fits[other] }
    }
  } by {
    tied_histories_fit_alike(first, second, value, spread)
  }

  weakest = try fits.filter_map(fit => fit).min()
  fits.map(fit => fit else weakest - stray_cost)
}

spec fn nearest(size: StepSize, scale: Scale) -> Step { Step { scale, size } }

// 1C and 1F/1C have to tie in any series, and so do 1F and 0.5C/1F.
pub proof fn whole_degrees_must_tie(spread: Int) {
  spec (celsius, fahrenheit) = (nearest(1, :celsius), nearest(1, :fahrenheit))
  claim must_tie(
    History { observed: Observation { step: celsius } },
    History { observed: Observation { step: fahrenheit }, later: [:round(celsius)] },
    spread,
  )
  claim must_tie(
    History { observed: Observation { step: fahrenheit } },
    History { observed: Observation { step: nearest(0.5, :celsius) }, later: [:round(fahrenheit)] },
    spread,
  )

  // Both pairs tie for the same reason.
  finer_step_changes_nothing(fahrenheit, celsius, spread)
  finer_step_changes_nothing(nearest(0.5, :celsius), fahrenheit, spread)
}

// A mean has to tie with the finer step that it imitates, in any series, however its readings were
// rounded and whatever was done afterward.
pub proof fn mean_must_tie(averaged: History, finer: History, spread: Int) {
  spec (step, fine) = (averaged.observed.step, finer.observed.step)

  require averaged.observed.count > 1
  require finer.observed == Observation { step: nearest(fine.size, step.scale) }
  require fine.size.units * averaged.observed.count == step.size.units,
    finer.later == averaged.later

  claim must_tie(averaged, finer, spread)
}

// Histories have to tie in any series if they differ only in how their first step rounds.
pub proof fn first_roundings_must_tie(first: History, second: History, spread: Int) {
  spec (one, other) = (first.observed.step, second.observed.step)

  require one.scale == other.scale, one.size == other.size
  require first.observed.count == second.observed.count, first.later == second.later

  claim must_tie(first, second, spread)
}

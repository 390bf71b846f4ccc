// How strongly one archived value speaks for each history.
//
// Over a degree or so, the weather favors no temperature above its neighbor. So the chance of a
// value is in proportion to the width of the range of temperatures that lead to it. Whole
// Fahrenheit degrees reach only 18 in 100 of the Celsius tenths, but each of those from 5.6 times
// the width. A step and its mean of N count as one step of 1/N the size, so that history's widths
// are measured in Nths of a tick.

part proofs/evidence

import ./fractions { is_lowest, lowest_terms, lowest_terms_are_unique }
import ./histories { History, Origin, produces, sent_through }
import ./observations { Observation, mean_of }
import ./odds { score_of }
import ./patterns { first_marks, repeats_after, repeats_within }
import ./scales { Scale }
import ./stages { Stage }
import ./steps { Rounding, Step, StepSize, chosen_mark, position, rounded }

// The rule that a rounding follows on one side of zero.
table one_sided(rounding: Rounding, is_negative: Bool) -> Rounding {
  :half_away | false => :half_up
  :half_away | true  => :half_down
  :truncate  | false => :floor
  :truncate  | true  => :ceiling
  _          | _     => rounding
}

// Returns the step as it acts on this temperature's side of zero.
fn on_side_of(step: Step, temperature: Int) -> Step {
  Step { ..step, rounding: one_sided(step.rounding, temperature < step.scale.zero) }
}

// Returns the stages as they act on this temperature, each on the side of zero where it finds it.
fn without_seams(stages: [Stage], start: Int) -> List<Stage> {
  var temperature = start, seamless = List<Stage>()
  for stage in stages {
    seamless.push(if stage is :round(step) { :round(on_side_of(step, temperature)) } else { stage })
    temperature = stage.apply(temperature)
  }

  seamless
}

// A rounding that's mirrored at zero has a seam there: truncation gives 0 twice the usual width.
// Counting that would let every 0 speak for truncation, with no value ever speaking against it. So
// this measures the width that the value would have if there were no seam.
fn fair_width(history: History, value: Int, origin: Origin) -> Int {
  claim if history.later.is_empty() { result == history.observed.step.pitch() }

  later = without_seams(history.later, history.observed.mean(origin.last_sum))
  seamless = History { observed: history.observed, later }
  same_value = seamless.origin_of(value) else panic("both histories agree on that sum")
  (same_value.last_sum - same_value.first_sum + 1) * history.observed.step.pitch()
}

// Its coarsest step is at most 0.25 °C.
spec fn is_fine(history: History) -> Bool {
  any width: Int {
    is_coarsest(width, history) and width <= Scale.celsius.ticks(0.25) * history.observed.count
  }
}

// How often a value appears counts for a history only if its pattern repeats within 1 °C, and the
// series spans it. A fine history's longer pattern counts as exactly 1 °C long.
spec fn frequencies_count(history: History, spread: Int) -> Bool {
  if is_fine(history) and Scale.celsius.ticks(1) <= spread { return true }

  any length: Int {
    repeats_after(history, length) and length <= Scale.celsius.ticks(1) and length <= spread
  }
}

// A single step has no wider and narrower values, so its frequencies have nothing to count for.
spec fn favors_no_value(history: History, spread: Int) -> Bool {
  history.later.is_empty() or not frequencies_count(history, spread)
}

spec fn is_coarsest(width: Int, history: History) -> Bool {
  Observation { step: first, count } = history.observed
  first.pitch() <= width
    and every stage in history.later {
      if stage is :round(step) { step.pitch() * count <= width }
    }
    and (first.pitch() == width
      or any stage in history.later { stage is :round(step) and step.pitch() * count == width })
}

spec fn are_equally_coarse(first: History, second: History) -> Bool {
  any one: Int {
    any other: Int {
      is_coarsest(one, first)
        and is_coarsest(other, second)
        and one * second.observed.count == other * first.observed.count
    }
  }
}

// The two histories give the same values and have the same coarsest step, and neither favors a
// value.
spec fn leave_same_digits(first: History, second: History, spread: Int) -> Bool {
  opaque
  every value: Int { produces(first, value) == produces(second, value) }
    and are_equally_coarse(first, second)
    and favors_no_value(first, spread)
    and favors_no_value(second, spread)
}

// They're the same step, once a mean of N is counted as a step of 1/N the size.
spec fn count_as_same_step(one: Observation, other: Observation) -> Bool {
  opaque
  one.step.scale == other.step.scale
    and one.step.pitch() * other.count == other.step.pitch() * one.count
}

// Nothing in a series with this spread may tell the two histories apart.
pub spec fn must_tie(first: History, second: History, spread: Int) -> Bool {
  opaque
  leave_same_digits(first, second, spread)
    or (count_as_same_step(first.observed, second.observed) and first.later == second.later)
}

fn coarsest_width(history: History) -> Int {
  claim is_coarsest(result, history)

  var width = history.observed.step.pitch()
  for stage in history.later {
    if stage is :round(step) { width = max(width, step.pitch() * history.observed.count) }
  }

  width
}

// The weather can favor one degree over the next, so a longer pattern could be the climate's.
const longest_pattern = Scale.celsius.ticks(1)

// But it can't favor one value over the next if they're this close, however long their pattern is.
const coarsest_fine_step = Scale.celsius.ticks(0.25)

fn trusts_frequencies(history: History, spread: Int) -> Bool {
  claim if result { frequencies_count(history, spread) }

  has_fine_steps = coarsest_width(history) <= coarsest_fine_step * history.observed.count
  (has_fine_steps and spread >= longest_pattern)
    or repeats_within(history, min(spread, longest_pattern))
}

// 1F/1C gives one Celsius degree in five half the width of the rest. A series may stay clear of
// that degree because of its climate, which would pass for evidence. So unless its frequencies can
// be trusted, each value gets the usual width, which is the coarsest step's.
fn trusted_width(history: History, value: Int, origin: Origin, spread: Int) -> Int {
  claim if favors_no_value(history, spread) { is_coarsest(result, history) }

  if trusts_frequencies(history, spread) { return fair_width(history, value, origin) }

  coarsest_width(history)
}

// Returns none if the history can't produce the value.
fn fit_of(history: History, value: Int, spread: Int) -> Int? {
  origin = try history.origin_of(value)
  (ticks, parts) =
    lowest_terms(trusted_width(history, value, origin, spread), history.observed.count)
  score_of(ticks) - score_of(parts)
}

// The distance between the quartiles, which a few wild values can't stretch.
pub fn spread_of(values: [Int]) -> Int {
  if values.is_empty() { return 0 }

  sorted = values.sorted()
  quarter = sorted.size / 4
  sorted[sorted.size - 1 - quarter] - sorted[quarter]
}

// Returns each history's score for a value in ticks, or none if no history can produce it.
// A history that can't produce it has to call it a stray, such as a slip of the pen. It then scores
// `stray_cost` below the weakest that can, so one slip doesn't rule out a history.
// `spread` is that of all the values in the series that fit a history.
pub fn scores(histories: [History], value: Int, stray_cost: Int, spread: Int) -> List<Int>? {
  claim (result is none) == every history in histories { not produces(history, value) }

  // A history that can't produce the value is at least `stray_cost` behind each one that can.
  claim if result is some(row) {
    row.size == histories.size and every unable, first in histories {
      every able, second in histories {
        if produces(second, value) and not produces(first, value) {
          row[unable] <= row[able] - stray_cost
        }
      }
    }
  }

  claim if result is some(row) {
    every one, first in histories {
      every other, second in histories {
        if must_tie(first, second, spread) { row[one] == row[other] }
      }
    }
  }

  fits = histories.map(history => fit_of(history, value, spread))

  prove every one, first in histories {
    every other, second in histories {
      if must_tie(first, second, spread) { fits[one] == fits[other] }
    }
  } by {
    tied_histories_fit_alike(first, second, value, spread)
  }

  weakest = try fits.filter_map(fit => fit).min()
  fits.map(fit => fit else weakest - stray_cost)
}

spec fn nearest(size: StepSize, scale: Scale) -> Step { Step { scale, size } }

// 1C and 1F/1C have to tie in any series, and so do 1F and 0.5C/1F.
pub proof fn whole_degrees_must_tie(spread: Int) {
  spec (celsius, fahrenheit) = (nearest(1, :celsius), nearest(1, :fahrenheit))
  claim must_tie(
    History { observed: Observation { step: celsius } },
    History { observed: Observation { step: fahrenheit }, later: [:round(celsius)] },
    spread,
  )
  claim must_tie(
    History { observed: Observation { step: fahrenheit } },
    History { observed: Observation { step: nearest(0.5, :celsius) }, later: [:round(fahrenheit)] },
    spread,
  )

  // Both pairs tie for the same reason.
  finer_step_changes_nothing(fahrenheit, celsius, spread)
  finer_step_changes_nothing(nearest(0.5, :celsius), fahrenheit, spread)
}

// A mean has to tie with the finer step that it imitates, in any series, however its readings were
// rounded and whatever was done afterward.
pub proof fn mean_must_tie(averaged: History, finer: History, spread: Int) {
  spec (step, fine) = (averaged.observed.step, finer.observed.step)

  require averaged.observed.count > 1
  require finer.observed == Observation { step: nearest(fine.size, step.scale) }
  require fine.size.units * averaged.observed.count == step.size.units,
    finer.later == averaged.later

  claim must_tie(averaged, finer, spread)
}

// Histories have to tie in any series if they differ only in how their first step rounds.
pub proof fn first_roundings_must_tie(first: History, second: History, spread: Int) {
  spec (one, other) = (first.observed.step, second.observed.step)

  require one.scale == other.scale, one.size == other.size
  require first.observed.count == second.observed.count, first.later == second.later

  claim must_tie(first, second, spread)
}

// A value's width is that of the range of temperatures that lead to it under a history. A step and
// its mean of N count as one step of 1/N the size, so that history's widths are in Nths of a tick.

import ./histories { History, Origin }
import ./observations { Observation }
import ./patterns { repeats_after, repeats_within }
import ./scales { Scale }
import ./stages { Stage }
import ./steps { Rounding, Step }

// The rule that a rounding follows on one side of zero.
table one_sided(rounding: Rounding, is_negative: Bool) -> Rounding {
  :half_away | false => :half_up
  :half_away | true  => :half_down
  :truncate  | false => :floor
  :truncate  | true  => :ceiling
  _          | _     => rounding
}

// Returns the step as it acts on this temperature's side of zero.
fn on_side_of(step: Step, temperature: Int) -> Step {
  Step { ..step, rounding: one_sided(step.rounding, temperature < step.scale.zero) }
}

// Returns the stages as they act on this temperature, each on the side of zero where it finds it.
pub fn without_seams(stages: [Stage], start: Int) -> List<Stage> {
  var temperature = start, seamless = List<Stage>()
  for stage in stages {
    seamless.push(if stage is :round(step) { :round(on_side_of(step, temperature)) } else { stage })
    temperature = stage.apply(temperature)
  }

  seamless
}

// A rounding that's mirrored at zero has a seam there: truncation gives 0 twice the usual width.
// Counting that would let every 0 speak for truncation, with no value ever speaking against it. So
// this measures the width that the value would have if there were no seam.
pub fn fair_width(history: History, value: Int, origin: Origin) -> Int {
  claim if history.later.is_empty() { result == history.observed.step.pitch() }

  later = without_seams(history.later, history.observed.mean(origin.last_sum))
  seamless = History { observed: history.observed, later }
  same_value = seamless.origin_of(value) else panic("both histories agree on that sum")
  (same_value.last_sum - same_value.first_sum + 1) * history.observed.step.pitch()
}

pub spec fn is_coarsest(width: Int, history: History) -> Bool {
  Observation { step: first, count } = history.observed
  first.pitch() <= width
    and every stage in history.later {
      if stage is :round(step) { step.pitch() * count <= width }
    }
    and (first.pitch() == width
      or any stage in history.later { stage is :round(step) and step.pitch() * count == width })
}

pub fn coarsest_width(history: History) -> Int {
  claim is_coarsest(result, history)

  var width = history.observed.step.pitch()
  for stage in history.later {
    if stage is :round(step) { width = max(width, step.pitch() * history.observed.count) }
  }

  width
}

// The distance between the quartiles, which a few wild values can't stretch.
pub fn spread_of(values: [Int]) -> Int {
  if values.is_empty() { return 0 }

  sorted = values.sorted()
  quarter = sorted.size / 4
  sorted[sorted.size - 1 - quarter] - sorted[quarter]
}

// The weather can favor one degree over the next, so a longer pattern could be the climate's.
const longest_pattern = Scale.celsius.ticks(1)

// But it can't favor one value over the next if they're this close, however long their pattern is.
const coarsest_fine_step = Scale.celsius.ticks(0.25)

// Its coarsest step is at most 0.25 °C.
spec fn is_fine(history: History) -> Bool {
  any width: Int {
    is_coarsest(width, history) and width <= Scale.celsius.ticks(0.25) * history.observed.count
  }
}

// How often a value appears counts for a history only if its pattern repeats within 1 °C, and the
// series spans it. A fine history's longer pattern counts as exactly 1 °C long.
spec fn frequencies_count(history: History, spread: Int) -> Bool {
  if is_fine(history) and Scale.celsius.ticks(1) <= spread { return true }

  any length: Int {
    repeats_after(history, length) and length <= Scale.celsius.ticks(1) and length <= spread
  }
}

pub fn trusts_frequencies(history: History, spread: Int) -> Bool {
  claim if result { frequencies_count(history, spread) }

  has_fine_steps = coarsest_width(history) <= coarsest_fine_step * history.observed.count
  (has_fine_steps and spread >= longest_pattern)
    or repeats_within(history, min(spread, longest_pattern))
}

// A single step has no wider and narrower values, so its frequencies have nothing to count for.
pub spec fn favors_no_value(history: History, spread: Int) -> Bool {
  history.later.is_empty() or not frequencies_count(history, spread)
}

// 1F/1C gives one Celsius degree in five half the width of the rest. A series may stay clear of
// that degree because of its climate, which would pass for evidence. So unless its frequencies can
// be trusted, each value gets the usual width, which is the coarsest step's.
pub fn trusted_width(history: History, value: Int, origin: Origin, spread: Int) -> Int {
  claim if favors_no_value(history, spread) { is_coarsest(result, history) }

  if trusts_frequencies(history, spread) { return fair_width(history, value, origin) }

  coarsest_width(history)
}

// A history is all that happened to a temperature on its way from the thermometer to the archive.
// This module mostly runs one backward, from an archived value to what could have been behind it.
// Temperatures are in ticks.

part proofs/histories

import ./observations { Day, Observation, mean_of, sum_read, true_mean }
import ./scales { Scale }
import ./stages { Stage, applied }
import ./steps { Step, chosen_mark, position, rounded, rounding_keeps_marks, rounding_keeps_order }

pub data History {
  observed: Observation,    // how the observer read the thermometer
  later: List<Stage> = [],  // each rounding or correction after that, in order
} where ends_by_rounding(observed, later)

pub fn ends_by_rounding(observed: Observation, later: [Stage]) -> Bool {
  if later.last() is some(stage) { stage is :round(_) } else { observed.count == 1 }
}

// The temperatures from `low` to `high`, including both.
pub data Span { low: Int, high: Int }

// All that could be behind one archived value, under one history.
pub data Origin {
  // The original readings add up to one of these, or to a sum between them, in marks of the
  // history's first step. Without a mean, a sum is the one reading.
  first_sum: Int,
  last_sum: Int,
  span: Span,  // the true temperatures, or true means, that could have been read as one of those
}

spec fn after_stages(stages: [Stage], temperature: Int) -> Int {
  opaque
  first = stages.first() else return temperature
  after_stages(stages[1..], applied(first, temperature))
}

// What it means to send the original readings that have this sum through a history.
pub spec fn sent_through(history: History, sum: Int) -> Int {
  after_stages(history.later, mean_of(history.observed, sum))
}

// Corrections are taken to be right, so this is how far the thermometer stood below the truth.
spec fn total_correction(history: History) -> Int { history.later.sum(stage => stage.correction()) }

// This true temperature could be archived as the value. Under a mean it's the true mean, and the
// value depends on the separate temperatures too.
pub spec fn may_archive(history: History, temperature: Int, value: Int) -> Bool {
  opaque
  any shown: Day {
    shown.temperatures.size == history.observed.count
      and true_mean(shown) + total_correction(history) == temperature
      and sent_through(history, sum_read(history.observed.step, shown)) == value
  }
}

// Without a mean, that's just sending the one temperature through the history.
pub proof fn one_reading_is_sent_through(history: History, temperature: Int, value: Int) {
  require history.observed.count == 1

  spec shown = temperature - total_correction(history)
  claim may_archive(history, temperature, value)
    == (after_stages(history.later, rounded(history.observed.step, shown)) == value)

  step = history.observed.step
  prove sent_through(history, chosen_mark(step, shown))
    == after_stages(history.later, rounded(step, shown))

  prove true_mean(Day { temperatures: [shown], parts: 1 }) == shown
}

pub spec fn produces(history: History, value: Int) -> Bool {
  any sum: Int { sent_through(history, sum) == value }
}

// The origin's readings give the value through the history, and no others do.
pub spec fn is_origin(origin: Origin, history: History, value: Int) -> Bool {
  origin.first_sum <= origin.last_sum and every sum: Int {
    (sent_through(history, sum) == value) == (origin.first_sum <= sum <= origin.last_sum)
  }
}

pub spec fn holds(span: Span, temperature: Int) -> Bool { span.low <= temperature <= span.high }

// Whatever a history produces is one of the marks of its last step.
pub proof fn values_are_marks(history: History, value: Int) {
  require produces(history, value)

  spec last = history.last_step()
  claim rounded(last, value) == value

  prove every sum: Int {
    rounded(last, sent_through(history, sum)) == sent_through(history, sum)
  } by {
    rounding_keeps_marks(last, sum)
    stages_end_on_a_mark(history.later, last, mean_of(history.observed, sum))
  }
}

// The scale that the history leaves its values in.
pub fn History.archive_scale(self) -> Scale { @last_step().scale }

pub fn History.last_step(self) -> Step {
  if @later.last() is some(:round(step)) { step } else { @observed.step }
}

// Sends the readings that have this sum through the history.
pub fn History.send(self, sum: Int) -> Int {
  claim result == sent_through(self, sum)

  var value = @observed.mean(sum)
  for at, stage in @later {
    invariant after_stages(@later[at..], value) == sent_through(self, sum)

    value = stage.apply(value)
  }

  value
}

// The coldest temperature that the stages turn into `target` or something warmer.
fn coldest_reaching(stages: [Stage], target: Int) -> Int {
  claim after_stages(stages, result - 1) < target <= after_stages(stages, result)

  var coldest = target
  for at, stage in reverse stages {
    // `coldest` is already the answer for the stages that have been undone.
    invariant after_stages(stages[at..], coldest - 1)
      < target
      <= after_stages(stages[at..], coldest)

    before = stage.coldest_reaching(coldest)
    proof stages_keep_order(stages[at + 1..], applied(stage, before - 1), coldest - 1)
    proof stages_keep_order(stages[at + 1..], coldest, applied(stage, before))
    coldest = before
  }

  coldest
}

// Whether `sum` is the first that's archived as `target` or something warmer.
spec fn is_first_reaching(history: History, target: Int, sum: Int) -> Bool {
  sent_through(history, sum - 1) < target <= sent_through(history, sum)
}

fn History.first_sum_reaching(self, target: Int) -> Int {
  claim is_first_reaching(self, target, result)

  coldest = coldest_reaching(@later, target)
  first = @observed.sum_from(coldest)
  proof stages_keep_order(@later, mean_of(@observed, first - 1), coldest - 1)
  proof stages_keep_order(@later, coldest, mean_of(@observed, first))
  first
}

// Returns none if the history can't produce this value.
pub fn History.origin_of(self, value: Int) -> Origin? {
  // The readings that are offered reproduce the value, and no others do.
  claim every sum: Int {
    (sent_through(self, sum) == value)
      == (result is some(origin) and origin.first_sum <= sum <= origin.last_sum)
  }

  claim (result is not none) == produces(self, value)

  // The range holds each temperature that could be archived as this value, and both its ends could.
  claim every temperature: Int {
    if may_archive(self, temperature, value) {
      result is some(origin) and holds(origin.span, temperature)
    }
  }

  claim if result is some(origin) {
    may_archive(self, origin.span.low, value) and may_archive(self, origin.span.high, value)
  }

  // Without a mean, so could all that lies between them.
  claim if @observed.count == 1 and result is some(origin) {
    every temperature: Int {
      if holds(origin.span, temperature) { may_archive(self, temperature, value) }
    }
  }

  claim if result is some(origin) {
    origin.first_sum <= origin.last_sum and origin.span.low <= origin.span.high
  }

  // With a single step, the value is the reading itself.
  claim if @later.is_empty() and result is some(origin) { origin.first_sum == origin.last_sum }

  first = @first_sum_reaching(value)
  next = @first_sum_reaching(value + 1)
  prove every sum: Int { (sent_through(self, sum) == value) == (first <= sum < next) } by {
    only_later_sums_reach(self, value, first, sum)
  }

  if first >= next { return none }

  prove if @later.is_empty() {
    mean_of(@observed, first) == value and mean_of(@observed, next - 1) == value
  }

  correction = @later.sum(stage => stage.correction())
  span = Span {
    low: @observed.coldest_mean(first) + correction,
    high: @observed.warmest_mean(next - 1) + correction,
  }

  prove every temperature: Int {
    if @observed.count == 1 and holds(span, temperature) { may_archive(self, temperature, value) }
  } by {
    no_gap_without_a_mean(self, span, temperature, value)
  }

  Origin { first_sum: first, last_sum: next - 1, span }
}

// The coldest value at or above `lowest` that the history can produce.
pub fn History.next_value(self, lowest: Int) -> Int {
  claim result >= lowest and produces(self, result)
  claim every sum: Int { not (lowest <= sent_through(self, sum) < result) }

  first = @first_sum_reaching(lowest)
  prove every sum: Int {
    not (lowest <= sent_through(self, sum) < sent_through(self, first))
  } by {
    only_later_sums_reach(self, lowest, first, sum)
    stages_keep_order(@later, mean_of(@observed, first), mean_of(@observed, sum))
  }

  @send(first)
}

// A history is all that happened to a temperature on its way from the thermometer to the archive.
// This module mostly runs one backward, from an archived value to what could have been behind it.
// Temperatures are in ticks.

part proofs/histories

import ./scales { Scale }
import ./steps { Step, chosen_mark, position, rounded, rounding_keeps_marks, rounding_keeps_order }

pub data History {
  observed: Step,          // how the observer read the thermometer
  later: List<Step> = [],  // each conversion or rounding after that, in order
}

// The temperatures from `low` to `high`, including both.
pub data Span { low: Int, high: Int }

// All that could be behind one archived value, under one history.
pub data Origin {
  // The original readings are the marks of the history's first step that have these numbers, and
  // the marks between them.
  first_mark: Int,
  last_mark: Int,
  span: Span,  // the true temperatures that would have been read as one of those
}

spec fn after_steps(steps: [Step], temperature: Int) -> Int {
  opaque
  first = steps.first() else return temperature
  after_steps(steps[1..], rounded(first, temperature))
}

// What it means to send a temperature, or an original reading, through a history.
pub spec fn archived(history: History, temperature: Int) -> Int {
  after_steps(history.later, rounded(history.observed, temperature))
}

pub spec fn produces(history: History, value: Int) -> Bool {
  any temperature: Int { archived(history, temperature) == value }
}

pub spec fn holds(span: Span, temperature: Int) -> Bool { span.low <= temperature <= span.high }

// Whatever a history produces is one of the marks of its last step.
pub proof fn values_are_marks(history: History, value: Int) {
  require produces(history, value)

  spec last = history.later.last() else history.observed
  claim rounded(last, value) == value

  prove every temperature: Int {
    rounded(last, archived(history, temperature)) == archived(history, temperature)
  } by {
    steps_end_on_a_mark(history.observed, history.later, temperature)
  }
}

// The scale that the history leaves its values in.
pub fn History.archive_scale(self) -> Scale { @last_step().scale }

pub fn History.steps(self) -> List<Step> { [@observed] + @later }

pub fn History.last_step(self) -> Step { @later.last() else @observed }

// Sends a temperature through the history.
pub fn History.archive(self, temperature: Int) -> Int {
  claim result == archived(self, temperature)

  var value = @observed.mark(@observed.round(temperature))
  for at, step in @later {
    invariant after_steps(@later[at..], value) == archived(self, temperature)

    value = step.mark(step.round(value))
  }

  value
}

// The coldest temperature that the steps turn into `target` or something warmer.
fn coldest_reaching(steps: [Step], target: Int) -> Int {
  claim after_steps(steps, result - 1) < target <= after_steps(steps, result)

  var coldest = target
  for at, step in reverse steps {
    // `coldest` is already the answer for the steps that have been undone.
    invariant after_steps(steps[at..], coldest - 1) < target <= after_steps(steps[at..], coldest)

    before = step.coldest_reaching(coldest)
    proof steps_keep_order(steps[at + 1..], rounded(step, before - 1), coldest - 1)
    proof steps_keep_order(steps[at + 1..], coldest, rounded(step, before))
    coldest = before
  }

  coldest
}

// Whether `number` is the first mark whose reading is archived as `target` or something warmer.
spec fn is_first_reaching(history: History, target: Int, number: Int) -> Bool {
  after_steps(history.later, position(history.observed, number - 1)) < target
    and target <= after_steps(history.later, position(history.observed, number))
}

fn History.first_mark_reaching(self, target: Int) -> Int {
  claim is_first_reaching(self, target, result)

  coldest = coldest_reaching(@later, target)
  first = @observed.mark_from(coldest)
  proof steps_keep_order(@later, position(@observed, first - 1), coldest - 1)
  proof steps_keep_order(@later, coldest, position(@observed, first))
  first
}

// Returns none if the history can't produce this value.
pub fn History.origin_of(self, value: Int) -> Origin? {
  // The readings that are offered reproduce the value, and no others do.
  claim every number: Int {
    (archived(self, position(@observed, number)) == value)
      == (result is some(origin) and origin.first_mark <= number <= origin.last_mark)
  }

  // The range holds each temperature that would be archived as this value, and no others.
  claim every temperature: Int {
    (archived(self, temperature) == value)
      == (result is some(origin) and holds(origin.span, temperature))
  }

  claim if result is some(origin) {
    origin.first_mark <= origin.last_mark and origin.span.low <= origin.span.high
  }

  // With a single step, the value is the reading itself.
  claim if @later.is_empty() and result is some(origin) {
    origin.span.low == @observed.threshold(origin.first_mark)
      and origin.span.high == @observed.threshold(origin.first_mark + 1) - 1
  }

  first = @first_mark_reaching(value)
  next = @first_mark_reaching(value + 1)
  prove every temperature: Int {
    (archived(self, temperature) == value) == (first <= chosen_mark(@observed, temperature) < next)
  } by {
    only_later_marks_reach(self, value, first, chosen_mark(@observed, temperature))
  }

  prove every number: Int {
    (archived(self, position(@observed, number)) == value) == (first <= number < next)
  } by {
    rounding_keeps_marks(@observed, number)
  }

  if first >= next { return none }

  prove if @later.is_empty() {
    position(@observed, first) == value and position(@observed, next - 1) == value
  }

  span = Span { low: @observed.threshold(first), high: @observed.threshold(next) - 1 }
  prove every temperature: Int {
    holds(span, temperature) == (first <= chosen_mark(@observed, temperature) < next)
  } by {
    rounding_keeps_order(@observed, span.low, temperature)
    rounding_keeps_order(@observed, temperature, span.low - 1)
    rounding_keeps_order(@observed, temperature, span.high)
    rounding_keeps_order(@observed, span.high + 1, temperature)
  }

  Origin { first_mark: first, last_mark: next - 1, span }
}

// The coldest value at or above `lowest` that the history can produce.
pub fn History.next_value(self, lowest: Int) -> Int {
  claim result >= lowest and produces(self, result)
  claim every temperature: Int { not (lowest <= archived(self, temperature) < result) }

  first = @first_mark_reaching(lowest)
  proof rounding_keeps_marks(@observed, first)
  prove every temperature: Int {
    not (lowest <= archived(self, temperature) < after_steps(@later, position(@observed, first)))
  } by {
    only_later_marks_reach(self, lowest, first, chosen_mark(@observed, temperature))
    steps_keep_order(@later, position(@observed, first), rounded(@observed, temperature))
  }

  @archive(@observed.mark(first))
}

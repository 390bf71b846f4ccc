// A history is all that happened to a temperature on its way from the thermometer to the archive.
// This module mostly runs one backward, from an archived value to what could have been behind it.
// Temperatures are in ticks.

part proofs/histories

import ./scales { Scale }
import ./stages { Stage, applied }
import ./steps { Step, chosen_mark, position, rounded, rounding_keeps_marks, rounding_keeps_order }

pub data History {
  observed: Step,           // how the observer read the thermometer
  later: List<Stage> = [],  // each rounding or correction after that, in order
} where later.last() is not some(:correct(_))

// The temperatures from `low` to `high`, including both.
pub data Span { low: Int, high: Int }

// All that could be behind one archived value, under one history.
pub data Origin {
  // The original readings are the marks of the history's first step that have these numbers, and
  // the marks between them.
  first_mark: Int,
  last_mark: Int,
  span: Span,  // the true temperatures that could have been read as one of those
}

spec fn after_stages(stages: [Stage], temperature: Int) -> Int {
  opaque
  first = stages.first() else return temperature
  after_stages(stages[1..], applied(first, temperature))
}

// What it means to send the original reading with this number through a history.
pub spec fn sent_through(history: History, number: Int) -> Int {
  after_stages(history.later, position(history.observed, number))
}

// Corrections are taken to be right, so this is how far the thermometer stood below the truth.
spec fn total_correction(history: History) -> Int { history.later.sum(stage => stage.correction()) }

// What the archive says of a true temperature.
pub spec fn archived(history: History, temperature: Int) -> Int {
  sent_through(history, chosen_mark(history.observed, temperature - total_correction(history)))
}

pub spec fn produces(history: History, value: Int) -> Bool {
  any number: Int { sent_through(history, number) == value }
}

pub spec fn holds(span: Span, temperature: Int) -> Bool { span.low <= temperature <= span.high }

// Whatever a history produces is one of the marks of its last step.
pub proof fn values_are_marks(history: History, value: Int) {
  require produces(history, value)

  spec last = history.last_step()
  claim rounded(last, value) == value

  prove every number: Int {
    rounded(last, sent_through(history, number)) == sent_through(history, number)
  } by {
    rounding_keeps_marks(last, number)
    stages_end_on_a_mark(history.later, last, position(history.observed, number))
  }
}

// The scale that the history leaves its values in.
pub fn History.archive_scale(self) -> Scale { @last_step().scale }

// The steps that round.
pub fn History.steps(self) -> List<Step> { [@observed] + @later.filter_map(stage => stage.step()) }

pub fn History.last_step(self) -> Step {
  if @later.last() is some(:round(step)) { step } else { @observed }
}

// Sends the reading with this number through the history.
pub fn History.send(self, number: Int) -> Int {
  claim result == sent_through(self, number)

  var value = @observed.mark(number)
  for at, stage in @later {
    invariant after_stages(@later[at..], value) == sent_through(self, number)

    value = stage.apply(value)
  }

  value
}

// The coldest temperature that the stages turn into `target` or something warmer.
fn coldest_reaching(stages: [Stage], target: Int) -> Int {
  claim after_stages(stages, result - 1) < target <= after_stages(stages, result)

  var coldest = target
  for at, stage in reverse stages {
    // `coldest` is already the answer for the stages that have been undone.
    invariant after_stages(stages[at..], coldest - 1)
      < target
      <= after_stages(stages[at..], coldest)

    before = stage.coldest_reaching(coldest)
    proof stages_keep_order(stages[at + 1..], applied(stage, before - 1), coldest - 1)
    proof stages_keep_order(stages[at + 1..], coldest, applied(stage, before))
    coldest = before
  }

  coldest
}

// Whether `number` is the first mark whose reading is archived as `target` or something warmer.
spec fn is_first_reaching(history: History, target: Int, number: Int) -> Bool {
  sent_through(history, number - 1) < target <= sent_through(history, number)
}

fn History.first_mark_reaching(self, target: Int) -> Int {
  claim is_first_reaching(self, target, result)

  coldest = coldest_reaching(@later, target)
  first = @observed.mark_from(coldest)
  proof stages_keep_order(@later, position(@observed, first - 1), coldest - 1)
  proof stages_keep_order(@later, coldest, position(@observed, first))
  first
}

// Returns none if the history can't produce this value.
pub fn History.origin_of(self, value: Int) -> Origin? {
  // The readings that are offered reproduce the value, and no others do.
  claim every number: Int {
    (sent_through(self, number) == value)
      == (result is some(origin) and origin.first_mark <= number <= origin.last_mark)
  }

  // The range holds each temperature that would be archived as this value, and no others.
  claim every temperature: Int {
    (archived(self, temperature) == value)
      == (result is some(origin) and holds(origin.span, temperature))
  }

  claim if result is some(origin) {
    origin.first_mark <= origin.last_mark and origin.span.low <= origin.span.high
  }

  // With a single step, the value is the reading itself.
  claim if @later.is_empty() and result is some(origin) {
    origin.span.low == @observed.threshold(origin.first_mark)
      and origin.span.high == @observed.threshold(origin.first_mark + 1) - 1
  }

  first = @first_mark_reaching(value)
  next = @first_mark_reaching(value + 1)
  prove every number: Int {
    (sent_through(self, number) == value) == (first <= number < next)
  } by {
    only_later_marks_reach(self, value, first, number)
    only_later_marks_reach(self, value + 1, next, number)
  }

  if first >= next { return none }

  prove if @later.is_empty() {
    position(@observed, first) == value and position(@observed, next - 1) == value
  }

  shown = Span { low: @observed.threshold(first), high: @observed.threshold(next) - 1 }
  prove every temperature: Int {
    holds(shown, temperature) == (first <= chosen_mark(@observed, temperature) < next)
  } by {
    rounding_keeps_order(@observed, shown.low, temperature)
    rounding_keeps_order(@observed, temperature, shown.low - 1)
    rounding_keeps_order(@observed, temperature, shown.high)
    rounding_keeps_order(@observed, shown.high + 1, temperature)
  }

  correction = @later.sum(stage => stage.correction())
  span = Span { low: shown.low + correction, high: shown.high + correction }
  Origin { first_mark: first, last_mark: next - 1, span }
}

// The coldest value at or above `lowest` that the history can produce.
pub fn History.next_value(self, lowest: Int) -> Int {
  claim result >= lowest and produces(self, result)
  claim every number: Int { not (lowest <= sent_through(self, number) < result) }

  first = @first_mark_reaching(lowest)
  prove every number: Int {
    not (lowest <= sent_through(self, number) < sent_through(self, first))
  } by {
    only_later_marks_reach(self, lowest, first, number)
    stages_keep_order(@later, position(@observed, first), position(@observed, number))
  }

  @send(first)
}

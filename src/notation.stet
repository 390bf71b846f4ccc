// How histories, readings and final digits are written. `1F/0.1C:truncate` is a thermometer that
// was read to whole Fahrenheit degrees, whose readings were converted to Celsius and cut off after
// the tenths.

import ./histories { History, Origin, ends_by_rounding }
import ./observations { Count, Observation }
import ./scales { Degrees, Scale, places_of, with_places }
import ./stages { Amount, Correction, Stage }
import ./steps { Rounding, Step, StepSize }

pub table Mistake    | message: LogLine {
  no_scale           | "each step is a size and then C, F, R or K, as in 1F/0.1C"
  bad_size           | "a step's size is above 0 and at most 1000, with up to six decimal places"
  bad_rounding       | "the roundings are half-away, half-up, half-down, half-even, truncate, floor and ceiling"
  bad_amount         | "a correction is + or - and then a number above 0 and at most 1000, with up to six decimal places"
  rounded_correction | "a correction rounds nothing, so it takes no rounding word"
  bad_count          | "a mean is of a whole number of readings from 2 to 24, as in mean3, and takes no rounding word"
  misplaced_mean     | "a history has at most one mean, straight after its first step"
  truncated_mean     | "the step before a mean can't be :truncate, since the readings' signs are unknown"
  bad_start          | "a history has to begin with a step that rounds"
  bad_end            | "a history has to end with a step that rounds"
}

fn rounding_word(rounding: Rounding) -> Text { rounding.name.replace("_", "-") }

// Splits a text such as "0.1C". The number is none if it can't be read.
fn parse_degrees(text: Str) -> (Degrees?, Scale) {
  scale = Scale.all.first_where(each => text.ends_with(each.symbol)) else fail Mistake.no_scale
  (Degrees.read(text.trim_suffix(scale.symbol).trim()), scale)
}

fn parse_step(text: Str) -> Step {
  (amount, word) = text.cut(':')
  (some(degrees), scale) = parse_degrees(amount) else fail Mistake.bad_size
  size = StepSize.of(degrees) else fail Mistake.bad_size
  named = word else return Step { scale, size }
  rounding =
    Rounding.all.first_where(each => rounding_word(each) == named) else fail Mistake.bad_rounding
  Step { scale, size, rounding }
}

fn parse_correction(text: Str) -> Correction {
  if text.has(':') { fail Mistake.rounded_correction }

  (some(degrees), scale) = parse_degrees(text) else fail Mistake.bad_amount
  amount = Amount.of(degrees) else fail Mistake.bad_amount
  Correction { scale, amount }
}

fn parse_mean(step: Step, digits: Str) -> Observation {
  number = digits.trim().parse_digits(10) else fail Mistake.bad_count
  count = Count.of(number) else fail Mistake.bad_count
  if count == 1 { fail Mistake.bad_count }
  if step.rounding is :truncate { fail Mistake.truncated_mean }

  Observation { step, count }
}

fn parse_stage(text: Str) -> Stage {
  if text.starts_with("mean") { fail Mistake.misplaced_mean }
  if text.get(0) is some('+' | '-') { return :correct(parse_correction(text)) }

  :round(parse_step(text))
}

pub fn parse_history(text: Str) -> History {
  parts = text.split('/').map(part => part.trim())
  :round(step) = parse_stage(parts[0]) else fail Mistake.bad_start
  (observed, rest) = if parts.size > 1 and parts[1].strip_prefix("mean") is some(digits) {
    (parse_mean(step, digits), parts[2..])
  } else {
    (Observation { step }, parts[1..])
  }

  later = rest.map(part => parse_stage(part))
  if not ends_by_rounding(observed, later) { fail Mistake.bad_end }

  History { observed, later }
}

fn step_text(step: Step) -> Text {
  amount = "{with_places(step.size, 0)}{step.scale.symbol}"
  if step.rounding is :half_away { amount } else { "{amount}:{rounding_word(step.rounding)}" }
}

fn stage_text(stage: Stage) -> Text {
  match stage {
    :round(step) => step_text(step)
    :correct(Correction { scale, amount }) => {
      sign = if amount > 0 { "+" } else { "" }
      "{sign}{with_places(amount, 0)}{scale.symbol}"
    }
  }
}

pub fn history_text(history: History) -> Text {
  var text = step_text(history.observed.step)
  if history.observed.count > 1 { text.add("/mean{history.observed.count}") }
  for stage in history.later { text.add("/{stage_text(stage)}") }

  text
}

fn reading_text(step: Step, number: Int) -> Text {
  "{with_places(step.reading(number), places_of(step.size))}{step.scale.symbol}"
}

// "54F", or "53.9F to 54.0F" for those two readings and each of the step's marks between them.
// Under a mean they're sums, as in "sum 151F".
pub fn readings_text(history: History, origin: Origin) -> Text {
  Observation { step, count } = history.observed
  prefix = if count > 1 { "sum " } else { "" }
  first = "{prefix}{reading_text(step, origin.first_sum)}"
  if origin.first_sum == origin.last_sum { return first }

  "{first} to {reading_text(step, origin.last_sum)}"
}

// The digits whose count is 0.
pub fn absent_digits(counts: [Int; 10]) -> Text {
  var absent = List<Text>()
  for digit, count in counts {
    if count == 0 { absent.push("{digit}") }
  }

  if absent.is_empty() { "none" } else { absent.join(" ") }
}

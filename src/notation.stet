// How histories and readings are written. `1F/0.1C:truncate` is a thermometer that was read to
// whole Fahrenheit degrees, whose readings were converted to Celsius and cut off after the tenths.

import ./histories { History, Origin }
import ./scales { Degrees, Scale, places_of, with_places }
import ./stages { Amount, Correction, Stage }
import ./steps { Rounding, Step, StepSize }

pub table Mistake    | message: LogLine {
  no_scale           | "each step is a size and then C, F, R or K, as in 1F/0.1C"
  bad_size           | "a step's size is above 0 and at most 1000, with up to six decimal places"
  bad_rounding       | "the roundings are half-away, half-up, half-down, half-even, truncate, floor and ceiling"
  bad_amount         | "a correction is + or - and then a number above 0 and at most 1000, with up to six decimal places"
  rounded_correction | "a correction rounds nothing, so it takes no rounding word"
  bad_start          | "a history has to begin with a step that rounds"
  bad_end            | "a history has to end with a step that rounds"
}

fn rounding_word(rounding: Rounding) -> Text { rounding.name.replace("_", "-") }

// Splits a text such as "0.1C". The number is none if it can't be read.
fn parse_degrees(text: Str) -> (Degrees?, Scale) {
  scale = Scale.all.first_where(each => text.ends_with(each.symbol)) else fail Mistake.no_scale
  (Degrees.read(text.trim_suffix(scale.symbol).trim()), scale)
}

fn parse_step(text: Str) -> Step {
  (amount, word) = text.cut(':')
  (some(degrees), scale) = parse_degrees(amount) else fail Mistake.bad_size
  size = StepSize.of(degrees) else fail Mistake.bad_size
  named = word else return Step { scale, size }
  rounding =
    Rounding.all.first_where(each => rounding_word(each) == named) else fail Mistake.bad_rounding
  Step { scale, size, rounding }
}

fn parse_correction(text: Str) -> Correction {
  if text.has(':') { fail Mistake.rounded_correction }

  (some(degrees), scale) = parse_degrees(text) else fail Mistake.bad_amount
  amount = Amount.of(degrees) else fail Mistake.bad_amount
  Correction { scale, amount }
}

fn parse_stage(text: Str) -> Stage {
  if text.get(0) is some('+' | '-') { return :correct(parse_correction(text)) }

  :round(parse_step(text))
}

pub fn parse_history(text: Str) -> History {
  parts = text.split('/').map(part => part.trim())
  :round(observed) = parse_stage(parts[0]) else fail Mistake.bad_start
  later = parts[1..].map(part => parse_stage(part))
  if later.last() is some(:correct(_)) { fail Mistake.bad_end }

  History { observed, later }
}

fn step_text(step: Step) -> Text {
  amount = "{with_places(step.size, 0)}{step.scale.symbol}"
  if step.rounding is :half_away { amount } else { "{amount}:{rounding_word(step.rounding)}" }
}

fn stage_text(stage: Stage) -> Text {
  match stage {
    :round(step) => step_text(step)
    :correct(Correction { scale, amount }) => {
      sign = if amount > 0 { "+" } else { "" }
      "{sign}{with_places(amount, 0)}{scale.symbol}"
    }
  }
}

pub fn history_text(history: History) -> Text {
  var text = step_text(history.observed)
  for stage in history.later { text.add("/{stage_text(stage)}") }

  text
}

fn reading_text(step: Step, number: Int) -> Text {
  "{with_places(step.reading(number), places_of(step.size))}{step.scale.symbol}"
}

// "54F", or "53.9F to 54.0F" for those two readings and each of the step's marks between them.
pub fn readings_text(history: History, origin: Origin) -> Text {
  first = reading_text(history.observed, origin.first_mark)
  if origin.first_mark == origin.last_mark { return first }

  "{first} to {reading_text(history.observed, origin.last_mark)}"
}

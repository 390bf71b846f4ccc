// How histories and readings are written. `1F/0.1C:truncate` is a thermometer that was read to
// whole Fahrenheit degrees, whose readings were converted to Celsius and cut off after the tenths.

import ./histories { History, Origin }
import ./scales { Degrees, Scale, places_of, with_places }
import ./steps { Rounding, Step, StepSize }

pub table Mistake | message: LogLine {
  no_scale        | "each step is a size and then C, F, R or K, as in 1F/0.1C"
  bad_size        | "a step's size is above 0 and at most 1000, with up to six decimal places"
  bad_rounding    | "the roundings are half-away, half-up, half-down, half-even, truncate, floor and ceiling"
}

fn rounding_word(rounding: Rounding) -> Text { rounding.name.replace("_", "-") }

fn parse_step(text: Str) -> Step {
  (amount, word) = text.trim().cut(':')
  scale = Scale.all.first_where(each => amount.ends_with(each.symbol)) else fail Mistake.no_scale
  degrees = Degrees.read(amount.trim_suffix(scale.symbol).trim()) else fail Mistake.bad_size
  size = StepSize.of(degrees) else fail Mistake.bad_size
  named = word else return Step { scale, size }
  rounding =
    Rounding.all.first_where(each => rounding_word(each) == named) else fail Mistake.bad_rounding
  Step { scale, size, rounding }
}

pub fn parse_history(text: Str) -> History {
  (first, rest) = text.cut('/')
  var history = History { observed: parse_step(first) }
  if rest is some(later) {
    for step in later.split('/') { history.later.push(parse_step(step)) }
  }

  history
}

fn step_text(step: Step) -> Text {
  amount = "{with_places(step.size, 0)}{step.scale.symbol}"
  if step.rounding is :half_away { amount } else { "{amount}:{rounding_word(step.rounding)}" }
}

pub fn history_text(history: History) -> Text {
  history.steps().map(step => step_text(step)).join("/")
}

fn reading_text(step: Step, number: Int) -> Text {
  "{with_places(step.reading(number), places_of(step.size))}{step.scale.symbol}"
}

// "54F", or "53.9F to 54.0F" for those two readings and each of the step's marks between them.
pub fn readings_text(history: History, origin: Origin) -> Text {
  first = reading_text(history.observed, origin.first_mark)
  if origin.first_mark == origin.last_mark { return first }

  "{first} to {reading_text(history.observed, origin.last_mark)}"
}

// The `values` command: which values each history can produce.

import io
import ./candidates { Candidates }
import ./histories { History }
import ./notation { history_text, readings_text }
import ./scales { Temperature, with_places }

// Writes a line at a time, since a fine step over a wide range gives very many.
pub fn write(
  candidates: Candidates,
  from: Temperature,
  to: Temperature,
  add: fn([u8]) fails io.Error,
) {
  for at, history in candidates.histories {
    if at > 0 { add("\n") }
    write_history(candidates, history, from, to, add)
  }
}

fn write_history(
  candidates: Candidates,
  history: History,
  from: Temperature,
  to: Temperature,
  add: fn([u8]) fails io.Error,
) {
  add("{history_text(history)}\n")
  last_step = history.last_step()
  var digit_counts = [0; 10]
  var ticks = history.next_value(candidates.scale.ticks(from))
  while ticks <= candidates.scale.ticks(to) {
    origin = history.origin_of(ticks) else panic("the history produced this value")
    value = last_step.reading(last_step.mark_from(ticks))
    digit_counts[candidates.final_digit(value)] += 1

    shown = "{with_places(value, candidates.places)}{candidates.scale.symbol}"
    add("  {shown.pad_start(8)}  from {readings_text(history, origin)}\n")
    ticks = history.next_value(ticks + 1)
  }

  add("  Final digits that never appear: {absent_digits(digit_counts)}\n")
}

// The digits whose count is 0.
pub fn absent_digits(counts: [Int; 10]) -> Text {
  var absent = List<Text>()
  for digit, count in counts {
    if count == 0 { absent.push("{digit}") }
  }

  if absent.is_empty() { "none" } else { absent.join(" ") }
}

// The `values` command: which values each history can produce.

import io
import ./candidates { Candidates }
import ./histories { History, Origin, is_origin, produces, values_are_marks }
import ./notation { absent_digits, history_text, readings_text }
import ./scales { Degrees, Temperature, with_places }

// Writes a line at a time, since a fine step over a wide range gives very many.
pub fn write(
  candidates: Candidates,
  from: Temperature,
  to: Temperature,
  add: fn([u8]) fails io.Error,
) {
  // Each line has a value in the window that its history can produce, with just the right readings.
  claim before write_value(_, history, value, origin, _) {
    ticks = candidates.scale.ticks(value)
    candidates.histories.has(history)
      and from <= value <= to
      and produces(history, ticks)
      and is_origin(origin, history, ticks)
  }

  // And every such value gets a line.
  claim if succeeds {
    every history in candidates.histories {
      every value: Temperature {
        if from <= value <= to and produces(history, candidates.scale.ticks(value)) {
          write_value(history: history, value: value) returned _
        }
      }
    }
  }

  for at, history in candidates.histories {
    if at > 0 { add("\n") }
    write_history(candidates, history, from, to, add)
  }
}

fn write_history(
  candidates: Candidates,
  history: History,
  from: Temperature,
  to: Temperature,
  add: fn([u8]) fails io.Error,
) {
  proved require history.archive_scale() == candidates.scale
  claim before write_value(_, listed, value, origin, _) {
    ticks = candidates.scale.ticks(value)
    listed == history
      and from <= value <= to
      and produces(history, ticks)
      and is_origin(origin, history, ticks)
  }

  claim if succeeds {
    every value: Temperature {
      if from <= value <= to and produces(history, candidates.scale.ticks(value)) {
        write_value(history: history, value: value) returned _
      }
    }
  }

  // The values rise, so none is listed twice.
  claim before write_value(_, _, value, _, _) {
    every write_value(_, _, earlier, _, _) returned _ { earlier < value }
  }

  add("{history_text(history)}\n")
  last_step = history.last_step()
  var digit_counts = [0; 10]
  var ticks = history.next_value(candidates.scale.ticks(from))
  while ticks <= candidates.scale.ticks(to) {
    invariant ticks >= candidates.scale.ticks(from) and produces(history, ticks)
    invariant every write_value(_, _, earlier, _, _) returned _ {
      candidates.scale.ticks(earlier) < ticks
    }

    invariant every listed: Temperature {
      if from <= listed
          and candidates.scale.ticks(listed) < ticks
          and produces(history, candidates.scale.ticks(listed)) {
        write_value(history: history, value: listed) returned _
      }
    }

    proof values_are_marks(history, ticks)
    origin = history.origin_of(ticks) else panic("the history produced this value")
    value = last_step.reading(last_step.mark_from(ticks))
    prove candidates.scale.ticks(value) == ticks
    digit_counts[candidates.final_digit(value)] += 1
    write_value(candidates, history, value, origin, add)
    ticks = history.next_value(ticks + 1)
  }

  add("  Final digits that never appear: {absent_digits(digit_counts)}\n")
}

fn write_value(
  candidates: Candidates,
  history: History,
  value: Degrees,
  origin: Origin,
  add: fn([u8]) fails io.Error,
) {
  shown = "{with_places(value, candidates.places)}{candidates.scale.symbol}"
  add("  {shown.pad_start(8)}  from {readings_text(history, origin)}\n")
}

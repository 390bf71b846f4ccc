// How strongly one archived value speaks for each history.
//
// Over a degree or so, the weather favors no temperature above its neighbor. So the chance of a
// value is in proportion to the width of the range of temperatures that lead to it. Whole
// Fahrenheit degrees reach only 18 in 100 of the Celsius tenths, but each of those from 5.6 times
// the width.

import ./fractions { lowest_terms }
import ./histories { History, produces }
import ./odds { score_of }
import ./ties { must_tie, tied_histories_fit_alike }
import ./widths { trusted_width }

// Returns none if the history can't produce the value.
pub fn fit_of(history: History, value: Int, spread: Int) -> Int? {
  origin = try history.origin_of(value)
  (ticks, parts) =
    lowest_terms(trusted_width(history, value, origin, spread), history.observed.count)
  score_of(ticks) - score_of(parts)
}

// Returns each history's score for a value in ticks, or none if no history can produce it.
// A history that can't produce it has to call it a stray, such as a slip of the pen. It then scores
// `stray_cost` below the weakest that can, so one slip doesn't rule out a history.
// `spread` is that of all the values in the series that fit a history.
pub fn scores(histories: [History], value: Int, stray_cost: Int, spread: Int) -> List<Int>? {
  claim (result is none) == every history in histories { not produces(history, value) }

  // A history that can't produce the value is at least `stray_cost` behind each one that can.
  claim if result is some(row) {
    row.size == histories.size and every unable, first in histories {
      every able, second in histories {
        if produces(second, value) and not produces(first, value) {
          row[unable] <= row[able] - stray_cost
        }
      }
    }
  }

  claim if result is some(row) {
    every one, first in histories {
      every other, second in histories {
        if must_tie(first, second, spread) { row[one] == row[other] }
      }
    }
  }

  fits = histories.map(history => fit_of(history, value, spread))

  prove every one, first in histories {
    every other, second in histories {
      if must_tie(first, second, spread) { fits[one] == fits[other] }
    }
  } by {
    tied_histories_fit_alike(first, second, value, spread)
  }

  weakest = try fits.filter_map(fit => fit).min()
  fits.map(fit => fit else weakest - stray_cost)
}

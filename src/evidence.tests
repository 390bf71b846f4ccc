import ./helpers { archive, candidates_of }
import ./notation { parse_history }
import ./odds { odds_of, score_of }
import ./scales { Degrees, Scale }

const temperate = Scale.celsius.ticks(15)

// How many times likelier the first history makes a Celsius value than the second does.
fn lead(first: Str, second: Str, value: Degrees, spread: Int = temperate) -> Text {
  histories = [parse_history(first), parse_history(second)]
  both =
    scores(histories, Scale.celsius.ticks(value), score_of(1000), spread) else panic("one fits")
  odds_of(both[0] - both[1]).to_fixed(3)
}

expect lead("1F/0.1C", "0.1C", 12.2) == "5.556"
expect lead("1F/0.1C", "0.1C", 12.3) == "0.001"

test "a value that two Fahrenheit tenths lead to is likelier than one that just one does" {
  expect lead("0.1F/0.1C", "0.1C", 12.2) == "1.111"
  expect lead("0.1F/0.1C", "0.1C", 12.5) == "0.556"
}

// Sends a fine grid of temperatures forward through the history, and measures those that give the
// value. Every boundary of the histories below falls between two points of the grid.
fn measured_width(history: History, value: Int) -> Int {
  gap = Scale.celsius.ticks(1) / 720
  var hits = 0
  for point in -1000..1000 {
    if archive(history, [value + point * gap + gap / 2]) == value { hits += 1 }
  }

  hits * gap
}

test "scores agree with measuring the temperatures that lead to a value" {
  histories = candidates_of(
    "0.1C 0.5C 1C:floor 0.1F/0.1C 0.2C/0.5C 1F/0.1C 1F/1C 0.5R/0.1C:truncate"
  ).histories
  value = Scale.celsius.ticks(Degrees.units((each(-70, 130) + each(0..10)) * 100_000))
  widths = histories.map(history => {
    measured = measured_width(history, value)

    // Its pattern is 5 °C long, so every value that it gives counts as a whole degree.
    if history == parse_history("1F/1C") and measured > 0 {
      Scale.celsius.ticks(1)
    } else {
      measured
    }
  })

  narrowest = widths.filter(ticks => ticks > 0).min() else panic("0.1C produces every tenth")
  expect scores(histories, value, 7, temperate)
    == widths.map(ticks => if ticks > 0 { score_of(ticks) } else { score_of(narrowest) - 7 })
}

test "a value that no history produces has no scores" {
  expect scores(candidates_of("1F/0.1C 1C").histories, Scale.celsius.ticks(12.3), 0, temperate)
    is none
}

test "roundings that leave the same digits score exactly the same, even at zero" {
  histories =
    candidates_of("1C 1C:truncate 1C:floor 1C:half-even 0.5C/1C 0.1C/1C:truncate").histories
  expect scores(histories, Scale.celsius.ticks(Degrees(each(-3..=3))), 1, temperate) is some(row)
    and row.min() == row.max()
}

test "every value that a history produces has a score" (history: History, temperature: i32) {
  truths = List.filled_by(history.observed.count, at => Int(temperature) * (at + 1))
  expect scores([history], archive(history, truths), 0, each(0, Int.max_value())) is not none
}

test "uneven widths count only if the series spans their pattern" {
  expect lead("0.1F/0.1C", "0.1C", 27.2, spread: Scale.celsius.ticks(0.5)) == "1.111"
  expect lead("0.1F/0.1C", "0.1C", 27.2, spread: Scale.celsius.ticks(0.4)) == "1.000"
  expect lead("0.2C/0.5C", "0.5C", 27, spread: Scale.celsius.ticks(1)) == "1.200"
  expect lead("0.2C/0.5C", "0.5C", 27, spread: Scale.celsius.ticks(1) - 1) == "1.000"
  expect lead("1F/0.1C", "0.1C", 27.2, spread: 0) == "5.556"
}

test "a coarse history's widths never count if their pattern is longer than one Celsius degree" {
  spread = Scale.celsius.ticks(each(4.9, 5, 1000))
  expect lead("1F/1C", "1C", 27, spread) == "1.000"
  expect lead("0.15C/0.35C", "0.35C", 0, spread) == "1.000"  // This pattern is 1.05 °C long.
  expect lead("0.5C/1C:half-even", "1C", 26, spread) == "1.000"
  expect lead("0.1C/0.2C:half-even", "0.2C", 26, spread) == "1.500"
}

test "a long pattern counts as exactly one Celsius degree, if no step is over a quarter of one" {
  degree = Scale.celsius.ticks(1)
  (history, plain, odds) = each(
    ("0.5F/mean3/0.1C", "0.1C", "0.926"),
    ("0.18C/0.25C", "0.25C", "0.720"),
    ("0.18C/0.250001C", "0.250001C", "1.000"),
    // This pattern is too long for an Int.
    ("0.099991C/0.099989C/0.099971C/0.099961C/0.25C", "0.25C", "1.200"),
  )
  expect lead(history, plain, 0, spread: degree) == odds
  expect lead(history, plain, 0, spread: degree - 1) == "1.000"
}

// Each has a whole number of marks in 5 °C.
table Thermometer  | text: Str {
  fahrenheit_tenth | "0.1F"
  fahrenheit_half  | "0.5F"
  fahrenheit       | "1F"
  reaumur_half     | "0.5R"
  reaumur          | "1R"
  celsius          | "1C"
}

// With five readings or more, no step here is coarser than 0.25 °C.
type ManyReadings = Int where 5 <= it <= 24
type FineMean { thermometer: Thermometer, count: ManyReadings }

fn FineMean.history(self, last: Str) -> History {
  parse_history("{@thermometer.text}/mean{@count}/{last}")
}

test "no rival explains a fine history's evenly spread sums better than it does" (
  truth: FineMean,
  rival: FineMean,
) {
  last = each("0.1C", "0.25C")
  history = truth.history(last)
  histories = [history, rival.history(last), parse_history("0.1F/mean3/{last}")]
  sum_from = history.observed.sum_from(Scale.celsius.ticks(10))
  sum_until = history.observed.sum_from(Scale.celsius.ticks(15))
  rows = List.filled_by(sum_until - sum_from, at => {
    scores(histories, history.send(sum_from + at), score_of(1000), temperate)
      else panic("the true history fits")
  })

  for other in 1..histories.size {
    expect rows.sum(row => row[0]) >= rows.sum(row => row[other])
  }
}

test "a correction adds nothing to a pattern, and is never the coarsest step" {
  expect lead("0.1F/+7C/0.1C", "0.1C", 12.5) == "0.556"
  expect lead("0.1F/+0.007C/0.1C", "0.1C", 12.2, spread: Scale.celsius.ticks(0.5)) == "1.111"
  expect lead("0.1F/+7C/0.1C", "0.1C", 12.5, spread: 0) == "1.000"
}

test "a correction moves the narrow values of a pattern" {
  expect lead("0.1F/0.1C/-0.3C/0.1C", "0.1C", 12.2) == "0.556"
  expect lead("0.1F/0.1C/-0.3C/0.1C", "0.1C", 12.5) == "1.111"
}

test "a mean counts as a finer step, even one that isn't a whole number of ticks" {
  expect lead("1F/mean3/0.1C", "0.1C", 10.2) == "1.852"
  expect lead("1C/mean7/0.1C", "0.1C", 10.1, each(0, temperate)) == "1.429"
  expect lead("0.000008F/mean3/0.000001C", "0.000001C", -17.777775, spread: 0) == "1.481"
}

test "a mean's pattern is that of its finer step, with no rounding word" {
  history = "0.5C{each("", ":half-even", ":floor")}/mean7/0.1C"
  expect lead(history, "0.1C", 10, spread: Scale.celsius.ticks(0.5)) == "0.714"
  expect lead(history, "0.1C", 10, spread: Scale.celsius.ticks(0.5) - 1) == "1.000"
  expect lead("2F/mean20/0.1C", "0.1C", 12.5, spread: Scale.celsius.ticks(0.5)) == "0.556"
}

test "a mean that's rounded to its own step scores exactly as that step does, even at zero" {
  histories = candidates_of("0.1C 0.1C/mean{each(2..=24)}/0.1C{each("", ":truncate")}").histories
  for tenths in -2..=2 {
    value = Scale.celsius.ticks(Degrees.units(tenths * 100_000))
    for spread in [0, temperate] {
      expect scores(histories, value, 1, spread) is some(row) and row[0] == row[1]
    }
  }
}

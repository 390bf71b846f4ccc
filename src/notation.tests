test "a history is read step by step, with spaces or without" {
  expect parse_history(each("1F/0.1C:half-even", " 1.0 F / .1C:half-even ")) == History {
    observed: Step { scale: :fahrenheit, size: 1 },
    later: [Step { scale: :celsius, size: 0.1, rounding: :half_even }],
  }
}

test "what's written reads back" (history: History) {
  expect parse_history(history_text(history)) == history
}

test "mistakes are refused" {
  expect parse_history(each("", "1", "1X", "1F/", "1/2F")) fails :no_scale
  expect parse_history(each("F", "0C", "-1C", "1001C", "0.0000001C", "1F,0.1C")) fails :bad_size
  expect parse_history(each("1C:", "1C:nearest", "1C:floor:floor")) fails :bad_rounding
}

test "readings are written with their step's decimal places" {
  value = Scale.celsius.ticks(12.2)
  (text, expected) =
    each(("1F/0.1C", "54F"), ("0.1F/0.1C", "53.9F to 54.0F"), ("0.25R/0.1C", "9.75R"))
  history = parse_history(text)
  expect history.origin_of(value) is some(origin) and readings_text(history, origin) == expected
}

test "a history is read step by step, with spaces or without" {
  expect parse_history(each("1F/0.1C:half-even", " 1.0 F / .1C:half-even ")) == History {
    observed: Observation { step: Step { scale: :fahrenheit, size: 1 } },
    later: [:round(Step { scale: :celsius, size: 0.1, rounding: :half_even })],
  }
}

test "what's written reads back" (history: History) {
  expect parse_history(history_text(history)) == history
}

test "mistakes are refused" {
  expect parse_history(each("", "1", "1X", "1F/", "1/2F")) fails :no_scale
  expect parse_history(each("F", "0C", "1001C", "0.0000001C", "1F,0.1C")) fails :bad_size
  expect parse_history(each("1C:", "1C:nearest", "1C:floor:floor")) fails :bad_rounding
}

test "a correction is written with its sign, and without trailing zeros" {
  expect history_text(parse_history("1F/ +.50 F /0.1C/-1000.0K/+0.000001R/1C"))
    == "1F/+0.5F/0.1C/-1000K/+0.000001R/1C"
}

test "mistakes in corrections are refused" {
  amount = each("+", "+0", "-0.0", "+1000.1", "-1001", "+0.0000001", "+-1", "-+1", "--1", "++1")
  expect parse_history("1F/{amount}F/0.1C") fails :bad_amount
  expect parse_history("1F/+0.5/0.1C") fails :no_scale
  expect parse_history("1F/+0.5F:half-away/0.1C") fails :rounded_correction
}

test "a mean follows the first step, and may be corrected" {
  expect history_text(parse_history("1F:floor / mean 24 / -1F / 0.1C"))
    == "1F:floor/mean24/-1F/0.1C"
}

test "a mean's count is a whole number from 2 to 24" {
  count = each("", "0", "1", "25", "-3", "+3", "2.5", "3F", "3:floor", "99999999999999999999")
  expect parse_history("1F/mean{count}/0.1C") fails :bad_count
}

test "a mean is refused anywhere else, or after truncation" {
  start = each("mean2", "1F/0.1C/mean2", "1F/+1F/mean2", "1F/mean2/mean2")
  expect parse_history("{start}/0.1C") fails :misplaced_mean
  expect parse_history("1F:truncate/mean2/0.1C") fails :truncated_mean
}

test "a history begins and ends with a step that rounds" {
  expect parse_history(each("-1C", "+0.1C", "+0.5F/1F/0.1C")) fails :bad_start
  expect parse_history(each("1F/+0.1C", "1F/0.1C/-0.3C", "1F/mean3", "1F/mean3/+1F")) fails :bad_end
}

test "readings are written with their step's decimal places" {
  value = Scale.celsius.ticks(12.2)
  (text, expected) =
    each(("1F/0.1C", "54F"), ("0.1F/0.1C", "53.9F to 54.0F"), ("0.25R/0.1C", "9.75R"))
  history = parse_history(text)
  expect history.origin_of(value) is some(origin) and readings_text(history, origin) == expected
}

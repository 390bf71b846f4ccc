import ./notation { parse_history }
import ./scales { Scale }

test "a half-even step doubles a pattern just when it has halves to round" {
  // With the 0.2C step, each has a pattern of at most 1 °C, and the last step makes that exactly 1.
  before = each(
    "0.1C",
    "0.2C",
    "0.25C",
    "0.1F",
    "0.2F",
    "0.1R",
    "0.1K",
    "0.2K",
    "0.2C/mean2",
    "0.2C/mean7",
    "0.1F/mean7",
    "0.01F/+0.03C/0.1C",
    "0.01F/+0.1C/0.2C",
  ) + each("", "/+0.1C", "/-0.05C", "/+0.09F", "/+0.07C/+0.03K")
  even = parse_history("{before}/0.2C:half-even/0.5C")
  up = parse_history("{before}/0.2C:half-up")
  down = parse_history("{before}/0.2C:half-down")

  var has_halves = false
  for sum in 0..200 {
    if up.send(sum) != down.send(sum) { has_halves = true }
  }

  length = Scale.celsius.ticks(if has_halves { 2 } else { 1 })
  expect repeats_within(even, length) and not repeats_within(even, length - 1)
}

const degree = 144_000_000

test "where each kind of rounding starts to give -2, 0 and 3 degrees" {
  half = degree / 2
  (rounding, thresholds) = each(
    (Rounding.half_away, [-5 * half + 1, -half + 1, 5 * half]),
    (Rounding.half_up, [-5 * half, -half, 5 * half]),
    (Rounding.half_down, [-5 * half + 1, -half + 1, 5 * half + 1]),
    (Rounding.half_even, [-5 * half, -half, 5 * half + 1]),
    (Rounding.truncate, [-3 * degree + 1, -degree + 1, 3 * degree]),
    (Rounding.floor, [-2 * degree, 0, 3 * degree]),
    (Rounding.ceiling, [-3 * degree + 1, -degree + 1, 2 * degree + 1]),
  )
  step = Step { scale: :celsius, size: 1, rounding }
  expect [step.threshold(-2), step.threshold(0), step.threshold(3)] == thresholds
}

test "whole Fahrenheit degrees reach 12 C from 53.5 F, since 53 F is colder and 54 F warmer" {
  step = Step { scale: :fahrenheit, size: 1 }
  expect step.coldest_reaching(12 * degree) == Scale.fahrenheit.ticks(53.5)
}

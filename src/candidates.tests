import ./helpers { candidates_of }

test "a history that's given twice counts once" {
  expect candidates_of("1C 1F/0.1C 1.0C:half-away").histories.size == 2
}

expect candidates_of("") fails Unusable.empty
expect candidates_of("1F/0.1C 1F") fails Unusable.mixed_scales

test "the final digit is in the finest place that any history prints" {
  tenths = candidates_of("1C 0.01F/0.1C")
  expect tenths.final_digit(12) == 0 and tenths.final_digit(-12.3) == 3
  expect candidates_of("5C 1C").final_digit(12) == 2
}

// A mean divides its step, and the parts needn't be a whole number of ticks.

// Returns the same fraction with the smallest denominator, which it finds by trying each in turn.
pub fn lowest_terms(numerator: Int, denominator: Int) -> (Int, Int) {
  require denominator > 0

  for smaller in 1..denominator {
    scaled = numerator * smaller
    if scaled % denominator == 0 { return (scaled / denominator, smaller) }
  }

  (numerator, denominator)
}

expect lowest_terms(80, 24) == (10, 3) and lowest_terms(80, 7) == (80, 7)
expect lowest_terms(80, 2) == (40, 1) and lowest_terms(80, 1) == (80, 1)

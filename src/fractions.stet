// A mean divides its step, and the parts needn't be a whole number of ticks.

// The fraction can be written over `other` too.
spec fn is_denominator(other: Int, numerator: Int, denominator: Int) -> Bool {
  opaque
  denominator > 0 and (numerator * other) % denominator == 0
}

pub spec fn is_lowest(terms: (Int, Int), numerator: Int, denominator: Int) -> Bool {
  opaque
  terms.1 > 0
    and terms.0 * denominator == numerator * terms.1
    and every smaller in 1..terms.1 { not is_denominator(smaller, numerator, denominator) }
}

// Returns the same fraction with the smallest denominator, which it finds by trying each in turn.
// Dividing by the gcd would give the same terms, but would need a lemma to prove them the lowest.
// The loop shows that directly, and it's short, since a mean has at most 24 readings.
pub fn lowest_terms(numerator: Int, denominator: Int) -> (Int, Int) {
  require denominator > 0
  claim is_lowest(result, numerator, denominator)
  claim result.0 * denominator == numerator * result.1 and result.1 > 0

  for smaller in 1..denominator {
    scaled = numerator * smaller
    if scaled % denominator == 0 { return (scaled / denominator, smaller) }
  }

  (numerator, denominator)
}

// If a/b is c/d, they have the same lowest terms.
pub proof fn lowest_terms_are_unique(
  a: Int,
  b: Int,
  c: Int,
  d: Int,
  one: (Int, Int),
  other: (Int, Int),
) {
  require b > 0, d > 0, a * d == c * b, is_lowest(one, a, b), is_lowest(other, c, d)
  claim one == other

  no_terms_are_lower(a, b, c, d, one, other)
  no_terms_are_lower(c, d, a, b, other, one)
}

// A whole number is a multiple of a/b exactly when it's a multiple of the lowest numerator.
pub proof fn whole_multiples(a: Int, b: Int, terms: (Int, Int), whole: Int) {
  require a > 0, b > 0, is_lowest(terms, a, b)
  claim terms.0 > 0 and (whole % terms.0 == 0) == ((whole * b) % a == 0)

  (top, bottom) = terms
  if (whole * b) % a == 0 {
    times = whole * b / a
    (rounds, rest) = (times.floor_div(bottom), times.floor_mod(bottom))
    prove a * rest == (whole - rounds * top) * b
    prove is_denominator(rest, a, b)
  }
}

proof fn no_terms_are_lower(a: Int, b: Int, c: Int, d: Int, one: (Int, Int), other: (Int, Int)) {
  require b > 0, d > 0, a * d == c * b, is_lowest(one, a, b), is_lowest(other, c, d)
  claim one.1 <= other.1 and other.0 * b == a * other.1

  prove is_denominator(other.1, a, b)
}

expect lowest_terms(80, 24) == (10, 3) and lowest_terms(80, 7) == (80, 7)
expect lowest_terms(80, 2) == (40, 1) and lowest_terms(80, 1) == (80, 1)

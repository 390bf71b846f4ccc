// Odds as scores. A score is the logarithm of some odds, in millionths. It's a whole number so that
// sums don't depend on their order, and equal fits come out exactly equal.

const score_unit = 1_000_000.0

// As in "100 to 1".
pub type Odds = Int where it >= 1

// Looking for larger factors could take seconds, and ordinary steps and odds don't have two.
const largest_factor = 1000

fn rounded_logarithm(number: Int) -> Int {
  (F64(number).ln() * score_unit).round().to_int() else panic("the logarithm of an Int is below 44")
}

// Each prime factor is rounded by itself, so that three scores of 2 to 1 are exactly one of 8 to 1.
pub fn score_of(odds: Odds) -> Int {
  var rest: Int = odds, score = 0
  for factor in 2..=largest_factor {
    if factor * factor > rest { break }

    var times = 0
    while rest % factor == 0 {
      rest /= factor
      times += 1
    }

    if times > 0 { score += times * rounded_logarithm(factor) }
  }

  score + rounded_logarithm(rest)
}

pub fn odds_of(score: Int) -> F64 { (F64(score) / score_unit).exp() }

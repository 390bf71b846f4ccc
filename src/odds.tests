type Factor = Int where 1 <= it <= 1000
type Factors = List<Factor> where it.size <= 6

test "odds that multiply to the same have scores that add up to the same" (factors: Factors) {
  var product = 1
  for factor in factors { product *= factor }

  expect factors.sum(factor => score_of(factor)) == score_of(product)
}

test "a score stands for its odds" (odds: Odds) {
  expect (odds_of(score_of(odds)) / F64(odds) - 1.0).abs() < 0.0001
}

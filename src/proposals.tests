import ./helpers { celsius }
import ./notation { parse_history }
import ./scales { Scale }

const usual = [parse_history("0.1C"), parse_history("1C"), parse_history("1F/0.1C")]

test "the range is the plausible history's, and the outer range is every candidate's" {
  found = offer(usual, celsius(12.2), [0])
  expect found.proposals.map(each => each.history) == [0]
  expect found.range == Span { low: celsius(12.15), high: celsius(12.25) - 1 }
  expect found.outer_range
    == Span { low: Scale.fahrenheit.ticks(53.5), high: Scale.fahrenheit.ticks(54.5) - 1 }
}

test "with two plausible histories, the range holds both" {
  found = offer(usual, celsius(11), [0, 1])
  expect found.range == Span { low: celsius(10.5), high: celsius(11.5) - 1 }
}

test "a stray is offered every history that can produce it" {
  expect offer(usual, celsius(12), [2]).proposals.map(each => each.history) == [0, 1]
  expect offer(usual, celsius(12), [0, 2]).proposals.map(each => each.history) == [0, 1]
}

import ./helpers { celsius }
import ./notation { parse_history }
import ./scales { Degrees }

const tenths = Step { scale: :celsius, size: 0.1 }

const fahrenheit = History {
  observed: Observation { step: Step { scale: :fahrenheit, size: 1 } },
  later: [:round(tenths)],
}

test "12.2 C was read as 54 F, and 12.3 C can't come from a whole Fahrenheit degree" {
  span = Span { low: Scale.fahrenheit.ticks(53.5), high: Scale.fahrenheit.ticks(54.5) - 1 }
  expect fahrenheit.origin_of(celsius(12.2)) == Origin { first_sum: 54, last_sum: 54, span }
  expect fahrenheit.origin_of(celsius(12.3)) is none
}

test "whole Fahrenheit degrees never give Celsius tenths that end in 5" {
  for whole in -90..60 {
    expect fahrenheit.origin_of(celsius(Degrees.units(whole * 1_000_000 + 500_000))) is none
  }
}

test "a finer first step leaves several readings behind one value" {
  history = History {
    observed: Observation { step: Step { scale: :fahrenheit, size: 0.1 } },
    later: [:round(tenths)],
  }

  expect history.origin_of(celsius(12.2)) is some(Origin { first_sum: 539, last_sum: 540, .. })
}

test "a value with a digit that the history doesn't print is not rounded to fit" {
  expect History { observed: Observation { step: tenths } }.origin_of(celsius(12.200001)) is none
}

test "a correction on any scale moves the range, and leaves the reading as it was written" {
  history = parse_history("1F/{each("+0.9F", "+0.5C", "+0.5K", "+0.4R", "+1C/-0.9F")}/0.1C")
  span = Span { low: Scale.fahrenheit.ticks(54.4), high: Scale.fahrenheit.ticks(55.4) - 1 }
  expect history.origin_of(celsius(12.7)) == Origin { first_sum: 54, last_sum: 54, span }
}

import ./scales { Scale }
import ./steps { Rounding }

test "averaging doesn't narrow the range: a sum of 109 F from two readings means 54 F to 55 F" {
  twice = Observation { step: Step { scale: :fahrenheit, size: 1 }, count: 2 }
  expect twice.mean(109) == Scale.fahrenheit.ticks(54.5)
  expect twice.coldest_mean(109) == Scale.fahrenheit.ticks(54)
  expect twice.warmest_mean(109) == Scale.fahrenheit.ticks(55) - 1
}

test "a mean that falls between ticks is on the same side of each even one" {
  // A seventh of this step is 11.4 ticks.
  sevenths = Observation { step: Step { scale: :fahrenheit, size: 0.000001 }, count: 7 }
  zero = Scale.fahrenheit.zero
  expect [-2, 0, 1, 2, 7].map(sum => sevenths.mean(sum) - zero) == [-23, 0, 11, 23, 80]
  expect [22, 23, 24].map(ticks => sevenths.sum_from(zero + ticks)) == [2, 2, 3]
}

test "a sum's range is that of all the ways to read three temperatures" {
  rounding = each(Rounding.all.filter(rule => rule is not :truncate))
  step = Step { scale: :celsius, size: 1, rounding }

  // Each mark and halfway point, and the ticks beside them.
  var edges = List<Int>()
  for half in -7..=7 {
    for nudge in -1..=1 { edges.push(half * step.pitch() / 2 + nudge) }
  }

  var means = Map<Int, List<Int>>()
  for morning in edges {
    for noon in edges {
      for evening in edges {
        day = [morning, noon, evening]
        means.get_or_insert(day.sum(truth => step.round(truth)), [])
          .push(divide_ticks(day.sum(), 3))
      }
    }
  }

  thrice = Observation { step, count: 3 }
  for sum in -6..=6 {
    expect means[sum].min() == thrice.coldest_mean(sum)
    expect means[sum].max() == thrice.warmest_mean(sum)
  }
}

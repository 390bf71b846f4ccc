fn fit(history: Int, shortfall: Int) -> Fit { Fit { history, shortfall } }

test "ties and near ties are all reported, best first" {
  expect close_fits([7, 9, 6, 9], 2) == [fit(1, 0), fit(3, 0), fit(0, 2)]
  expect close_fits([7, 9, 6, 9], 0) == [fit(1, 0), fit(3, 0)]
}

test "a change may lie anywhere that costs no more than the tolerance" {
  scores: List<List<Int>> = [[9, 0], [9, 0], [2, 0], [0, 5], [4, 0], [0, 9], [0, 9]]
  expect divide(scores, [0, 0, 0, 1, 1, 1, 1], 2) == [
    Period { start: 0, end: 3, earliest_start: 0, latest_start: 0, fits: [fit(0, 0)] },
    Period { start: 3, end: 7, earliest_start: 2, latest_start: 5, fits: [fit(1, 0)] },
  ]
}

expect divide([], [], 0).is_empty()

test "the periods cover the series in order, with one history in each" (choices: List<Bool>) {
  best = choices.map(choice => if choice { 1 } else { 0 })
  var covered = 0
  for period in divide(List.filled(best.size, List.filled(2, 0)), best, 0) {
    expect period.start == covered and period.end > period.start
    expect best[period.start..period.end].all(history => history == best[period.start])
    expect period.start == 0 or best[period.start - 1] != best[period.start]
    covered = period.end
  }

  expect covered == best.size
}

// Small scores and costs make ties common.
type Small = Int where 0 <= it <= 6

test "a change's leeway agrees with trying it in every place" (
  rows: List<(Small, Small)>,
  cost: Small,
  tolerance: Small,
) {
  var scores = List<List<Int>>()
  for (a, b) in rows { scores.push([a, b]) }
  best = search.search(scores, 2, cost, tolerance).best
  found = divide(scores, best, tolerance)
  for at in 1..found.size {
    (former, current) = (found[at - 1], found[at])
    totals = List.filled_by(current.end, change => {
      var sum = 0
      for position in former.start..current.end {
        sum += scores[position][best[if position < change { former.start } else { current.start }]]
      }

      sum
    })

    var close = List<Int>()
    for change in former.start + 1..current.end {
      if totals[change] >= totals[current.start] - tolerance { close.push(change) }
    }

    expect close.first() == current.earliest_start and close.last() == current.latest_start
  }
}

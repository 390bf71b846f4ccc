// Small scores and costs make ties common.
type Small = Int where 0 <= it <= 6
type Rows = List<(Small, Small, Small)> where it.size <= 6

fn every_assignment(size: Int) -> List<List<Int>> {
  List.filled_by(3.pow(size), number => List.filled_by(size, at => number / 3.pow(at) % 3))
}

fn plain_total(scores: [List<Int>], change_cost: Int, assignment: [Int]) -> Int {
  var sum = 0
  for at, history in assignment {
    sum += scores[at][history]
    if at > 0 and history != assignment[at - 1] { sum -= change_cost }
  }

  sum
}

test "the search agrees with trying every assignment" (rows: Rows, cost: Small, tolerance: Small) {
  var scores = List<List<Int>>()
  for (a, b, c) in rows { scores.push([a, b, c]) }
  assignments = every_assignment(scores.size)
  top = assignments.map(each => plain_total(scores, cost, each)).max() else panic("there's one")
  close = assignments.filter(each => plain_total(scores, cost, each) >= top - tolerance)

  found = search(scores, 3, cost, tolerance)
  expect found.best.size == scores.size and plain_total(scores, cost, found.best) == top
  for at in 0..scores.size {
    expect found.plausible[at]
      == [0, 1, 2].filter(history => close.any(each => each[at] == history))
  }
}

test "where a change could be in several places, both histories are plausible there" {
  scores: List<List<Int>> = [[9, 0], [1, 1], [1, 1], [0, 9]]
  expect search(scores, 2, 5, 0)
    == Search { best: [0, 0, 0, 1], plausible: [[0], [0, 1], [0, 1], [1]] }
}

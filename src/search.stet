// Finds the best way to give each value of a series a history, and every way that comes close.
//
// `scores[at][history]` is how well a history explains the value at a position. An assignment
// names a history for each position. Its total is the sum of those scores, less `change_cost` for
// each place where the history changes. It comes close if it's within `tolerance` of the best,
// which is the score of the close odds. This is the Viterbi algorithm, run from both ends.

part proofs/search

pub data Search {
  best: List<Int>,             // an assignment with the highest total
  plausible: List<List<Int>>,  // at each position, the histories of all assignments that come close
}

pub spec fn is_assignment(choices: [Int], size: Int, count: Int) -> Bool {
  choices.size == size and every history in choices { 0 <= history < count }
}

// The total of an assignment, or of the start of one.
pub spec fn total(scores: [List<Int>], change_cost: Int, choices: [Int]) -> Int {
  history = choices.last() else return 0
  at = choices.size - 1
  score = if at < scores.size and 0 <= history < scores[at].size { scores[at][history] } else { 0 }
  cost = if at > 0 and choices[at - 1] != history { change_cost } else { 0 }
  total(scores, change_cost, choices[..at]) + score - cost
}

// It's an assignment, and no other beats it by more than the tolerance.
pub spec fn comes_close(
  scores: [List<Int>],
  count: Int,
  change_cost: Int,
  tolerance: Int,
  choices: [Int],
) -> Bool {
  is_assignment(choices, scores.size, count) and every rival: List<Int> {
    if is_assignment(rival, scores.size, count) {
      total(scores, change_cost, rival) - total(scores, change_cost, choices) <= tolerance
    }
  }
}

// Some assignment that comes close has this history at this position.
pub spec fn is_plausible(
  scores: [List<Int>],
  count: Int,
  change_cost: Int,
  tolerance: Int,
  at: Int,
  history: Int,
) -> Bool {
  any choices: List<Int> {
    comes_close(scores, count, change_cost, tolerance, choices) and choices.get(at) == history
  }
}

// The list has every history that's plausible at this position, and nothing else.
pub spec fn lists_plausible(
  scores: [List<Int>],
  count: Int,
  change_cost: Int,
  tolerance: Int,
  at: Int,
  listed: [Int],
) -> Bool {
  every history in listed { 0 <= history < count } and every history in 0..count {
    listed.has(history) == is_plausible(scores, count, change_cost, tolerance, at, history)
  }
}

fn highest(totals: [Int]) -> Int { totals[leader(totals)] }

fn leader(totals: [Int]) -> Int {
  claim 0 <= result < totals.size and totals[result] == top(totals)

  totals.find_max_by(each => each) else panic("there's at least one history")
}

// Takes the best total for each history at one position, and gives the same for the next.
fn advance(totals: [Int], row: [Int], change_cost: Int) -> List<Int> {
  claim is_advanced(totals, row, change_cost, result)

  after_change = highest(totals) - change_cost
  List.filled_by(row.size, history => row[history] + max(totals[history], after_change))
}

// `result[at][history]` is the best total for the values from `at` on, if the first of them has
// this history.
fn totals_to_end(scores: [List<Int>], count: Int, change_cost: Int) -> List<List<Int>> {
  require is_problem(scores, count, change_cost)
  claim is_ahead(scores, count, change_cost, result)

  var ahead = List.filled(scores.size + 1, List.filled(count, 0))
  for at, row in reverse scores { ahead[at] = advance(ahead[at + 1], row, change_cost) }

  ahead
}

// `result[at][history]` is the best total for the values before `at`, if the last of them has this
// history.
fn totals_from_start(scores: [List<Int>], count: Int, change_cost: Int) -> List<List<Int>> {
  require is_problem(scores, count, change_cost)
  claim is_behind(scores, count, change_cost, result)

  var behind: List<List<Int>> = [List.filled(count, 0)]
  for at, row in scores { behind.push(advance(behind[at], row, change_cost)) }

  behind
}

// Keeps to one history for as long as that loses nothing.
fn best_assignment(
  scores: [List<Int>],
  count: Int,
  change_cost: Int,
  ahead: [List<Int>],
) -> List<Int> {
  proved require is_problem(scores, count, change_cost)
    and is_ahead(scores, count, change_cost, ahead)
  claim is_assignment(result, scores.size, count)
  claim total(scores, change_cost, result) == top(ahead[0])

  var best = List<Int>(), history = leader(ahead[0])
  for at in 0..scores.size {
    invariant if at > 0 { best[at - 1] == history } else { ahead[0][history] == top(ahead[0]) }
    invariant total(scores, change_cost, best)
        + max(ahead[at][history], top(ahead[at]) - change_cost)
      == top(ahead[0])

    if ahead[at][history] < highest(ahead[at]) - change_cost { history = leader(ahead[at]) }
    best.push(history)
  }

  best
}

// The histories through which some assignment totals at least `needed`, at one position.
fn histories_reaching(needed: Int, behind: [Int], row: [Int], ahead: [Int]) -> List<Int> {
  claim every history in result { 0 <= history < row.size }
  claim every history in 0..row.size {
    result.has(history) == (behind[history] + ahead[history] - row[history] >= needed)
  }

  var reaching = List<Int>()
  for history, score in row {
    // Both totals count this position's score.
    if behind[history] + ahead[history] - score >= needed { reaching.push(history) }
  }

  reaching
}

pub fn is_problem(scores: [List<Int>], count: Int, change_cost: Int) -> Bool {
  count > 0 and change_cost >= 0 and scores.all(row => row.size == count)
}

// `count` is the number of histories.
pub fn search(scores: [List<Int>], count: Int, change_cost: Int, tolerance: Int) -> Search {
  require is_problem(scores, count, change_cost)
  claim is_assignment(result.best, scores.size, count) and result.plausible.size == scores.size

  // Nothing beats the best.
  claim every other: List<Int> {
    if is_assignment(other, scores.size, count) {
      total(scores, change_cost, other) <= total(scores, change_cost, result.best)
    }
  }

  // Whatever ties with it or comes close has its history among the plausible, at every position.
  claim every other: List<Int> {
    if is_assignment(other, scores.size, count)
        and total(scores, change_cost, other)
          >= total(scores, change_cost, result.best) - tolerance {
      every at in 0..scores.size { result.plausible[at].has(other[at]) }
    }
  }

  // And nothing else is plausible.
  claim every at in 0..scores.size {
    every history in result.plausible[at] {
      0 <= history < count and is_plausible(scores, count, change_cost, tolerance, at, history)
    }
  }

  ahead = totals_to_end(scores, count, change_cost)
  behind = totals_from_start(scores, count, change_cost)
  best = best_assignment(scores, count, change_cost, ahead)
  needed = highest(ahead[0]) - tolerance
  var plausible = List<List<Int>>()
  for at, row in scores {
    plausible.push(histories_reaching(needed, behind[at + 1], row, ahead[at]))
  }

  prove every other: List<Int> {
    if is_assignment(other, scores.size, count) {
      total(scores, change_cost, other) <= top(ahead[0]) and every at in 0..scores.size {
        total(scores, change_cost, other) <= through(scores, behind, ahead, at, other[at])
      }
    }
  } by {
    tables_bound_every_total(scores, count, change_cost, behind, ahead, other)
  }

  prove every at in 0..scores.size {
    every history in plausible[at] {
      is_plausible(scores, count, change_cost, tolerance, at, history)
    }
  } by {
    bound_is_reached(scores, count, change_cost, tolerance, behind, ahead, at, history)
  }

  Search { best, plausible }
}

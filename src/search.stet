// Finds the best way to give each value of a series a history, and every way that comes close.
//
// `scores[at][history]` is how well a history explains the value at a position. An assignment
// names a history for each position. Its total is the sum of those scores, less `change_cost` for
// each place where the history changes. This is the Viterbi algorithm, run from both ends.

pub data Search {
  best: List<Int>,             // an assignment with the highest total
  plausible: List<List<Int>>,  // at each position, the histories of all assignments that come close
}

fn highest(totals: [Int]) -> Int { totals[leader(totals)] }

fn leader(totals: [Int]) -> Int {
  totals.find_max_by(total => total) else panic("there's at least one history")
}

// Takes the best total for each history at one position, and gives the same for the next.
fn advance(totals: [Int], row: [Int], change_cost: Int) -> List<Int> {
  after_change = highest(totals) - change_cost
  List.filled_by(row.size, history => row[history] + max(totals[history], after_change))
}

// `result[at][history]` is the best total for the values from `at` on, if that one has this
// history.
fn totals_to_end(scores: [List<Int>], count: Int, change_cost: Int) -> List<List<Int>> {
  var ahead = List.filled(scores.size + 1, List.filled(count, 0))
  for at, row in reverse scores { ahead[at] = advance(ahead[at + 1], row, change_cost) }
  ahead
}

// Keeps to one history for as long as that loses nothing.
fn best_assignment(ahead: [List<Int>], change_cost: Int) -> List<Int> {
  var best = List<Int>(), history = leader(ahead[0])
  for at in 0..ahead.size - 1 {
    if ahead[at][history] < highest(ahead[at]) - change_cost { history = leader(ahead[at]) }
    best.push(history)
  }

  best
}

// At each position, the histories through which some assignment totals at least `needed`.
fn histories_reaching(
  scores: [List<Int>],
  ahead: [List<Int>],
  change_cost: Int,
  needed: Int,
) -> List<List<Int>> {
  var plausible = List<List<Int>>(), behind = List.filled(ahead[0].size, 0)
  for at, row in scores {
    behind = advance(behind, row, change_cost)
    var reaching = List<Int>()
    for history, score in row {
      // Both totals count this position's score.
      if behind[history] + ahead[at][history] - score >= needed { reaching.push(history) }
    }

    plausible.push(reaching)
  }

  plausible
}

// `count` is the number of histories. An assignment comes close if it's within `margin` of the
// best.
pub fn search(scores: [List<Int>], count: Int, change_cost: Int, margin: Int) -> Search {
  require count > 0 and change_cost >= 0 and margin >= 0
  require every row in scores { row.size == count }

  ahead = totals_to_end(scores, count, change_cost)
  Search {
    best: best_assignment(ahead, change_cost),
    plausible: histories_reaching(scores, ahead, change_cost, highest(ahead[0]) - margin),
  }
}

part of search

spec fn top(totals: [Int]) -> Int {
  claim every each in totals { each <= result }
  claim totals.size == 0 or any each in totals { each == result }

  last = totals.last() else return 0
  if totals.size == 1 { last } else { max(top(totals[..totals.size - 1]), last) }
}

spec fn is_zeros(totals: [Int], count: Int) -> Bool {
  totals.size == count and every each in totals { each == 0 }
}

spec fn is_advanced(totals: [Int], row: [Int], change_cost: Int, next: [Int]) -> Bool {
  next.size == row.size and totals.size >= row.size and every history in 0..row.size {
    next[history] == row[history] + max(totals[history], top(totals) - change_cost)
  }
}

spec fn is_ahead(scores: [List<Int>], count: Int, change_cost: Int, ahead: [List<Int>]) -> Bool {
  ahead.size == scores.size + 1
    and is_zeros(ahead[scores.size], count)
    and every at in 0..scores.size {
      is_advanced(ahead[at + 1], scores[at], change_cost, ahead[at])
    }
}

spec fn is_behind(scores: [List<Int>], count: Int, change_cost: Int, behind: [List<Int>]) -> Bool {
  behind.size == scores.size + 1 and is_zeros(behind[0], count) and every at in 0..scores.size {
    is_advanced(behind[at], scores[at], change_cost, behind[at + 1])
  }
}

spec fn cell(rows: [List<Int>], at: Int, history: Int) -> Int {
  if 0 <= at < rows.size and 0 <= history < rows[at].size { rows[at][history] } else { 0 }
}

// The most that an assignment can total if it has this history at this position.
spec fn through(
  scores: [List<Int>],
  behind: [List<Int>],
  ahead: [List<Int>],
  at: Int,
  history: Int,
) -> Int {
  cell(behind, at + 1, history) + cell(ahead, at, history) - cell(scores, at, history)
}

proof fn behind_bounds_the_start(
  scores: [List<Int>],
  count: Int,
  change_cost: Int,
  behind: [List<Int>],
  choices: [Int],
  at: Int,
) {
  require is_problem(scores, count, change_cost), is_behind(scores, count, change_cost, behind)
  require is_assignment(choices, scores.size, count), 0 <= at < scores.size
  claim total(scores, change_cost, choices[..at + 1]) <= cell(behind, at + 1, choices[at])

  if at > 0 {
    behind_bounds_the_start(scores, count, change_cost, behind, choices, at - 1)
  }
}

proof fn ahead_bounds_the_rest(
  scores: [List<Int>],
  count: Int,
  change_cost: Int,
  ahead: [List<Int>],
  choices: [Int],
  at: Int,
) {
  require is_problem(scores, count, change_cost), is_ahead(scores, count, change_cost, ahead)
  require is_assignment(choices, scores.size, count), 0 <= at < scores.size
  claim total(scores, change_cost, choices) - total(scores, change_cost, choices[..at + 1])
    <= cell(ahead, at, choices[at]) - cell(scores, at, choices[at])
  decreases scores.size - at

  if at + 1 < scores.size {
    ahead_bounds_the_rest(scores, count, change_cost, ahead, choices, at + 1)
  }
}

proof fn tables_bound_every_total(
  scores: [List<Int>],
  count: Int,
  change_cost: Int,
  behind: [List<Int>],
  ahead: [List<Int>],
  choices: [Int],
) {
  require is_problem(scores, count, change_cost), is_assignment(choices, scores.size, count)
  require is_behind(scores, count, change_cost, behind), is_ahead(scores, count, change_cost, ahead)
  claim total(scores, change_cost, choices) <= top(ahead[0])
  claim every at in 0..scores.size {
    total(scores, change_cost, choices) <= through(scores, behind, ahead, at, choices[at])
  } by {
    behind_bounds_the_start(scores, count, change_cost, behind, choices, at)
    ahead_bounds_the_rest(scores, count, change_cost, ahead, choices, at)
  }

  if scores.size > 0 {
    ahead_bounds_the_rest(scores, count, change_cost, ahead, choices, 0)
  }
}

pub proof fn close_choices_are_plausible(
  scores: [List<Int>],
  count: Int,
  change_cost: Int,
  tolerance: Int,
  choices: [Int],
  at: Int,
) {
  require is_problem(scores, count, change_cost), 0 <= at < scores.size
  require comes_close(scores, count, change_cost, tolerance, choices)
  claim is_plausible(scores, count, change_cost, tolerance, at, choices[at])
}

// The history that's best next to this one, given the totals on that side.
spec fn best_neighbor(totals: [Int], change_cost: Int, history: Int) -> Int {
  claim if 0 <= history < totals.size { 0 <= result < totals.size }

  if 0 <= history < totals.size and totals[history] >= top(totals) - change_cost { return history }

  totals.find_where(each => each == top(totals)) else history
}

// The best start of an assignment that ends with this history at this position.
spec fn best_start(behind: [List<Int>], change_cost: Int, at: Int, history: Int) -> [Int] {
  decreases at

  if not (0 < at < behind.size) { return [history] }

  best_start(behind, change_cost, at - 1, best_neighbor(behind[at], change_cost, history))
    + [history]
}

// The best assignment that begins with these choices.
spec fn completed(ahead: [List<Int>], change_cost: Int, choices: [Int]) -> [Int] {
  decreases ahead.size - choices.size

  if not (0 < choices.size < ahead.size - 1) { return choices }

  next = best_neighbor(ahead[choices.size], change_cost, choices[choices.size - 1])
  completed(ahead, change_cost, choices + [next])
}

proof fn best_start_reaches_behind(
  scores: [List<Int>],
  count: Int,
  change_cost: Int,
  behind: [List<Int>],
  at: Int,
  history: Int,
) {
  require is_problem(scores, count, change_cost), is_behind(scores, count, change_cost, behind)
  require 0 <= at < scores.size, 0 <= history < count

  spec start = best_start(behind, change_cost, at, history)
  claim is_assignment(start, at + 1, count) and start[at] == history
  claim total(scores, change_cost, start) == cell(behind, at + 1, history)

  decreases at

  if at > 0 {
    previous = best_neighbor(behind[at], change_cost, history)
    best_start_reaches_behind(scores, count, change_cost, behind, at - 1, previous)
  }
}

proof fn completed_reaches_ahead(
  scores: [List<Int>],
  count: Int,
  change_cost: Int,
  ahead: [List<Int>],
  start: [Int],
) {
  require is_problem(scores, count, change_cost), is_ahead(scores, count, change_cost, ahead)
  require 0 < start.size <= scores.size, is_assignment(start, start.size, count)

  spec whole = completed(ahead, change_cost, start)
  spec at = start.size - 1
  claim is_assignment(whole, scores.size, count)
    and every before in 0..start.size { whole[before] == start[before] }
  claim total(scores, change_cost, whole) - total(scores, change_cost, start)
    == cell(ahead, at, start[at]) - cell(scores, at, start[at])

  decreases scores.size - start.size

  if start.size < scores.size {
    next = best_neighbor(ahead[start.size], change_cost, start[at])
    completed_reaches_ahead(scores, count, change_cost, ahead, start + [next])
  }
}

// Some assignment totals as much as `through` allows.
proof fn bound_is_reached(
  scores: [List<Int>],
  count: Int,
  change_cost: Int,
  tolerance: Int,
  behind: [List<Int>],
  ahead: [List<Int>],
  at: Int,
  history: Int,
) {
  require is_problem(scores, count, change_cost), 0 <= at < scores.size, 0 <= history < count
  require is_behind(scores, count, change_cost, behind), is_ahead(scores, count, change_cost, ahead)
  require through(scores, behind, ahead, at, history) >= top(ahead[0]) - tolerance
  claim is_plausible(scores, count, change_cost, tolerance, at, history)

  start = best_start(behind, change_cost, at, history)
  best_start_reaches_behind(scores, count, change_cost, behind, at, history)
  completed_reaches_ahead(scores, count, change_cost, ahead, start)
  prove every rival: List<Int> {
    if is_assignment(rival, scores.size, count) {
      total(scores, change_cost, rival) <= top(ahead[0])
    }
  } by {
    tables_bound_every_total(scores, count, change_cost, behind, ahead, rival)
  }

  // The assignment that does it is the best start, completed in the best way.
  whole = completed(ahead, change_cost, start)
  close_choices_are_plausible(scores, count, change_cost, tolerance, whole, at)
}

pub spec fn score_alike(scores: [List<Int>], one: Int, other: Int) -> Bool {
  every row in scores { row.get(one) == row.get(other) }
}

spec fn replaced(choices: [Int], one: Int, other: Int) -> [Int] {
  claim result.size == choices.size and every at, history in choices {
    result[at] == if history == one { other } else { history }
  }

  choices.map(history => if history == one { other } else { history })
}

// Putting one history in place of its equal changes no score, and adds no change. This is about the
// first `size` positions.
proof fn replacing_loses_nothing(
  scores: [List<Int>],
  change_cost: Int,
  choices: [Int],
  one: Int,
  other: Int,
  size: Int,
) {
  require change_cost >= 0, score_alike(scores, one, other), 0 <= size <= choices.size
  claim total(scores, change_cost, replaced(choices, one, other)[..size])
    >= total(scores, change_cost, choices[..size])
  decreases size

  if size > 0 {
    replacing_loses_nothing(scores, change_cost, choices, one, other, size - 1)
  }
}

pub proof fn equal_scores_are_equally_plausible(
  scores: [List<Int>],
  count: Int,
  change_cost: Int,
  tolerance: Int,
  at: Int,
  one: Int,
  other: Int,
) {
  require is_problem(scores, count, change_cost), score_alike(scores, one, other)
  require 0 <= at < scores.size, 0 <= other < count
  claim if is_plausible(scores, count, change_cost, tolerance, at, one) {
    is_plausible(scores, count, change_cost, tolerance, at, other)
  }

  prove every choices: List<Int> {
    if comes_close(scores, count, change_cost, tolerance, choices) and choices.get(at) == one {
      is_plausible(scores, count, change_cost, tolerance, at, other)
    }
  } by {
    replacing_loses_nothing(scores, change_cost, choices, one, other, choices.size)
    close_choices_are_plausible(
      scores,
      count,
      change_cost,
      tolerance,
      replaced(choices, one, other),
      at,
    )
  }
}

// Divides a series into periods. Positions and scores are as in search.stet.

part proofs/periods

import ./search {
  Search, comes_close, is_assignment, is_plausible, is_problem, lists_plausible, score_alike,
}

pub data Period {
  start: Int,
  end: Int,             // just past its last value
  earliest_start: Int,  // how far the change could be moved, and still come close
  latest_start: Int,
  fits: List<Fit>,  // the histories that fit the whole period best or nearly so, best first
}

pub data Fit {
  history: Int,
  shortfall: Int,  // how far its score is below the best, so 0 for each one in a tie
}

pub data Division {
  periods: List<Period>,
  plausible: List<List<Int>>,  // at each position, the histories of all divisions that come close
}

// The periods follow one another from the first position to the last, and none is empty.
pub spec fn is_division(periods: [Period], size: Int) -> Bool {
  if periods.size == 0 { return size == 0 }

  periods[0].start == 0
    and periods[periods.size - 1].end == size
    and every period in periods { 0 <= period.start < period.end <= size }
    and every at in 1..periods.size { periods[at - 1].end == periods[at].start }
}

// From `start` to just before `end` there's one history, which isn't on either side.
spec fn is_run(best: [Int], start: Int, end: Int) -> Bool {
  0 <= start < end <= best.size
    and every at in start..end { best[at] == best[start] }
    and (start == 0 or best[start - 1] != best[start])
    and (end == best.size or best[end] != best[start])
}

// How well one history explains the values from `start` to just before `end`.
spec fn stretch_total(scores: [List<Int>], start: Int, end: Int, history: Int) -> Int {
  if not (0 <= start <= end <= scores.size) { return 0 }

  scores[start..end].sum(row => row.get(history) else 0)
}

// No history explains the period better than its first fit. Its fits are the histories that are
// within the tolerance of that one, each with its true shortfall.
pub spec fn has_right_fits(
  period: Period,
  scores: [List<Int>],
  count: Int,
  tolerance: Int,
) -> Bool {
  first = period.fits.first() else return false
  highest = stretch_total(scores, period.start, period.end, first.history)
  every fit in period.fits {
    0 <= fit.history < count
      and fit.shortfall == highest - stretch_total(scores, period.start, period.end, fit.history)
      and fit.shortfall <= tolerance
  }
    and every history in 0..count {
      shortfall = highest - stretch_total(scores, period.start, period.end, history)
      shortfall >= 0
        and if shortfall <= tolerance { period.fits.any(fit => fit.history == history) }
    }
}

// If the period lists either history, it lists both, and with the same shortfall.
pub spec fn are_tied(period: Period, one: Int, other: Int) -> Bool {
  every shortfall: Int {
    period.fits.has(Fit { history: one, shortfall })
      == period.fits.has(Fit { history: other, shortfall })
  }
}

// How well the periods explain the series, each by its first fit, less the cost of each change.
spec fn division_total(periods: [Period], scores: [List<Int>], change_cost: Int) -> Int {
  last = periods.last() else return 0
  history = last.fits.first()?.history else 0
  cost = if periods.size > 1 { change_cost } else { 0 }
  division_total(periods[..periods.size - 1], scores, change_cost)
    + stretch_total(scores, last.start, last.end, history)
    - cost
}

// No other division explains the series better, whatever histories it gives its periods.
pub spec fn is_unbeaten(
  periods: [Period],
  scores: [List<Int>],
  count: Int,
  change_cost: Int,
) -> Bool {
  every rival: List<Int> {
    if is_assignment(rival, scores.size, count) {
      search.total(scores, change_cost, rival) <= division_total(periods, scores, change_cost)
    }
  }
}

// Takes each history's total over a period.
fn close_fits(totals: [Int], tolerance: Int) -> List<Fit> {
  // A history is reported exactly when no other beats it by more than the tolerance.
  claim every history, total in totals {
    result.any(fit => fit.history == history) == totals.all(other => other - total <= tolerance)
  }

  // The best comes first, and each shortfall is measured from it.
  claim if totals.size > 0 and tolerance >= 0 { result.size > 0 and result[0].shortfall == 0 }
  claim every fit in result {
    0 <= fit.history < totals.size
      and 0 <= fit.shortfall <= tolerance
      and every total in totals { total <= totals[fit.history] + fit.shortfall }
      and any total in totals { total == totals[fit.history] + fit.shortfall }
  }

  best = totals.max() else return []
  var fits = List<Fit>()
  for history, total in totals {
    if best - total <= tolerance { fits.push(Fit { history, shortfall: best - total }) }
  }

  // Saying this before the sort saves the prover a long search.
  prove every fit in fits {
    0 <= fit.history < totals.size
      and fit.shortfall == best - totals[fit.history]
      and fit.shortfall <= tolerance
  }
    and every history, total in totals {
      if best - total <= tolerance { fits.has(Fit { history, shortfall: best - total }) }
    }

  fits.sorted_by(fit => fit.shortfall)
}

fn totals_of(scores: [List<Int>]) -> List<Int> {
  claim result.size == scores[0].size
    and every history, total in result { total == scores.sum(row => row.get(history) else 0) }

  List.filled_by(scores[0].size, history => scores.sum(row => row[history]))
}

// Takes what's lost on each value that a change is moved past, nearest first, and returns how many
// it can be moved past while the whole loss is within the tolerance.
fn slack(losses: [Int], tolerance: Int) -> Int {
  var lost = 0, farthest = 0
  for at, loss in losses {
    lost += loss
    if lost <= tolerance { farthest = at + 1 }
  }

  farthest
}

// The start and end of each run of one history.
fn runs(best: [Int]) -> List<(Int, Int)> {
  claim every (start, end) in result { is_run(best, start, end) }
  claim every at, (start, _) in result {
    start == if at == 0 { 0 } else { result[at - 1].1 }
  }

  claim best.size == if result.last() is some((_, end)) { end } else { 0 }

  var found = List<(Int, Int)>(), start = 0
  for at, history in best {
    invariant start == if found.last() is some((_, end)) { end } else { 0 }
    invariant 0 <= start <= at and (at < best.size or start == at)
    invariant start == best.size or every each in start..=at { best[each] == best[start] }
    invariant start == 0 or start == best.size or best[start - 1] != best[start]

    if at + 1 == best.size or best[at + 1] != history {
      found.push((start, at + 1))
      start = at + 1
    }
  }

  found
}

// Turns the best assignment into periods.
fn divide(scores: [List<Int>], best: [Int], tolerance: Int) -> List<Period> {
  require tolerance >= 0, scores.size == best.size, scores.all(row => row.size > 0)
  claim is_division(result, best.size)
  claim every period in result {
    is_run(best, period.start, period.end)
      and has_right_fits(period, scores, scores[period.start].size, tolerance)
  }

  var periods = List<Period>()
  stretches = runs(best)
  for at, (start, end) in stretches {
    // Stating this saves the prover a long search.
    invariant periods.size == at and every done, period in periods {
      period.start == stretches[done].0 and period.end == stretches[done].1
    }

    var earliest_start = start, latest_start = start
    if periods.last() is some(previous) {
      (former, current) = (best[start - 1], best[start])

      // Each of the two periods keeps at least one value.
      before = scores[previous.start + 1..start].map(row => row[former] - row[current])
      after = scores[start..end - 1].map(row => row[current] - row[former])
      earliest_start -= slack(before.reversed(), tolerance)
      latest_start += slack(after, tolerance)
    }

    fits = close_fits(totals_of(scores[start..end]), tolerance)
    periods.push(Period { start, end, earliest_start, latest_start, fits })
  }

  periods
}

pub fn best_division(
  scores: [List<Int>],
  count: Int,
  change_cost: Int,
  tolerance: Int,
) -> Division {
  claim is_problem(scores, count, change_cost)
  claim is_division(result.periods, scores.size)
  claim is_unbeaten(result.periods, scores, count, change_cost)
  claim every period in result.periods { has_right_fits(period, scores, count, tolerance) }
  claim result.plausible.size == scores.size and every at, listed in result.plausible {
    lists_plausible(scores, count, change_cost, tolerance, at, listed)
  }

  // A history that fits a period is plausible for each of its values.
  claim every period in result.periods {
    every at in period.start..period.end {
      every fit in period.fits {
        is_plausible(scores, count, change_cost, tolerance, at, fit.history)
      }
    }
  }

  Search { best, plausible } = search.search(scores, count, change_cost, tolerance)
  periods = divide(scores, best, tolerance)
  proof division_is_unbeaten(periods, scores, count, change_cost, tolerance, best)
  prove every period in periods {
    every at in period.start..period.end {
      every fit in period.fits {
        is_plausible(scores, count, change_cost, tolerance, at, fit.history)
      }
    }
  } by {
    fit_is_plausible(period, scores, count, change_cost, tolerance, best, fit, at)
  }

  Division { periods, plausible }
}

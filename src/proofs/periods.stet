part of periods

pub proof fn periods_are_apart(periods: [Period], size: Int) {
  require is_division(periods, size)
  claim every later in 0..periods.size {
    every earlier in 0..later { periods[earlier].end <= periods[later].start }
  }
}

proof fn total_of_run(scores: [List<Int>], change_cost: Int, choices: [Int], start: Int, end: Int) {
  require 0 <= start < end <= choices.size, choices.size == scores.size
  require every at in start..end { choices[at] == choices[start] }

  spec cost = if start > 0 and choices[start - 1] != choices[start] { change_cost } else { 0 }
  claim search.total(scores, change_cost, choices[..end])
    == search.total(scores, change_cost, choices[..start])
      + stretch_total(scores, start, end, choices[start])
      - cost

  decreases end - start

  if end > start + 1 { total_of_run(scores, change_cost, choices, start, end - 1) }
}

// What `search` and `divide` claim, taken together.
spec fn is_divided(
  periods: [Period],
  scores: [List<Int>],
  count: Int,
  change_cost: Int,
  tolerance: Int,
  best: [Int],
) -> Bool {
  change_cost >= 0
    and comes_close(scores, count, change_cost, 0, best)
    and is_division(periods, scores.size)
    and every period in periods {
      is_run(best, period.start, period.end) and has_right_fits(period, scores, count, tolerance)
    }
}

proof fn first_periods_lose_nothing(
  periods: [Period],
  scores: [List<Int>],
  count: Int,
  change_cost: Int,
  tolerance: Int,
  best: [Int],
  at: Int,
) {
  require is_divided(periods, scores, count, change_cost, tolerance, best), 0 <= at < periods.size
  claim search.total(scores, change_cost, best[..periods[at].end])
    <= division_total(periods[..at + 1], scores, change_cost)
  decreases at

  total_of_run(scores, change_cost, best, periods[at].start, periods[at].end)
  if at > 0 {
    first_periods_lose_nothing(periods, scores, count, change_cost, tolerance, best, at - 1)
  }
}

proof fn division_is_unbeaten(
  periods: [Period],
  scores: [List<Int>],
  count: Int,
  change_cost: Int,
  tolerance: Int,
  best: [Int],
) {
  require is_divided(periods, scores, count, change_cost, tolerance, best)
  claim is_unbeaten(periods, scores, count, change_cost)

  if periods.size > 0 {
    first_periods_lose_nothing(
      periods,
      scores,
      count,
      change_cost,
      tolerance,
      best,
      periods.size - 1,
    )
  }
}

spec fn with_history(best: [Int], start: Int, end: Int, history: Int) -> [Int] {
  claim result.size == best.size and every at in 0..best.size {
    result[at] == if start <= at < end { history } else { best[at] }
  }

  range_list(0, best.size).map(at => if start <= at < end { history } else { best[at] })
}

// A run has a change at each end already, so giving it another history adds none. This is about the
// first `size` positions.
proof fn swap_adds_no_change(
  scores: [List<Int>],
  change_cost: Int,
  best: [Int],
  start: Int,
  end: Int,
  history: Int,
  size: Int,
) {
  require change_cost >= 0,
    best.size == scores.size,
    is_run(best, start, end),
    end <= size <= best.size

  spec other = with_history(best, start, end, history)
  claim search.total(scores, change_cost, other[..size])
      - search.total(scores, change_cost, best[..size])
    >= stretch_total(scores, start, end, history) - stretch_total(scores, start, end, best[start])

  decreases size

  if size > end {
    swap_adds_no_change(scores, change_cost, best, start, end, history, size - 1)
  } else {
    total_of_run(scores, change_cost, best, start, end)
    total_of_run(scores, change_cost, other, start, end)
  }
}

// A history that fits a period is plausible for each of its values.
proof fn fit_is_plausible(
  period: Period,
  scores: [List<Int>],
  count: Int,
  change_cost: Int,
  tolerance: Int,
  best: [Int],
  fit: Fit,
  at: Int,
) {
  require is_problem(scores, count, change_cost), comes_close(scores, count, change_cost, 0, best)
  require is_run(best, period.start, period.end), has_right_fits(period, scores, count, tolerance)
  require period.fits.has(fit), period.start <= at < period.end
  claim is_plausible(scores, count, change_cost, tolerance, at, fit.history)

  swap_adds_no_change(scores, change_cost, best, period.start, period.end, fit.history, best.size)

  // The best assignment still comes close when this period is given the fit's history.
  other = with_history(best, period.start, period.end, fit.history)
  search.close_choices_are_plausible(scores, count, change_cost, tolerance, other, at)
}

pub proof fn equal_scores_tie(
  period: Period,
  scores: [List<Int>],
  count: Int,
  tolerance: Int,
  one: Int,
  other: Int,
) {
  require has_right_fits(period, scores, count, tolerance), score_alike(scores, one, other)
  require 0 <= one < count, 0 <= other < count
  claim are_tied(period, one, other)
}

// Turns the best assignment into periods. Positions and scores are as in search.stet.

pub data Period {
  start: Int,
  end: Int,             // just past its last value
  earliest_start: Int,  // how far the change could be moved, and still come close
  latest_start: Int,
  fits: List<Fit>,  // the histories that fit the whole period best or nearly so, best first
}

pub data Fit {
  history: Int,
  shortfall: Int,  // how far its score is below the best, so 0 for each one in a tie
}

// Takes each history's total over a period.
fn close_fits(totals: [Int], margin: Int) -> List<Fit> {
  // A history is reported exactly when no other beats it by more than the margin.
  claim every history, total in totals {
    result.any(fit => fit.history == history) == totals.all(other => other - total <= margin)
  }

  best = totals.max() else return []
  var fits = List<Fit>()
  for history, total in totals {
    if best - total <= margin { fits.push(Fit { history, shortfall: best - total }) }
  }

  fits.sorted_by(fit => fit.shortfall)
}

fn totals_of(scores: [List<Int>]) -> List<Int> {
  List.filled_by(scores[0].size, history => scores.sum(row => row[history]))
}

// Takes what's lost on each value that a change is moved past, nearest first, and returns how many
// it can be moved past while the whole loss is within the margin.
fn slack(losses: [Int], margin: Int) -> Int {
  var lost = 0, farthest = 0
  for at, loss in losses {
    lost += loss
    if lost <= margin { farthest = at + 1 }
  }

  farthest
}

// The start and end of each run of one history.
fn runs(best: [Int]) -> List<(Int, Int)> {
  var found = List<(Int, Int)>(), start = 0
  for at, history in best {
    if at + 1 == best.size or best[at + 1] != history {
      found.push((start, at + 1))
      start = at + 1
    }
  }

  found
}

pub fn divide(scores: [List<Int>], best: [Int], margin: Int) -> List<Period> {
  var periods = List<Period>()
  for (start, end) in runs(best) {
    var earliest_start = start, latest_start = start
    if periods.last() is some(previous) {
      (former, current) = (best[start - 1], best[start])

      // Each of the two periods keeps at least one value.
      before = scores[previous.start + 1..start].map(row => row[former] - row[current])
      after = scores[start..end - 1].map(row => row[current] - row[former])
      earliest_start -= slack(before.reversed(), margin)
      latest_start += slack(after, margin)
    }

    fits = close_fits(totals_of(scores[start..end]), margin)
    periods.push(Period { start, end, earliest_start, latest_start, fits })
  }

  periods
}

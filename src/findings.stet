// The whole investigation of one series, from its entries to a verdict on each.

import ./candidates { Candidates }
import ./evidence { Odds, score_of }
import ./periods { Period }
import ./proposals { Offer }
import ./scales { Temperature, absolute_zero }
import ./search
import ./series { Entry, Flaw }

pub data Caution {
  change_odds: Odds,  // against a change of practice at any one value
  stray_odds: Odds,   // against any one value being a stray
  close_odds: Odds,   // how far behind the best an explanation can be, and still be reported
}

// A value that at least one history can produce.
pub data Explained {
  entry: Entry,
  value: Temperature,
  period: Int,
  is_stray: Bool,  // none of its period's histories can produce it
  offer: Offer,
}

pub data Unfit { entry: Entry, flaw: Flaw }

// Each entry is in exactly one of the three lists, and each list is in the file's order.
pub data Findings {
  explained: List<Explained>,
  unfit: List<Unfit>,
  missing: List<Entry>,
  periods: List<Period>,  // whose positions are in `explained`
}

type Scored { entry: Entry, value: Temperature }

pub fn investigate(
  take entries: List<Entry>,
  candidates: Candidates,
  caution: Caution,
) -> Findings {
  var scored = List<Scored>(), scores = List<List<Int>>()
  var unfit = List<Unfit>(), missing = List<Entry>()
  stray_cost = score_of(caution.stray_odds)
  for entry in take entries {
    match entry.content {
      :missing => missing.push(entry)
      :flawed(flaw) => unfit.push(Unfit { entry, flaw })
      :number(value) => {
        ticks = candidates.scale.ticks(value)
        if ticks < absolute_zero {
          unfit.push(Unfit { entry, flaw: :below_absolute_zero })
        } else if evidence.scores(candidates.histories, ticks, stray_cost) is some(row) {
          scored.push(Scored { entry, value })
          scores.push(row)
        } else {
          unfit.push(Unfit { entry, flaw: :unreachable })
        }
      }
    }
  }

  margin = score_of(caution.close_odds)
  found = search.search(scores, candidates.histories.size, score_of(caution.change_odds), margin)
  divided = periods.divide(scores, found.best, margin)

  var explained = List<Explained>(), period = 0
  for at, Scored { entry, value } in take scored {
    if at == divided[period].end { period += 1 }
    offer =
      proposals.offer(candidates.histories, candidates.scale.ticks(value), found.plausible[at])
    is_stray =
      not divided[period].fits.any(fit => offer.proposals.any(each => each.history == fit.history))
    explained.push(Explained { entry, value, period, is_stray, offer })
  }

  Findings { explained, unfit, missing, periods: divided }
}

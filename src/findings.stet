// The whole investigation of one series, from its entries to a verdict on each.

part proofs/findings

import ./candidates { Candidates }
import ./evidence
import ./histories { History, produces }
import ./odds { Odds, score_of }
import ./periods { Division, Period, are_tied, has_right_fits, is_division, is_unbeaten }
import ./proposals { Offer, follows_plausible, is_honest }
import ./scales { Scale, Temperature, absolute_zero, is_beyond_weather }
import ./search { is_plausible, is_problem, lists_plausible }
import ./series { Entry, Flaw }
import ./ties { must_tie }
import ./widths { spread_of }

const coldest_weather = Scale.celsius.ticks(-90)
const hottest_weather = Scale.celsius.ticks(60)

pub data Caution {
  change_odds: Odds,  // against a change of practice at any one value
  stray_odds: Odds,   // against any one value being a stray
  close_odds: Odds,   // how far behind the best an explanation can be, and still be reported
}

// A value that at least one history can produce.
pub data Explained {
  entry: Entry,
  value: Temperature,
  period: Int,
  is_stray: Bool,  // none of its period's histories can produce it
  offer: Offer,
}

pub data Unfit { entry: Entry, flaw: Flaw }

// Each entry is in exactly one of the three lists, and each list is in the file's order.
pub data Findings {
  explained: List<Explained>,
  unfit: List<Unfit>,
  missing: List<Entry>,
  periods: List<Period>,               // whose positions are in `explained`
  scores: ProofOnly<List<List<Int>>>,  // a row for each of `explained`
}

type Fitting { entry: Entry, value: Temperature }

type Sifted { fitting: List<Fitting> = [], unfit: List<Unfit> = [], missing: List<Entry> = [] }

spec fn is_rightly_unfit(unfit: Unfit, candidates: Candidates) -> Bool {
  match unfit.entry.content {
    :missing => false
    :flawed(flaw) => unfit.flaw == flaw
    :number(value) => {
      ticks = candidates.scale.ticks(value)
      if ticks < absolute_zero { return unfit.flaw is :below_absolute_zero }

      unfit.flaw is :unreachable
        and every history in candidates.histories { not produces(history, ticks) }
    }
  }
}

spec fn fits_a_history(entry: Entry, candidates: Candidates) -> Bool {
  :number(value) = entry.content else return false
  ticks = candidates.scale.ticks(value)
  ticks >= absolute_zero and any history in candidates.histories { produces(history, ticks) }
}

spec fn fits_nothing(entry: Entry, candidates: Candidates) -> Bool {
  entry.content is not :missing and not fits_a_history(entry, candidates)
}

fn is_produced(histories: [History], value: Int) -> Bool {
  claim result == any history in histories { produces(history, value) }

  histories.any(history => history.origin_of(value) is not none)
}

// Keeps the values that some history can produce, and sets the other entries aside.
fn sift(entries: [Entry], candidates: Candidates) -> Sifted {
  claim every each in result.fitting { each.entry.content == :number(each.value) }
  claim every each in result.unfit { is_rightly_unfit(each, candidates) }
  claim result.fitting.map(each => each.entry)
    == entries.filter(entry => fits_a_history(entry, candidates))
  claim result.unfit.map(each => each.entry)
    == entries.filter(entry => fits_nothing(entry, candidates))
  claim result.missing == entries.filter(entry => entry.content is :missing)

  var sifted = Sifted {}
  for entry in entries {
    match entry.content {
      :missing => sifted.missing.push(entry)
      :flawed(flaw) => sifted.unfit.push(Unfit { entry, flaw })
      :number(value) => {
        ticks = candidates.scale.ticks(value)
        if ticks < absolute_zero {
          sifted.unfit.push(Unfit { entry, flaw: :below_absolute_zero })
        } else if is_produced(candidates.histories, ticks) {
          sifted.fitting.push(Fitting { entry, value })
        } else {
          sifted.unfit.push(Unfit { entry, flaw: :unreachable })
        }
      }
    }
  }

  sifted
}

fn spread_in_ticks(values: [Temperature], scale: Scale) -> Int {
  spread_of(values.map(value => scale.ticks(value)))
}

// A row of scores for each value.
fn score_each(values: [Temperature], candidates: Candidates, stray_cost: Int) -> List<List<Int>> {
  claim result.size == values.size and every at, value in values {
    evidence.scores(
      candidates.histories,
      candidates.scale.ticks(value),
      stray_cost,
      spread_in_ticks(values, candidates.scale),
    ) == result[at]
  }

  spread = spread_in_ticks(values, candidates.scale)
  values.map(value => {
    row = evidence.scores(candidates.histories, candidates.scale.ticks(value), stray_cost, spread)
    row else panic("unfit values were set aside")
  })
}

spec fn is_rightly_explained(explained: Explained, candidates: Candidates) -> Bool {
  explained.entry.content == :number(explained.value)
    and is_honest(explained.offer, candidates.histories, candidates.scale.ticks(explained.value))
}

// The value at this position is in the period that it names, and in no other.
spec fn is_rightly_placed(findings: Findings, at: Int) -> Bool {
  value = findings.explained.get(at) else return false
  0 <= value.period < findings.periods.size and every number, period in findings.periods {
    (period.start <= at < period.end) == (number == value.period)
  }
}

// A value is offered the histories that close divisions give it. If one of those can't produce it,
// it's offered every candidate that can.
spec fn is_rightly_offered(
  offer: Offer,
  value: Int,
  at: Int,
  histories: [History],
  scores: [List<Int>],
  change_cost: Int,
  tolerance: Int,
) -> Bool {
  may_be_stray = any number, history in histories {
    is_plausible(scores, histories.size, change_cost, tolerance, at, number)
      and not produces(history, value)
  }

  every number, history in histories {
    offer.includes(number)
      == (produces(history, value)
        and (may_be_stray
          or is_plausible(scores, histories.size, change_cost, tolerance, at, number)))
  }
}

// Each of its period's histories that can produce the value is offered for it, and it's a stray
// exactly when there's none.
spec fn agrees_with_period(
  explained: Explained,
  periods: [Period],
  candidates: Candidates,
) -> Bool {
  period = periods.get(explained.period) else return false
  ticks = candidates.scale.ticks(explained.value)
  every fit in period.fits {
    candidates.histories.get(fit.history) is some(history)
      and explained.offer.includes(fit.history) == produces(history, ticks)
  } and explained.is_stray == every fit in period.fits { not explained.offer.includes(fit.history) }
}

// The value at this position has the offer and the period that the division gives it.
spec fn follows_division(
  explained: Explained,
  at: Int,
  division: Division,
  candidates: Candidates,
) -> Bool {
  period = division.periods.get(explained.period) else return false
  plausible = division.plausible.get(at) else return false
  ticks = candidates.scale.ticks(explained.value)
  period.start <= at < period.end
    and is_honest(explained.offer, candidates.histories, ticks)
    and follows_plausible(explained.offer, candidates.histories, ticks, plausible)
    and explained.is_stray == every fit in period.fits { not explained.offer.includes(fit.history) }
}

fn explain_each(fitting: [Fitting], division: Division, candidates: Candidates) -> List<Explained> {
  proved require is_division(division.periods, fitting.size)
  claim result.size == fitting.size and every at, each in result {
    each.entry == fitting[at].entry
      and each.value == fitting[at].value
      and follows_division(each, at, division, candidates)
  }

  var explained = List<Explained>()
  for number, period in division.periods {
    invariant explained.size == if number == 0 { 0 } else { division.periods[number - 1].end }

    for at in period.start..period.end {
      invariant explained.size == at

      Fitting { entry, value } = fitting[at]
      ticks = candidates.scale.ticks(value)
      offer = proposals.offer(candidates.histories, ticks, division.plausible[at])
      is_stray = not period.fits.any(fit => offer.includes(fit.history))
      next = Explained { entry, value, period: number, is_stray, offer }
      prove follows_division(next, at, division, candidates)
      explained.push(next)
    }
  }

  explained
}

pub fn investigate(entries: [Entry], candidates: Candidates, caution: Caution) -> Findings {
  spec count = candidates.histories.size
  spec stray_cost = score_of(caution.stray_odds)
  spec change_cost = score_of(caution.change_odds)
  spec tolerance = score_of(caution.close_odds)
  claim every each in result.explained { is_rightly_explained(each, candidates) }
  claim every each in result.unfit { is_rightly_unfit(each, candidates) }

  // Each list has just the entries that belong in it, in the file's order. Every entry belongs in
  // exactly one, so none is lost, changed or made up.
  claim result.explained.map(each => each.entry)
    == entries.filter(entry => fits_a_history(entry, candidates))
  claim result.unfit.map(each => each.entry)
    == entries.filter(entry => fits_nothing(entry, candidates))
  claim result.missing == entries.filter(entry => entry.content is :missing)

  // Each explained value is in exactly one period.
  claim is_division(result.periods, result.explained.size)
  claim every at in 0..result.explained.size { is_rightly_placed(result, at) }

  // By each value's own scores and the odds that were given, no other division is better, and each
  // period lists the histories that fit it best or nearly so. Only explained values bear on a
  // score.
  claim result.scores.size == result.explained.size and every at, each in result.explained {
    ticks = candidates.scale.ticks(each.value)
    spread = spread_in_ticks(result.explained.map(other => other.value), candidates.scale)
    evidence.scores(candidates.histories, ticks, stray_cost, spread) == result.scores[at]
  }

  claim is_problem(result.scores, count, change_cost)
  claim is_unbeaten(result.periods, result.scores, count, change_cost)
  claim every period in result.periods { has_right_fits(period, result.scores, count, tolerance) }

  // No history that fits equally well is kept from a value, and none is offered without a reason.
  claim every each in result.explained { agrees_with_period(each, result.periods, candidates) }
  claim every at, each in result.explained {
    ticks = candidates.scale.ticks(each.value)
    is_rightly_offered(
      each.offer, ticks, at, candidates.histories, result.scores, change_cost, tolerance,
    )
  }

  Sifted { fitting, unfit, missing } = sift(entries, candidates)
  scores = score_each(fitting.map(each => each.value), candidates, score_of(caution.stray_odds))
  division = periods.best_division(
    scores,
    candidates.histories.size,
    score_of(caution.change_odds),
    score_of(caution.close_odds),
  )
  explained = explain_each(fitting, division, candidates)

  proof periods.periods_are_apart(division.periods, scores.size)
  prove explained.map(each => each.value) == fitting.map(each => each.value)
  prove every at, each in explained {
    ticks = candidates.scale.ticks(each.value)
    is_rightly_offered(each.offer, ticks, at, candidates.histories, scores, change_cost, tolerance)
  } by {
    plausible_offer_is_right(
      each.offer,
      candidates.scale.ticks(each.value),
      at,
      candidates.histories,
      scores,
      change_cost,
      tolerance,
      division.plausible[at],
    )
  }

  Findings { explained, unfit, missing, periods: division.periods, scores: proof_only(scores) }
}

// The explained values that are too cold or too hot for weather, and so may be gap markers.
pub fn Findings.extremes(self, scale: Scale) -> List<Entry> {
  claim result
    == @explained.filter(each => is_beyond_weather(each.value, scale)).map(each => each.entry)

  @explained
    .filter(each => not (coldest_weather <= scale.ticks(each.value) <= hottest_weather))
    .map(each => each.entry)
}

// Whatever the series and the odds, two candidates that must tie do so in every period that lists
// either, and a value that's offered one is offered the other.
pub proof fn ties_are_kept(
  entries: [Entry],
  candidates: Candidates,
  caution: Caution,
  one: Int,
  other: Int,
) {
  spec count = candidates.histories.size

  require 0 <= one < count, 0 <= other < count

  spec found = investigate(entries, candidates, caution)
  spec spread = spread_in_ticks(found.explained.map(each => each.value), candidates.scale)

  require must_tie(candidates.histories[one], candidates.histories[other], spread)

  claim every period in found.periods { are_tied(period, one, other) }
  claim every each in found.explained { each.offer.includes(one) == each.offer.includes(other) }

  spec change_cost = score_of(caution.change_odds)
  spec tolerance = score_of(caution.close_odds)
  prove every at, row in found.scores { row.size == count and row[one] == row[other] } by {
    prove evidence.scores(
      candidates.histories,
      candidates.scale.ticks(found.explained[at].value),
      score_of(caution.stray_odds),
      spread,
    ) == row
  }

  prove every period in found.periods { are_tied(period, one, other) } by {
    periods.equal_scores_tie(period, found.scores, count, tolerance, one, other)
  }

  prove every at, each in found.explained {
    each.offer.includes(one) == each.offer.includes(other)
  } by {
    search.equal_scores_are_equally_plausible(
      found.scores, count, change_cost, tolerance, at, one, other,
    )
    search.equal_scores_are_equally_plausible(
      found.scores, count, change_cost, tolerance, at, other, one,
    )
    ties.tied_histories_give_same_values(
      candidates.histories[one],
      candidates.histories[other],
      candidates.scale.ticks(each.value),
      spread,
    )
  }
}

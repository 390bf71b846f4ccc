// What's offered for one archived value: its possible original readings, and its ranges.
// Temperatures are in ticks, and a history is known by its place in the list of candidates.

import ./histories { History, Origin, Span, holds, is_origin, may_archive, produces }

pub data Proposal { history: Int, origin: Origin }

pub data Offer {
  proposals: List<Proposal>,
  range: Span,        // holds the true temperature if any proposal's history is the true one
  outer_range: Span,  // holds it if any candidate at all is
}

pub fn Offer.includes(self, history: Int) -> Bool {
  @proposals.any(proposal => proposal.history == history)
}

// The span holds every temperature that the history could archive as the value.
pub spec fn covers(span: Span, history: History, value: Int) -> Bool {
  every temperature: Int {
    if may_archive(history, temperature, value) { holds(span, temperature) }
  }
}

// One of the offered histories could archive this temperature as the value.
spec fn accounts_for(offer: Offer, histories: [History], temperature: Int, value: Int) -> Bool {
  any proposal in offer.proposals {
    0 <= proposal.history < histories.size
      and may_archive(histories[proposal.history], temperature, value)
  }
}

// The readings are exact. Each range covers its histories, and is the narrowest that does, since
// both of its ends could have been archived as the value.
pub spec fn is_honest(offer: Offer, histories: [History], value: Int) -> Bool {
  offer.proposals.size > 0
    and every proposal in offer.proposals {
      0 <= proposal.history < histories.size
        and is_origin(proposal.origin, histories[proposal.history], value)
        and covers(offer.range, histories[proposal.history], value)
    }
    and accounts_for(offer, histories, offer.range.low, value)
    and accounts_for(offer, histories, offer.range.high, value)
    and every history in histories { covers(offer.outer_range, history, value) }
    and any history in histories { may_archive(history, offer.outer_range.low, value) }
    and any history in histories { may_archive(history, offer.outer_range.high, value) }
}

// A proposal for each history that can produce the value.
fn every_proposal(histories: [History], value: Int) -> List<Proposal> {
  claim every proposal in result {
    0 <= proposal.history < histories.size
      and is_origin(proposal.origin, histories[proposal.history], value)
      and produces(histories[proposal.history], value)
      and covers(proposal.origin.span, histories[proposal.history], value)
      and may_archive(histories[proposal.history], proposal.origin.span.low, value)
      and may_archive(histories[proposal.history], proposal.origin.span.high, value)
  }

  claim every at, history in histories {
    if produces(history, value)
        or any temperature: Int { may_archive(history, temperature, value) } {
      any proposal in result { proposal.history == at }
    }
  }

  var proposals = List<Proposal>()
  for at, history in histories {
    if history.origin_of(value) is some(origin) { proposals.push(Proposal { history: at, origin }) }
  }

  proposals
}

// The narrowest span that holds all of theirs.
fn hull(proposals: [Proposal]) -> Span {
  require proposals.size > 0
  claim every proposal in proposals {
    result.low <= proposal.origin.span.low and proposal.origin.span.high <= result.high
  }

  claim any proposal in proposals { result.low == proposal.origin.span.low }
  claim any proposal in proposals { result.high == proposal.origin.span.high }

  var span = proposals[0].origin.span
  for proposal in proposals {
    span.low = min(span.low, proposal.origin.span.low)
    span.high = max(span.high, proposal.origin.span.high)
  }

  span
}

pub spec fn may_be_stray(histories: [History], value: Int, plausible: [Int]) -> Bool {
  any at in plausible {
    not (0 <= at < histories.size and produces(histories[at], value))
  }
}

// Of the histories that can produce the value, just the plausible ones are offered, or else all of
// them if it may be a stray.
pub spec fn follows_plausible(
  offer: Offer,
  histories: [History],
  value: Int,
  plausible: [Int],
) -> Bool {
  every at, history in histories {
    offer.includes(at)
      == (produces(history, value)
        and (plausible.has(at) or may_be_stray(histories, value, plausible)))
  }
}

// Takes a value that some history can produce, and the histories that are plausible at its place
// in the series. If one of those would make it a stray, it could have come from anywhere, so every
// history that can produce it is offered.
pub fn offer(histories: [History], value: Int, plausible: [Int]) -> Offer {
  claim is_honest(result, histories, value)
  claim follows_plausible(result, histories, value, plausible)

  possible = every_proposal(histories, value)
  offers_all = plausible.any(history => not possible.any(each => each.history == history))
  prove offers_all == may_be_stray(histories, value, plausible)
  proposals = possible.filter(each => offers_all or plausible.has(each.history))
  Offer { range: hull(proposals), outer_range: hull(possible), proposals }
}

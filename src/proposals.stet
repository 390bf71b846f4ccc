// What's offered for one archived value: its possible original readings, and its ranges.
// Temperatures are in ticks, and a history is known by its place in the list of candidates.

import ./histories { History, Origin, Span, archived, holds, produces }
import ./steps { position }

pub data Proposal { history: Int, origin: Origin }

pub data Offer {
  proposals: List<Proposal>,
  range: Span,        // holds the true temperature if any proposal's history is the true one
  outer_range: Span,  // holds it if any candidate at all is
}

pub fn Offer.includes(self, history: Int) -> Bool {
  @proposals.any(proposal => proposal.history == history)
}

// The proposal's readings reproduce the value through its history, and no other reading does.
pub spec fn is_exact(proposal: Proposal, histories: [History], value: Int) -> Bool {
  0 <= proposal.history < histories.size
    and proposal.origin.first_mark <= proposal.origin.last_mark
    and every number: Int {
      (archived(histories[proposal.history], position(histories[proposal.history].observed, number))
          == value)
        == (proposal.origin.first_mark <= number <= proposal.origin.last_mark)
    }
}

// The span holds every temperature that the history would archive as the value.
pub spec fn covers(span: Span, history: History, value: Int) -> Bool {
  every temperature: Int {
    if archived(history, temperature) == value { holds(span, temperature) }
  }
}

pub spec fn is_honest(offer: Offer, histories: [History], value: Int) -> Bool {
  offer.proposals.size > 0
    and every proposal in offer.proposals {
      is_exact(proposal, histories, value)
        and covers(offer.range, histories[proposal.history], value)
    }
    and every history in histories { covers(offer.outer_range, history, value) }
}

// A proposal for each history that can produce the value.
fn every_proposal(histories: [History], value: Int) -> List<Proposal> {
  claim every proposal in result {
    is_exact(proposal, histories, value)
      and covers(proposal.origin.span, histories[proposal.history], value)
  }

  claim every at, history in histories {
    if produces(history, value) {
      any proposal in result { proposal.history == at }
    }
  }

  var proposals = List<Proposal>()
  for at, history in histories {
    if history.origin_of(value) is some(origin) { proposals.push(Proposal { history: at, origin }) }
  }

  proposals
}

// The narrowest span that holds all of theirs.
fn hull(proposals: [Proposal]) -> Span {
  require proposals.size > 0
  claim every proposal in proposals {
    result.low <= proposal.origin.span.low and proposal.origin.span.high <= result.high
  }

  claim any proposal in proposals { result.low == proposal.origin.span.low }
  claim any proposal in proposals { result.high == proposal.origin.span.high }

  var span = proposals[0].origin.span
  for proposal in proposals {
    span.low = min(span.low, proposal.origin.span.low)
    span.high = max(span.high, proposal.origin.span.high)
  }

  span
}

// Takes a value that some history can produce, and the histories that are plausible at its place
// in the series. If one of those would make it a stray, it could have come from anywhere, so every
// history that can produce it is offered.
pub fn offer(histories: [History], value: Int, plausible: [Int]) -> Offer {
  claim is_honest(result, histories, value)

  // No plausible history that can produce the value is left out.
  claim every at, history in histories {
    if plausible.has(at) and produces(history, value) {
      any proposal in result.proposals { proposal.history == at }
    }
  }

  possible = every_proposal(histories, value)
  may_be_stray = plausible.any(history => not possible.any(each => each.history == history))
  proposals = possible.filter(each => may_be_stray or plausible.has(each.history))
  Offer { range: hull(proposals), outer_range: hull(possible), proposals }
}

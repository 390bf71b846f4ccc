// What's offered for one archived value: its possible original readings, and its ranges.
// Temperatures are in ticks, and a history is known by its place in the list of candidates.

import ./histories { History, Origin, Span, archived, holds }

pub data Proposal { history: Int, origin: Origin }

pub data Offer {
  proposals: List<Proposal>,
  range: Span,        // holds the true temperature if any proposal's history is the true one
  outer_range: Span,  // holds it if any candidate at all is
}

// A proposal for each history that can produce the value.
fn every_proposal(histories: [History], value: Int) -> List<Proposal> {
  var proposals = List<Proposal>()
  for at, history in histories {
    if history.origin_of(value) is some(origin) { proposals.push(Proposal { history: at, origin }) }
  }

  proposals
}

// The narrowest span that holds all of theirs.
fn hull(proposals: [Proposal]) -> Span {
  var span = proposals[0].origin.span
  for proposal in proposals {
    span.low = min(span.low, proposal.origin.span.low)
    span.high = max(span.high, proposal.origin.span.high)
  }

  span
}

// Takes a value that some history can produce, and the histories that are plausible at its place
// in the series. If one of those would make it a stray, it could have come from anywhere, so every
// history that can produce it is offered.
pub fn offer(histories: [History], value: Int, plausible: [Int]) -> Offer {
  possible = every_proposal(histories, value)
  may_be_stray = plausible.any(history => not possible.any(each => each.history == history))
  proposals = possible.filter(each => may_be_stray or plausible.has(each.history))
  Offer { range: hull(proposals), outer_range: hull(possible), proposals }
}

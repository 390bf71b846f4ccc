part of findings

proof fn plausible_offer_is_right(
  offer: Offer,
  value: Int,
  at: Int,
  histories: [History],
  scores: [List<Int>],
  change_cost: Int,
  tolerance: Int,
  plausible: [Int],
) {
  require lists_plausible(scores, histories.size, change_cost, tolerance, at, plausible)
  require follows_plausible(offer, histories, value, plausible)
  claim is_rightly_offered(offer, value, at, histories, scores, change_cost, tolerance)
}

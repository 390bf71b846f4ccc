part of evidence

// The finer step of these two pairs leaves no mark unreached, and makes a pattern of 5 °C.
proof fn finer_step_changes_nothing(fine: Step, coarse: Step, spread: Int) {
  require (fine == nearest(1, :fahrenheit) and coarse == nearest(1, :celsius))
    or (fine == nearest(0.5, :celsius) and coarse == nearest(1, :fahrenheit))

  spec direct = History { observed: Observation { step: coarse } }
  spec converted = History { observed: Observation { step: fine }, later: [:round(coarse)] }
  claim must_tie(direct, converted, spread)

  prove every sum: Int { sent_through(direct, sum) == position(coarse, sum) }
  prove every sum: Int {
    sent_through(converted, sum) == rounded(coarse, position(fine, sum))
  }

  prove every value: Int {
    if produces(direct, value) { produces(converted, value) }
  } by {
    histories.values_are_marks(direct, value)
    prove sent_through(converted, chosen_mark(fine, value)) == value
  }

  prove every value: Int {
    if produces(converted, value) { produces(direct, value) }
  } by {
    histories.values_are_marks(converted, value)
    prove sent_through(direct, chosen_mark(coarse, value)) == value
  }

  prove is_coarsest(coarse.pitch(), direct) and is_coarsest(coarse.pitch(), converted)
  prove every length: Int {
    if repeats_after(converted, length) { length > Scale.celsius.ticks(1) }
  } by {
    prove converted.later[0] == :round(coarse)
    prove length % fine.pitch() == 0 and length % coarse.pitch() == 0
  }
}

proof fn tied_histories_fit_alike(first: History, second: History, value: Int, spread: Int) {
  require must_tie(first, second, spread)
  require fit_of(first, value, spread) returns _, fit_of(second, value, spread) returns _
  claim fit_of(first, value, spread) == fit_of(second, value, spread)

  prove produces(first, value) == produces(second, value)

  if first.origin_of(value) is some(a) and second.origin_of(value) is some(b) {
    (one, other) = (trusted_width(first, value, a, spread), trusted_width(second, value, b, spread))
    (count, other_count) = (first.observed.count, second.observed.count)
    prove one * other_count == other * count
    lowest_terms_are_unique(
      one,
      count,
      other,
      other_count,
      lowest_terms(one, count),
      lowest_terms(other, other_count),
    )
  }
}

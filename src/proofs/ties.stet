part of ties

// The finer step of these two pairs leaves no mark unreached, and makes a pattern of 5 °C.
proof fn finer_step_changes_nothing(fine: Step, coarse: Step, spread: Int) {
  require (fine == nearest(1, :fahrenheit) and coarse == nearest(1, :celsius))
    or (fine == nearest(0.5, :celsius) and coarse == nearest(1, :fahrenheit))

  spec direct = History { observed: Observation { step: coarse } }
  spec converted = History { observed: Observation { step: fine }, later: [:round(coarse)] }
  claim must_tie(direct, converted, spread)

  prove every sum: Int { sent_through(direct, sum) == position(coarse, sum) }
  prove every sum: Int {
    sent_through(converted, sum) == rounded(coarse, position(fine, sum))
  }

  prove every value: Int {
    if produces(direct, value) { produces(converted, value) }
  } by {
    histories.values_are_marks(direct, value)
    prove sent_through(converted, chosen_mark(fine, value)) == value
  }

  prove every value: Int {
    if produces(converted, value) { produces(direct, value) }
  }

  prove is_coarsest(coarse.pitch(), direct) and is_coarsest(coarse.pitch(), converted)
  prove every length: Int {
    if repeats_after(converted, length) { length > Scale.celsius.ticks(1) }
  } by {
    prove length % fine.pitch() == 0 and length % coarse.pitch() == 0
  }
}

pub proof fn tied_histories_fit_alike(first: History, second: History, value: Int, spread: Int) {
  require must_tie(first, second, spread)
  require fit_of(first, value, spread) returns _, fit_of(second, value, spread) returns _
  claim fit_of(first, value, spread) == fit_of(second, value, spread)

  tied_histories_give_same_values(first, second, value, spread)

  if first.origin_of(value) is some(a) and second.origin_of(value) is some(b) {
    (one, other) = (trusted_width(first, value, a, spread), trusted_width(second, value, b, spread))
    (count, other_count) = (first.observed.count, second.observed.count)

    // Saying which kind of tie it is saves the prover a long search.
    unfold must_tie(first, second, spread)
    if leave_same_digits(first, second, spread) {
      prove is_coarsest(one, first) and is_coarsest(other, second)
    } else {
      same_step_same_width(first, second, value, a, b, spread)
    }

    lowest_terms_are_unique(
      one,
      count,
      other,
      other_count,
      lowest_terms(one, count),
      lowest_terms(other, other_count),
    )
  }
}

pub proof fn tied_histories_give_same_values(
  first: History,
  second: History,
  value: Int,
  spread: Int,
) {
  require must_tie(first, second, spread)
  require Int.min_value() <= value <= Int.max_value()
  claim produces(first, value) == produces(second, value)

  if not leave_same_digits(first, second, spread) { same_step_same_values(first, second) }
}

proof fn same_step_same_mean(one: Observation, other: Observation, sum: Int) {
  require count_as_same_step(one, other)
  claim mean_of(one, sum) == mean_of(other, sum)

  scales.equal_fractions_share_a_tick(
    sum * one.step.pitch(),
    one.count,
    sum * other.step.pitch(),
    other.count,
  )
}

proof fn same_step_same_values(first: History, second: History) {
  require count_as_same_step(first.observed, second.observed), first.later == second.later
  claim every sum: Int { sent_through(first, sum) == sent_through(second, sum) } by {
    same_step_same_mean(first.observed, second.observed, sum)
  }
}

proof fn same_step_same_sums(first: History, second: History, value: Int) {
  require count_as_same_step(first.observed, second.observed), first.later == second.later
  claim if first.origin_of(value) returns some(a) and second.origin_of(value) returns some(b) {
    a.first_sum == b.first_sum and a.last_sum == b.last_sum
  }

  same_step_same_values(first, second)
}

proof fn same_step_same_marks(one: Observation, other: Observation) {
  require count_as_same_step(one, other)
  require first_marks(one) returns _, first_marks(other) returns _
  claim first_marks(one) == first_marks(other)

  (a, c) = (one.step.pitch(), other.step.pitch())
  lowest_terms_are_unique(
    a,
    one.count,
    c,
    other.count,
    lowest_terms(a, one.count),
    lowest_terms(c, other.count),
  )
}

proof fn same_step_same_width(
  first: History,
  second: History,
  value: Int,
  a: Origin,
  b: Origin,
  spread: Int,
) {
  require count_as_same_step(first.observed, second.observed), first.later == second.later
  require first.origin_of(value) returns _, second.origin_of(value) returns _
  require first.origin_of(value) == a, second.origin_of(value) == b
  require trusted_width(first, value, a, spread) returns _,
    trusted_width(second, value, b, spread) returns _
  claim trusted_width(first, value, a, spread) * second.observed.count
    == trusted_width(second, value, b, spread) * first.observed.count

  same_step_same_marks(first.observed, second.observed)
  same_step_is_no_coarser(first, second, coarsest_width(first), coarsest_width(second))
  same_step_is_no_coarser(second, first, coarsest_width(second), coarsest_width(first))
  prove trusts_frequencies(first, spread) == trusts_frequencies(second, spread)
  if trusts_frequencies(first, spread) {
    same_step_same_sums(first, second, value)
    same_step_same_fair_width(first, second, value, a, b)
  }
}

proof fn same_step_same_fair_width(
  first: History,
  second: History,
  value: Int,
  a: Origin,
  b: Origin,
) {
  require count_as_same_step(first.observed, second.observed), first.later == second.later
  require a.last_sum == b.last_sum
  require fair_width(first, value, a) returns _, fair_width(second, value, b) returns _
  claim fair_width(first, value, a) * second.observed.count
    == fair_width(second, value, b) * first.observed.count

  same_step_same_mean(first.observed, second.observed, a.last_sum)
  later = without_seams(first.later, first.observed.mean(a.last_sum))
  prove later == without_seams(second.later, second.observed.mean(b.last_sum))
  one = History { observed: first.observed, later }
  other = History { observed: second.observed, later }
  same_step_same_sums(one, other, value)
  if one.origin_of(value) is some(origin) {
    sums = origin.last_sum - origin.first_sum + 1
    prove fair_width(first, value, a) == sums * first.observed.step.pitch()
    prove fair_width(second, value, b) == sums * second.observed.step.pitch()
    prove first.observed.step.pitch() * second.observed.count
      == second.observed.step.pitch() * first.observed.count
  }
}

proof fn same_step_is_no_coarser(first: History, second: History, one: Int, other: Int) {
  require count_as_same_step(first.observed, second.observed), first.later == second.later
  require is_coarsest(one, first), is_coarsest(other, second)
  claim one * second.observed.count <= other * first.observed.count
}

part of observations

// The least and the most that `count` temperatures can add up to, each measured from the scale's
// zero, if their readings have this sum.
spec fn least_total(step: Step, count: Int, sum: Int) -> Int {
  total = sum * step.pitch()
  half = count * (step.pitch() / 2)
  match step.rounding {
    :half_away => if sum >= count { total - half } else { total - half + 1 }
    :half_up => total - half
    :half_down => total - half + 1
    :half_even => if sum % 2 == 0 { total - half } else { total - half + 1 }
    :truncate => if sum > 0 { total } else { total - 2 * half + 1 }
    :floor => total
    :ceiling => total - 2 * half + 1
  }
}

spec fn most_total(step: Step, count: Int, sum: Int) -> Int {
  total = sum * step.pitch()
  half = count * (step.pitch() / 2)
  match step.rounding {
    :half_away => if sum <= -count { total + half } else { total + half - 1 }
    :half_up => total + half - 1
    :half_down => total + half
    :half_even => if sum % 2 == 0 { total + half } else { total + half - 1 }
    :truncate => if sum < 0 { total } else { total + 2 * half - 1 }
    :floor => total + 2 * half - 1
    :ceiling => total
  }
}

spec fn least_mean(observed: Observation, sum: Int) -> Int {
  Observation { step, count } = observed
  step.scale.zero + tick_of(least_total(step, count, sum), count)
}

spec fn most_mean(observed: Observation, sum: Int) -> Int {
  Observation { step, count } = observed
  step.scale.zero + tick_of(most_total(step, count, sum), count)
}

proof fn one_reading_is_bounded(step: Step, temperature: Int, number: Int) {
  claim (chosen_mark(step, temperature) == number)
    == (least_total(step, 1, number)
      <= temperature - step.scale.zero
      <= most_total(step, 1, number))
}

proof fn total_is_bounded(step: Step, day: Day) {
  spec count = day.temperatures.size

  require count == 1 or (count > 1 and step.rounding is not :truncate)

  spec sum = sum_read(step, day)
  spec total = tick_of(day.temperatures.sum(), day.parts) - count * step.scale.zero
  claim least_total(step, count, sum) <= total <= most_total(step, count, sum)

  decreases count

  last = day.temperatures[count - 1]
  earlier = Day { temperatures: day.temperatures[..count - 1], parts: day.parts }
  number = chosen_mark(step, tick_of(last, day.parts))
  prove sum == sum_read(step, earlier) + number
  prove day.temperatures.sum() == earlier.temperatures.sum() + last
  one_reading_is_bounded(step, tick_of(last, day.parts), number)
  if count > 1 {
    total_is_bounded(step, earlier)
    ticks_add_up(earlier.temperatures.sum(), last, day.parts)
    bounds_add_up(step, count - 1, sum_read(step, earlier), number)
    prove ((count - 1) * step.scale.zero) % 2 == 0
  }
}

// An odd bound is an open one, and two of those make just one.
proof fn bounds_add_up(step: Step, count: Int, sum: Int, number: Int) {
  require count > 0, step.rounding is not :truncate

  spec (low, next_low) = (least_total(step, count, sum), least_total(step, 1, number))
  spec (high, next_high) = (most_total(step, count, sum), most_total(step, 1, number))
  claim least_total(step, count + 1, sum + number)
    <= low + next_low - if low % 2 != 0 and next_low % 2 != 0 { 1 } else { 0 }
  claim most_total(step, count + 1, sum + number)
    >= high + next_high + if high % 2 != 0 and next_high % 2 != 0 { 1 } else { 0 }

  edges_are_even(step, count, sum)
}

proof fn edges_are_even(step: Step, count: Int, sum: Int) {
  claim (sum * step.pitch()) % 2 == 0 and (count * (step.pitch() / 2)) % 2 == 0
}

proof fn mean_is_bounded(observed: Observation, day: Day, sum: Int) {
  require day.temperatures.size == observed.count
  claim if sum_read(observed.step, day) >= sum { true_mean(day) >= least_mean(observed, sum) }
  claim if sum_read(observed.step, day) <= sum { true_mean(day) <= most_mean(observed, sum) }

  Observation { step, count } = observed
  total = tick_of(day.temperatures.sum(), day.parts) - count * step.scale.zero
  total_is_bounded(step, day)
  bounds_keep_order(step, count, sum_read(step, day), sum)
  ticks_divide_in_turn(day.temperatures.sum(), day.parts, count)
  even_ticks_carry_over(step.scale.zero, total, count)
  ticks_keep_order(least_total(step, count, sum), total, count)
  ticks_keep_order(total, most_total(step, count, sum), count)
}

proof fn bounds_keep_order(step: Step, count: Int, less: Int, more: Int) {
  require count > 0
  claim if less <= more {
    least_total(step, count, less) <= least_total(step, count, more)
  }

  claim if less <= more {
    most_total(step, count, less) <= most_total(step, count, more)
  }
}

// A day with one temperature at the tick `other` and the rest at `usual`. An odd tick is a stretch,
// and they're so near its cold end (`inward` is 1) or its warm end (-1) that only `other` shows it.
proof fn some_day_has(
  observed: Observation,
  usual: Int,
  other: Int,
  inward: Int,
  total: Int,
  sum: Int,
) {
  spec (step, count) = (observed.step, observed.count)
  spec nudge = if usual % 2 == 0 { 0 } else { inward }

  require inward == 1 or inward == -1, usual % 2 == 0 or other % 2 != 0 or count == 1
  require total == other + (count - 1) * (usual - nudge) - count * step.scale.zero
  require sum == chosen_mark(step, other) + (count - 1) * chosen_mark(step, usual)

  claim may_read(observed, step.scale.zero + tick_of(total, count), sum)

  other_nudge = if other % 2 == 0 { 0 } else { inward }
  first = (other - other_nudge) * count + other_nudge
  rest = (usual - nudge) * count + nudge
  nudges = other_nudge + (count - 1) * nudge
  edge = other - other_nudge + (count - 1) * (usual - nudge)
  nudged_edge(other - other_nudge, other_nudge, count)
  nudged_edge(usual - nudge, nudge, count)
  nudged_edge(edge, nudges, count)

  day = Day { temperatures: repeated_after(first, rest, count - 1), parts: count }
  repeats_add_up(step, first, rest, count - 1, count)
  ticks_divide_in_turn(day.temperatures.sum(), count, count)
  even_ticks_carry_over(step.scale.zero, total, count)

  // So this is the day that the claim asks for.
  prove true_mean(day) == step.scale.zero + tick_of(total, count) and sum_read(step, day) == sum
}

proof fn nudged_edge(edge: Int, nudge: Int, parts: Int) {
  require edge % 2 == 0, parts > 0, -parts <= nudge <= parts
  claim tick_of(edge * parts + nudge, parts) == edge + max(-1, min(nudge, 1))
}

spec fn repeated_after(first: Int, rest: Int, times: Int) -> [Int] {
  if times <= 0 { [first] } else { repeated_after(first, rest, times - 1) + [rest] }
}

proof fn repeats_add_up(step: Step, first: Int, rest: Int, times: Int, parts: Int) {
  require times >= 0, parts > 0

  spec temperatures = repeated_after(first, rest, times)
  claim temperatures.size == times + 1 and temperatures.sum() == first + times * rest
  claim sum_read(step, Day { temperatures, parts })
    == chosen_mark(step, tick_of(first, parts)) + times * chosen_mark(step, tick_of(rest, parts))

  decreases times

  if times > 0 { repeats_add_up(step, first, rest, times - 1, parts) }
}

// All the readings but one are of a mark that includes its cold edge, if the rule has such a mark.
proof fn least_mean_is_reached(observed: Observation, sum: Int) {
  claim may_read(observed, least_mean(observed, sum), sum)

  Observation { step, count } = observed
  usual = if step.rounding is :half_even { 0 } else { 1 }
  other = sum - (count - 1) * usual
  usual_edge = step.scale.zero + least_total(step, 1, usual)
  other_edge = step.scale.zero + least_total(step, 1, other)
  edges_are_even(step, 1, other)
  one_reading_is_bounded(step, usual_edge, usual)
  one_reading_is_bounded(step, other_edge, other)
  some_day_has(observed, usual_edge, other_edge, 1, least_total(step, count, sum), sum)
}

proof fn most_mean_is_reached(observed: Observation, sum: Int) {
  claim may_read(observed, most_mean(observed, sum), sum)

  Observation { step, count } = observed
  usual = if step.rounding is :half_even { 0 } else { -1 }
  other = sum - (count - 1) * usual
  usual_edge = step.scale.zero + most_total(step, 1, usual)
  other_edge = step.scale.zero + most_total(step, 1, other)
  edges_are_even(step, 1, other)
  one_reading_is_bounded(step, usual_edge, usual)
  one_reading_is_bounded(step, other_edge, other)
  some_day_has(observed, usual_edge, other_edge, -1, most_total(step, count, sum), sum)
}

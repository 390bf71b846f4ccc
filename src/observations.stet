// How an observer gets a value from the thermometer: as one reading, or as the mean of several.
// Temperatures are in ticks. A sum adds up the numbers of the marks that were read, so with one
// reading it's that mark's number.

part proofs/observations

import ./scales {
  divide_ticks, even_ticks_carry_over, tick_is_exact, tick_of, ticks_add_up, ticks_divide_in_turn,
  ticks_keep_order,
}
import ./steps { Step, chosen_mark }

pub type Count = Int where 1 <= it <= 24

// Truncation moves a reading up or down by its sign, which a sum doesn't tell.
pub data Observation { step: Step, count: Count = 1 }
  where count == 1 or step.rounding is not :truncate

// The exact mean of readings that have this sum.
pub spec fn mean_of(observed: Observation, sum: Int) -> Int {
  observed.step.scale.zero + tick_of(sum * observed.step.pitch(), observed.count)
}

// The separate temperatures behind one value. Each is counted in `parts` of a tick, so it can be
// any fraction at all.
pub spec data Day { temperatures: List<Int>, parts: Int } where parts > 0

pub spec fn true_mean(day: Day) -> Int {
  tick_of(day.temperatures.sum(), day.parts * day.temperatures.size)
}

pub spec fn sum_read(step: Step, day: Day) -> Int {
  day.temperatures.sum(each => chosen_mark(step, tick_of(each, day.parts)))
}

// Some day's temperatures have this mean, and their readings have this sum.
pub spec fn may_read(observed: Observation, mean: Int, sum: Int) -> Bool {
  any day: Day {
    day.temperatures.size == observed.count
      and true_mean(day) == mean
      and sum_read(observed.step, day) == sum
  }
}

pub fn Observation.mean(self, sum: Int) -> Int {
  claim result == mean_of(self, sum)

  @mean_of_total(sum * @step.pitch())
}

// Takes the total of the separate temperatures, each measured from the scale's zero.
fn Observation.mean_of_total(self, total: Int) -> Int {
  @step.scale.zero + divide_ticks(total, @count)
}

// The lowest sum whose mean is at or above a temperature.
pub fn Observation.sum_from(self, temperature: Int) -> Int {
  claim every sum: Int { (sum >= result) == (mean_of(self, sum) >= temperature) }

  // An odd tick begins just past the even one below it.
  ticks = temperature - @step.scale.zero
  total = if ticks % 2 == 0 { ticks * @count } else { (ticks - 1) * @count + 1 }
  total.ceil_div(@step.pitch())
}

// The coldest true mean behind a sum, for which each reading was rounded up as far as it can be.
// All can be rounded up from halfway only if all can be above zero, or even, as the rule needs.
pub fn Observation.coldest_mean(self, sum: Int) -> Int {
  claim result == least_mean(self, sum)
  claim may_read(self, result, sum) by { least_mean_is_reached(self, sum) }
  claim every day: Day {
    if day.temperatures.size == @count and sum_read(@step, day) >= sum { true_mean(day) >= result }
  } by {
    mean_is_bounded(self, day, sum)
  }

  total = sum * @step.pitch()
  reach = @count * @step.pitch()
  halfway = total - reach / 2
  @mean_of_total(match @step.rounding {
    :half_away => if sum >= @count { halfway } else { halfway + 1 }
    :half_up => halfway
    :half_down => halfway + 1
    :half_even => if sum % 2 == 0 { halfway } else { halfway + 1 }
    :truncate => if sum > 0 { total } else { total - reach + 1 }
    :floor => total
    :ceiling => total - reach + 1
  })
}

// The warmest true mean behind a sum, for which each was rounded down as far as it can be.
pub fn Observation.warmest_mean(self, sum: Int) -> Int {
  claim result == most_mean(self, sum)
  claim may_read(self, result, sum) by { most_mean_is_reached(self, sum) }
  claim every day: Day {
    if day.temperatures.size == @count and sum_read(@step, day) <= sum { true_mean(day) <= result }
  } by {
    mean_is_bounded(self, day, sum)
  }

  total = sum * @step.pitch()
  reach = @count * @step.pitch()
  halfway = total + reach / 2
  @mean_of_total(match @step.rounding {
    :half_away => if sum <= -@count { halfway } else { halfway - 1 }
    :half_up => halfway - 1
    :half_down => halfway
    :half_even => if sum % 2 == 0 { halfway } else { halfway - 1 }
    :truncate => if sum < 0 { total } else { total + reach - 1 }
    :floor => total + reach - 1
    :ceiling => total
  })
}

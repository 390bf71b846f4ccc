// One step in a record's history: convert to a scale, and round to one of its marks.
// Temperatures are in ticks. Marks are numbered, with mark 0 at the scale's zero.

import ./scales { Degrees, Scale }

pub type Rounding =
  | half_away  // to the nearest mark, and from halfway, away from zero
  | half_up    // the same, but from halfway to the warmer mark
  | half_down  // the same, but from halfway to the colder mark
  | half_even  // the same, but from halfway to the even-numbered mark
  | truncate   // toward zero, as dropping digits does
  | floor      // to the colder mark
  | ceiling    // to the warmer mark

pub type StepSize = Degrees where 0 < it <= 1000

pub data Step { scale: Scale, size: StepSize, rounding: Rounding = :half_away }

// What it means to round a temperature by a step. The code works backward from the result, and is
// proved against this.
pub spec fn rounded(step: Step, temperature: Int) -> Int {
  number = (temperature - step.scale.zero).floor_div(step.pitch())
  colder = step.scale.zero + number * step.pitch()
  warmer = colder + step.pitch()
  is_halfway = temperature - colder == warmer - temperature
  nearest = if temperature - colder < warmer - temperature { colder } else { warmer }
  away_from_zero = if temperature < step.scale.zero { colder } else { warmer }
  toward_zero = if temperature < step.scale.zero { warmer } else { colder }
  even = if number % 2 == 0 { colder } else { warmer }
  if temperature == colder { return temperature }

  match step.rounding {
    :half_away => if is_halfway { away_from_zero } else { nearest }
    :half_up => if is_halfway { warmer } else { nearest }
    :half_down => if is_halfway { colder } else { nearest }
    :half_even => if is_halfway { even } else { nearest }
    :truncate => toward_zero
    :floor => colder
    :ceiling => warmer
  }
}

// The distance between two marks, in ticks.
pub fn Step.pitch(self) -> Int {
  claim result > 0 and result % 4 == 0

  @size.units * @scale.ticks_per_millionth
}

// The temperature of a mark, in ticks.
pub fn Step.mark(self, number: Int) -> Int { @scale.zero + number * @pitch() }

// The number of the coldest mark that's at or above a temperature.
pub fn Step.mark_from(self, temperature: Int) -> Int {
  claim every number: Int {
    (number >= result) == (@scale.zero + number * @pitch() >= temperature)
  }

  (temperature - @scale.zero).ceil_div(@pitch())
}

// The coldest temperature that's rounded to this mark.
pub fn Step.threshold(self, number: Int) -> Int {
  claim every temperature: Int {
    (temperature >= result) == (rounded(self, temperature) >= @scale.zero + number * @pitch())
  }

  mark = @mark(number)
  halfway = mark - @pitch() / 2
  past_previous = mark - @pitch() + 1
  match @rounding {
    :half_away => if number > 0 { halfway } else { halfway + 1 }
    :half_up => halfway
    :half_down => halfway + 1
    :half_even => if number % 2 == 0 { halfway } else { halfway + 1 }
    :truncate => if number > 0 { mark } else { past_previous }
    :floor => mark
    :ceiling => past_previous
  }
}

// The coldest temperature that's rounded to `target` or to something warmer.
pub fn Step.coldest_reaching(self, target: Int) -> Int {
  claim every temperature: Int {
    (temperature >= result) == (rounded(self, temperature) >= target)
  }

  @threshold(@mark_from(target))
}

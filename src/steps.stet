// One step in a record's history: convert to a scale, and round to one of its marks.
// Temperatures are in ticks. Marks are numbered, with mark 0 at the scale's zero.

import ./scales { Degrees, Scale }

pub type Rounding =
  | half_away  // to the nearest mark, and from halfway, away from zero
  | half_up    // the same, but from halfway to the warmer mark
  | half_down  // the same, but from halfway to the colder mark
  | half_even  // the same, but from halfway to the even-numbered mark
  | truncate   // toward zero, as dropping digits does
  | floor      // to the colder mark
  | ceiling    // to the warmer mark

pub type StepSize = Degrees where 0 < it <= 1000

pub data Step { scale: Scale, size: StepSize, rounding: Rounding = :half_away }

// What it means to round a temperature by a step: this is the number of the mark that it goes to.
// The code works backward from the mark, and is proved against this.
pub spec fn chosen_mark(step: Step, temperature: Int) -> Int {
  opaque
  colder = (temperature - step.scale.zero).floor_div(step.pitch())
  warmer = colder + 1
  above_colder = temperature - position(step, colder)
  below_warmer = step.pitch() - above_colder
  if above_colder == 0 { return colder }

  is_halfway = above_colder == below_warmer
  nearest = if above_colder < below_warmer { colder } else { warmer }
  is_negative = temperature < step.scale.zero
  match step.rounding {
    :half_away => if not is_halfway { nearest } else if is_negative { colder } else { warmer }
    :half_up => if is_halfway { warmer } else { nearest }
    :half_down => if is_halfway { colder } else { nearest }
    :half_even => if not is_halfway { nearest } else if colder % 2 == 0 { colder } else { warmer }
    :truncate => if is_negative { warmer } else { colder }
    :floor => colder
    :ceiling => warmer
  }
}

pub spec fn position(step: Step, number: Int) -> Int { step.scale.zero + number * step.pitch() }

pub spec fn rounded(step: Step, temperature: Int) -> Int {
  position(step, chosen_mark(step, temperature))
}

pub proof fn rounding_keeps_marks(step: Step, number: Int) {
  claim chosen_mark(step, position(step, number)) == number
}

pub proof fn rounding_keeps_order(step: Step, colder: Int, warmer: Int) {
  claim if colder <= warmer { chosen_mark(step, colder) <= chosen_mark(step, warmer) }
  claim if colder <= warmer { rounded(step, colder) <= rounded(step, warmer) }
}

// Whatever the rule, rounding never moves a temperature by a whole step.
pub proof fn rounding_stays_close(step: Step, temperature: Int) {
  claim -step.pitch() < rounded(step, temperature) - temperature < step.pitch()
}

// The distance between two marks, in ticks.
pub fn Step.pitch(self) -> Int {
  claim result > 0 and result % 4 == 0

  @size.units * @scale.ticks_per_millionth
}

// The temperature of a mark, in ticks.
pub fn Step.mark(self, number: Int) -> Int {
  claim result == position(self, number)

  @scale.zero + number * @pitch()
}

// What's written beside a mark, in the step's own scale.
pub fn Step.reading(self, number: Int) -> Degrees {
  claim @scale.zero + result.units * @scale.ticks_per_millionth == position(self, number)

  Degrees.units(number * @size.units)
}

// The number of the coldest mark that's at or above a temperature.
pub fn Step.mark_from(self, temperature: Int) -> Int {
  claim every number: Int {
    (number >= result) == (position(self, number) >= temperature)
  }

  (temperature - @scale.zero).ceil_div(@pitch())
}

// The coldest temperature that's rounded to this mark.
pub fn Step.threshold(self, number: Int) -> Int {
  claim chosen_mark(self, result - 1) == number - 1 and chosen_mark(self, result) == number

  mark = @mark(number)
  halfway = mark - @pitch() / 2
  past_previous = mark - @pitch() + 1
  match @rounding {
    :half_away => if number > 0 { halfway } else { halfway + 1 }
    :half_up => halfway
    :half_down => halfway + 1
    :half_even => if number % 2 == 0 { halfway } else { halfway + 1 }
    :truncate => if number > 0 { mark } else { past_previous }
    :floor => mark
    :ceiling => past_previous
  }
}

// The coldest temperature that's rounded to `target` or to something warmer.
pub fn Step.coldest_reaching(self, target: Int) -> Int {
  claim every temperature: Int {
    (temperature >= result) == (rounded(self, temperature) >= target)
  }

  @threshold(@mark_from(target))
}

// The number of the mark that a temperature is rounded to.
pub fn Step.round(self, temperature: Int) -> Int {
  claim result == chosen_mark(self, temperature)

  warmer = @mark_from(temperature)
  if temperature >= @threshold(warmer) { warmer } else { warmer - 1 }
}

// What's done to a value after it has been written down: it's rounded again, or it's corrected.
// Temperatures are in ticks.

import ./scales { Degrees, Scale }
import ./steps { Step, rounded }

pub type Amount = Degrees where it != 0 and -1000 <= it <= 1000

// The amount is a difference, so the scale's zero plays no part.
pub data Correction { scale: Scale, amount: Amount }

pub type Stage = round(Step) | correct(Correction)

pub spec fn applied(stage: Stage, temperature: Int) -> Int {
  match stage {
    :round(step) => rounded(step, temperature)
    :correct(_) => temperature + stage.correction()
  }
}

// The ticks that the stage adds as a correction.
pub fn Stage.correction(self) -> Int {
  claim result == match self {
    :round(_) => 0
    :correct(Correction { scale, amount }) => scale.ticks(amount) - scale.ticks(0)
  }

  match self {
    :round(_) => 0
    :correct(Correction { scale, amount }) => amount.units * scale.ticks_per_millionth
  }
}

pub fn Stage.apply(self, temperature: Int) -> Int {
  claim result == applied(self, temperature)

  match self {
    :round(step) => step.mark(step.round(temperature))
    :correct(_) => temperature + @correction()
  }
}

// The coldest temperature that the stage turns into `target` or something warmer.
pub fn Stage.coldest_reaching(self, target: Int) -> Int {
  claim every temperature: Int {
    (temperature >= result) == (applied(self, temperature) >= target)
  }

  match self {
    :round(step) => step.coldest_reaching(target)
    :correct(_) => target - @correction()
  }
}

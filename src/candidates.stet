// The histories that one series is tested against.

import ./histories { History }
import ./notation { history_text }
import ./scales { Degrees, Scale, places_of }

pub type Candidates {
  pub readonly histories: List<History>,  // without repeats
  pub readonly scale: Scale,              // the archive's scale, which they all end in
  pub readonly places: Int,               // the most decimal places that any of them prints
}
  claim @histories.size > 0
  claim every history in @histories { history.archive_scale() == @scale }

pub table Unusable | message: LogLine {
  empty            | "there are no histories: give --history or --histories"
  mixed_scales     | "every history has to end in the same scale, which is the archive's"
}

pub fn Candidates.new(given: [History]) -> Candidates {
  // Every history that's given is a candidate, once, and nothing else is.
  claim if succeeds {
    every history in given { result.histories.count_of(history) == 1 }
      and every history in result.histories { given.has(history) }
  }

  claim succeeds
    == (given.size > 0
      and every history in given { history.archive_scale() == given[0].archive_scale() })

  var histories = List<History>(), places = 0
  for history in given {
    invariant every each in histories { given.has(each) and histories.count_of(each) == 1 }

    histories.push_unique(history)
    places = max(places, places_of(history.last_step().size))
  }

  // The search breaks ties by position, so the order that they were given in mustn't survive.
  histories.sort_by(history => history_text(history))

  first = histories.first() else fail Unusable.empty
  scale = first.archive_scale()
  if histories.any(history => history.archive_scale() != scale) { fail Unusable.mixed_scales }

  Candidates { histories, scale, places }
}

// The digit in the archive's last decimal place, so in an archive of tenths, 12 ends in 0.
pub fn Candidates.final_digit(self, value: Degrees) -> Int {
  value.units.abs() / 10.pow(Degrees.places - @places) % 10
}

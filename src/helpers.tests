import ./candidates { Candidates }
import ./findings { Caution }
import ./histories { History }
import ./notation { parse_history }
import ./scales { Degrees, Scale }

pub const usual_odds = Caution { change_odds: 10_000, stray_odds: 1000, close_odds: 100 }

// A temperature in tenths of a degree.
pub type Tenths = Int where -400 <= it <= 400

// Each value as a transcriber writes it, with this decimal mark.
pub fn written(values: [Tenths], mark: Str) -> List<Text> {
  values.map(tenths => (F64(tenths) / 10.0).to_fixed(1).replace(".", mark))
}

pub fn celsius(degrees: Degrees) -> Int { Scale.celsius.ticks(degrees) }

// Takes histories with spaces between them.
pub fn candidates_of(text: Str) -> Candidates {
  Candidates(text.words().map(word => parse_history(word)))
}

// What the archive says of a day's true temperatures, if the history's corrections are right.
pub fn archive(history: History, truths: [Int]) -> Int {
  require truths.size == history.observed.count

  error = history.later.sum(stage => stage.correction())
  history.send(truths.sum(truth => history.observed.step.round(truth - error)))
}

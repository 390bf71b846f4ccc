import ./candidates { Candidates }
import ./findings { Caution }
import ./histories { History }
import ./notation { parse_history }
import ./scales { Degrees, Scale }

pub const usual_odds = Caution { change_odds: 10_000, stray_odds: 1000, close_odds: 100 }

// A temperature in tenths of a degree.
pub type Tenths = Int where -400 <= it <= 400

// Each value as a transcriber writes it, with this decimal mark.
pub fn written(values: [Tenths], mark: Str) -> List<Text> {
  values.map(tenths => (F64(tenths) / 10.0).to_fixed(1).replace(".", mark))
}

// What a transcriber might write, and the status that it gets under 1F/0.1C.
pub table Cell | written: Str  | status: Str {
  plain        | "12.2"        | "fits"
  padded       | "+12.80"      | "fits"
  absent       | "NA"          | "missing"
  unreachable  | "12.30"       | "unfit: no history produces it"
  too_cold     | "-9999"       | "unfit: below absolute zero"
  too_fine     | "12.2000001"  | "unfit: more digits than a history can give"
  misread      | "l2.2"        | "unfit: not a number"
  bracketed    | "[12.2]"      | "unfit: not a number"
  queried      | "?"           | "unfit: not a number"
  dashed       | "\u{2013}1.1" | "unfit: not a number"
}

pub fn celsius(degrees: Degrees) -> Int { Scale.celsius.ticks(degrees) }

// Takes histories with spaces between them.
pub fn candidates_of(text: Str) -> Candidates {
  Candidates(text.words().map(word => parse_history(word)))
}

// What the archive says of a day's true temperatures, if the history's corrections are right.
pub fn archive(history: History, truths: [Int]) -> Int {
  require truths.size == history.observed.count

  error = history.later.sum(stage => stage.correction())
  history.send(truths.sum(truth => history.observed.step.round(truth - error)))
}

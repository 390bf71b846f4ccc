import ./candidates { Candidates }
import ./histories { History }
import ./notation { parse_history }

// Takes histories with spaces between them.
pub fn candidates_of(text: Str) -> Candidates {
  Candidates(text.words().map(word => parse_history(word)))
}

// What the archive says of a day's true temperatures, if the history's corrections are right.
pub fn archive(history: History, truths: [Int]) -> Int {
  require truths.size == history.observed.count

  error = history.later.sum(stage => stage.correction())
  history.send(truths.sum(truth => history.observed.step.round(truth - error)))
}

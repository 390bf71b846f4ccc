import ./candidates { Candidates }
import ./notation { parse_history }

// Takes histories with spaces between them.
pub fn candidates_of(text: Str) -> Candidates {
  Candidates(text.words().map(word => parse_history(word)))
}

// Why a phrase was refused, and where.

import ./expression { max_clauses }

// `word` is as it was typed, and starts at byte `at` of the phrase. If the phrase is incomplete,
// the word is empty and `at` is the phrase's size.
pub data ParseError { reason: Refusal, word: Text, at: Size }

pub type Refusal =
  | unknown_word
  // The word is known, but makes no sense where it stands.
  | unexpected_word
  | incomplete
  | impossible_date
  | huge_number
  | too_many_clauses

ParseError is Shown {
  fn text(self) -> Text {
    match @reason {
      :unknown_word => "the word \"{@word}\" isn't recognized"
      :unexpected_word => "the word \"{@word}\" doesn't fit here"
      :incomplete => "the phrase is incomplete"
      :impossible_date => "there is no date \"{@word}\""
      :huge_number => "the number \"{@word}\" is too large"
      :too_many_clauses => "a phrase may have at most {max_clauses} clauses"
    }
  }
}

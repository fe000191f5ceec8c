// Why a phrase was refused, and where.

// `word` is as it was typed, and starts at byte `at` of the phrase. If the phrase is incomplete,
// the word is empty and `at` is the phrase's size.
pub data ParseError { reason: Refusal, word: Text, at: Size }

pub type Refusal =
  | unknown_word
  // The word is known, but makes no sense where it stands.
  | unexpected_word
  | incomplete
  | impossible_date
  | huge_number
  | too_many_clauses

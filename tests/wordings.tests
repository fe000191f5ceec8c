// Wordings that are refused because they have two meanings, and those beside them that are read.

import datephrase { Refusal, evaluate, parse }
import /src/helpers { office }

// Today is Wednesday, May 12, 2027.
fn answer_to(phrase: Str) -> Text { "{evaluate(parse(phrase), office("2027-05-12")).when}" }

fn refusal_of(phrase: Str) -> (Refusal, Text, Int)? {
  _ = parse(phrase) catch error { return (error.reason, error.word, error.at) }
  none
}

// A last week, month, quarter or year needs "of" or "in".
test refusal_of {
  "last month last year"           => (:unexpected_word, "last", 11)
  "the last quarter this year"     => (:unexpected_word, "this", 17)
  "the end of last week last year" => (:unexpected_word, "last", 21)
  "last month last yaer"           => (:unknown_word, "yaer", 16)
}

test answer_to {
  "last quarter of last year"   => "2026-10-01 to 2026-12-31"
  "the last week in June"       => "2027-06-24 to 2027-06-30"
  "the first quarter last year" => "2026-01-01 to 2026-03-31"
  "the last Friday next month"  => "2027-06-25"
}

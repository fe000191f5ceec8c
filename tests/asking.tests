// How tests put a phrase to the package, as a caller would.
//
// Unless a test gives other settings, today is Wednesday, May 12, 2027. Weeks start on Monday, the
// weekend is Saturday and Sunday, there are no holidays, and the future is preferred.

import datephrase { Context, Direction, Refusal, evaluate, parse }
import /src/helpers { day, office }

pub fn preferring(preference: Direction, today: Str = "2027-05-12") -> Context {
  Context { ..office(today), holidays: Set(), preference }
}

pub fn closed_on(holidays: [Str], context: Context = preferring(:future)) -> Context {
  Context { ..context, holidays: Set.of(holidays.map(holiday => day(holiday))) }
}

// Returns the answer or the error, and then each assumption, in the words that a person would see.
pub fn told(phrase: Str, context: Context = preferring(:future)) -> List<Text> {
  expression = parse(phrase)
  answer = evaluate(expression, context) catch error { return ["{error}"] }
  ["{answer.when}"] + answer.assumptions.map(assumption => "{assumption}")
}

// Returns just the answer or the error.
pub fn answer_to(phrase: Str, context: Context = preferring(:future)) -> Text {
  told(phrase, context)[0]
}

// Returns why a phrase is refused, at which word and at which byte, or none if it's read.
pub fn refusal_of(phrase: Str) -> (Refusal, Text, Int)? {
  _ = parse(phrase) catch error {
    expect phrase[error.at..].starts_with(error.word)
    return (error.reason, error.word, error.at)
  }

  none
}

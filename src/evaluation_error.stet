// The reasons why an expression may have no answer.

import time { Date }
import ./expression { max_levels }
import ./periods { Period, Range }
import ./selections { Selection }

pub type EvaluationError =
  | no_such_selection(Selection, Range)
  // A phrase such as "the week of March" doesn't say which week.
  | not_within_one(Period, Range)
  | no_business_days
  | outside_calendar
  // A span's first day would come after its last. They're given in that order.
  | runs_backward(Date, Date)
  // Only a tree that didn't come from `parse` can be too deep, or have a span inside it.
  | too_deep
  | nested_span

EvaluationError is Shown {
  fn text(self) -> Text {
    match self {
      :no_such_selection(selection, range) => "there is no {selection} in {range}"
      :not_within_one(period, range) => "{range} isn't within one {period}"
      :no_business_days => "there are no business days, as the weekend is the whole week"
      :outside_calendar => "the phrase reaches outside the years 0 to 9999"
      :runs_backward(first, last) => "the span would run backward, from {first} to {last}"
      :too_deep => "an expression may have at most {max_levels} levels"
      :nested_span => "a span can't be part of another expression"
    }
  }
}

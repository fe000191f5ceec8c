// The reasons why an expression may have no answer.

import ./expression { max_levels }
import ./periods { Period, Range }
import ./selections { Selection }

pub type EvaluationError =
  | no_such_selection(Selection, Range)
  // A phrase such as "the week of March" doesn't say which week.
  | not_within_one(Period, Range)
  | no_business_days
  | outside_calendar
  // Only a tree that didn't come from `parse` can be too deep.
  | too_deep

EvaluationError is Shown {
  fn text(self) -> Text {
    match self {
      :no_such_selection(selection, range) => "there is no {selection} in {range}"
      :not_within_one(period, range) => "{range} isn't within one {period}"
      :no_business_days => "there are no business days, as the weekend is the whole week"
      :outside_calendar => "the phrase reaches outside the years 0 to 9999"
      :too_deep => "an expression may have at most {max_levels} levels"
    }
  }
}

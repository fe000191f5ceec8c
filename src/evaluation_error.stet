// The reasons why an expression may have no answer.

import ./periods { Period, Range }
import ./selections { Selection }

pub type EvaluationError =
  | no_such_selection(Selection, Range)
  // A phrase such as "the week of March" doesn't say which week.
  | not_within_one(Period, Range)
  | no_business_days
  | outside_calendar
  // Only a tree that didn't come from `parse` can be too deep.
  | too_deep

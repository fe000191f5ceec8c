// The reasons why an expression may have no answer.

import ./periods { Period, Range }

pub type EvaluationError =
  // A phrase such as "the week of March" doesn't say which week.
  | not_within_one(Period, Range)
  | no_business_days
  | outside_calendar

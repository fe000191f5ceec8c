// Reads English phrases such as "the second Friday of next month" into an expression, and evaluates
// it against a date that the caller supplies.

pub module

must only panic explicitly

import ./src/periods

pub type Period = periods.Period
pub type Range = periods.Range
pub type Weekday = periods.Weekday

// Reads English phrases such as "the second Friday of next month" into an expression, and evaluates
// it against a date that the caller supplies.

pub module

must only panic explicitly

import ./src/context
import ./src/counting
import ./src/periods

pub type Context = context.Context
pub type DayKind = counting.DayKind
pub type Direction = context.Direction
pub type Period = periods.Period
pub type Range = periods.Range
pub type Weekday = periods.Weekday

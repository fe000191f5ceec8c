// What the caller supplies when an expression is evaluated.

import time { Date }
import ./periods { Weekday }

pub type Direction = past | future

// No field has a default, since each one differs from place to place.
pub data Context {
  today: Date,
  week_start: Weekday,
  weekend: Set<Weekday>,
  holidays: Set<Date>,
  // Which way to look when a phrase doesn't say, as with "Friday" or "March 5".
  preference: Direction,
}

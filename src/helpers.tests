import time { Date }
import ./context { Context }
import ./periods { Range }

pub fn day(text: Str) -> Date { Date.parse(text) else panic("the test has a bad date") }

pub fn days(first: Str, last: Str) -> Range { Range { first: day(first), last: day(last) } }

// An office that's closed on Saturdays, Sundays and three holidays, and looks to the future.
pub fn office(today: Str = "2027-01-06") -> Context {
  Context {
    today: day(today),
    week_start: :monday,
    weekend: Set.of([:saturday, :sunday]),
    holidays: Set.of([day("2026-12-25"), day("2027-01-01"), day("2027-01-18")]),
    preference: :future,
  }
}

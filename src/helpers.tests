import time { Date }
import ./periods { Range }

pub fn day(text: Str) -> Date { Date.parse(text) else panic("the test has a bad date") }

pub fn days(first: Str, last: Str) -> Range { Range { first: day(first), last: day(last) } }

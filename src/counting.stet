// Counts days of one kind, such as Fridays or business days. Selections and offsets both use this.

import time { Date, DayNumber }
import ./context { Context, Direction }
import ./periods { Range, Weekday, first_day_number, last_day_number, weekday_of }

pub type Count = Int where it >= 1
pub type DayKind = calendar | business | weekday(Weekday)
pub type Edge = start | end

fn DayKind.includes(self, date: Date, context: Context) -> Bool {
  claim result == is_of_kind(date, self, context)

  match self {
    :calendar => true
    :business => not context.weekend.has(weekday_of(date)) and not context.holidays.has(date)
    :weekday(weekday) => weekday_of(date) == weekday
  }
}

// Returns the nth day of a kind in a range, counting from one of its edges, or none if it has
// fewer.
pub fn nth_day(kind: DayKind, n: Count, edge: Edge, range: Range, context: Context) -> Date? {
  spec first = range.first.day_number()
  spec last = range.last.day_number()

  claim terminates
  claim (result is none) == (tally(kind, first, last, context) < n)
  claim if result is some(date) { range.has(date) and is_of_kind(date, kind, context) }
  claim if result is some(date) {
    match edge {
      :start => tally(kind, first, date.day_number(), context) == n
      :end => tally(kind, date.day_number(), last, context) == n
    }
  }

  start = range.first.day_number()
  end = range.last.day_number()
  var found = 0
  for passed in 0..end - start + 1 {
    invariant found < n
    invariant found == match edge {
      :start => tally(kind, first, first + passed - 1, context)
      :end => tally(kind, last - passed + 1, last, context)
    }

    date = Date.from_day_number(if edge == :start { start + passed } else { end - passed })
    if kind.includes(date, context) { found += 1 }
    if found == n {
      proof tally_splits(kind, first, date.day_number(), last, context)
      proof tally_splits(kind, first, date.day_number() - 1, last, context)
      return date
    }
  }

  none
}

// Returns the earliest through the latest of the first n days of a kind, counting from one of a
// range's edges, or none if it has fewer.
pub fn run_of_days(kind: DayKind, n: Count, edge: Edge, range: Range, context: Context) -> Range? {
  claim match result {
    none => tally(kind, range.first.day_number(), range.last.day_number(), context) < n
    some(run) => is_run(run, kind, n, edge, range, context)
  }

  outermost = try nth_day(kind, 1, edge, range, context)
  innermost = try nth_day(kind, n, edge, range, context)

  // Nothing of the kind comes before the outermost day, so the count is the same from there.
  spec (first, last) = (range.first.day_number(), range.last.day_number())
  spec (outer, inner) = (outermost.day_number(), innermost.day_number())
  proof {
    if edge == :start {
      tally_splits(kind, first, outer - 1, outer, context)
      if inner < outer { tally_splits(kind, first, inner, outer - 1, context) }
    } else {
      tally_splits(kind, outer, outer, last, context)
      if inner > outer { tally_splits(kind, outer + 1, inner - 1, last, context) }
    }
  }

  match edge {
    :start => Range { first: outermost, last: innermost }
    :end => Range { first: innermost, last: outermost }
  }
}

// Returns the nth day of a kind before or after `date`, which isn't counted itself. Returns none if
// the calendar ends first.
pub fn nth_day_from(
  date: Date,
  kind: DayKind,
  n: Count,
  direction: Direction,
  context: Context,
) -> Date? {
  claim if result is some(found) { is_nth_from(found, date, kind, n, direction, context) }
  claim (result is none) == (days_left(date, kind, direction, context) < n)

  match direction {
    :future => {
      ahead = Range { first: try date.plus_days(1), last: Date { year: 9999, month: 12, day: 31 } }
      nth_day(kind, n, :start, ahead, context)
    }
    :past => {
      behind = Range { first: Date { year: 0, month: 1, day: 1 }, last: try date.plus_days(-1) }
      nth_day(kind, n, :end, behind, context)
    }
  }
}

// The claims are written in terms of these definitions, which are never compiled.

pub spec fn is_of_kind(date: Date, kind: DayKind, context: Context) -> Bool {
  is_day_off = context.holidays.has(date) or context.weekend.has(weekday_of(date))
  kind == :calendar or kind == :business and not is_day_off or kind == :weekday(weekday_of(date))
}

// How many days of a kind there are from one day number to another, including both.
pub spec fn tally(kind: DayKind, first: Int, last: Int, context: Context) -> Int {
  range_list(first, last + 1).count(number => {
    first_day_number <= number <= last_day_number
      and is_of_kind(Date.from_day_number(number), kind, context)
  })
}

pub spec fn is_nth_from(
  found: Date,
  date: Date,
  kind: DayKind,
  n: Int,
  direction: Direction,
  context: Context,
) -> Bool {
  is_of_kind(found, kind, context)
    and n == match direction {
      :future => tally(kind, date.day_number() + 1, found.day_number(), context)
      :past => tally(kind, found.day_number(), date.day_number() - 1, context)
    }
}

// Whether `run` has n days of a kind, starts and ends on one, and leaves none at the range's edge.
pub spec fn is_run(
  run: Range,
  kind: DayKind,
  n: Int,
  edge: Edge,
  range: Range,
  context: Context,
) -> Bool {
  range.covers(run)
    and tally(kind, run.first.day_number(), run.last.day_number(), context) == n
    and is_of_kind(run.first, kind, context)
    and is_of_kind(run.last, kind, context)
    and 0 == match edge {
      :start => tally(kind, range.first.day_number(), run.first.day_number() - 1, context)
      :end => tally(kind, run.last.day_number() + 1, range.last.day_number(), context)
    }
}

// How many days of a kind the calendar has on one side of a date.
pub spec fn days_left(date: Date, kind: DayKind, direction: Direction, context: Context) -> Int {
  match direction {
    :future => tally(kind, date.day_number() + 1, last_day_number, context)
    :past => tally(kind, first_day_number, date.day_number() - 1, context)
  }
}

proof fn tally_splits(kind: DayKind, first: Int, middle: Int, last: Int, context: Context) {
  require first - 1 <= middle <= last
  claim tally(kind, first, last, context)
    == tally(kind, first, middle, context) + tally(kind, middle + 1, last, context)
}

// Offsets move away from a date or a range, as in "3 days before" or "the week after".

import time { Date }
import ./answer { Assumption, When, note_days_off, note_period }
import ./context { Context, Direction }
import ./counting { days_left, is_nth_from, nth_day_from }
import ./evaluation_error { EvaluationError }
import ./periods { Period, Range, Weekday, first_day_number, last_day_number, month_index }
import ./selections { Step }

pub type Amount = Int where it >= 0
pub data Distance { amount: Amount, unit: Step, direction: Direction }
pub type Relation = last | this | next

pub type Offset =
  | by(Distance)
  // The whole period that holds the starting point, or the one before or after that.
  | to_period(Relation, Period)

pub fn Offset.apply(self, base: When, context: Context, edit assumed: Set<Assumption>) -> When
    fails EvaluationError {
  claim if succeeds { result == @meaning(base, context) }
  claim if fails error { @meaning(base, context) fails error }

  match self {
    :by(distance) => {
      start = starting_point(base, distance.direction, edit assumed)
      :date(distance.travel(start, context, edit assumed))
    }
    :to_period(relation, period) => {
      (start, ahead) = match relation {
        :last => (starting_point(base, :past, edit assumed), i8(-1))
        :this => (base.days().first, i8(0))
        :next => (starting_point(base, :future, edit assumed), i8(1))
      }

      range = period.around(start, ahead, context.week_start) else fail :outside_calendar
      if relation == :this and not range.covers(base.days()) {
        fail :not_within_one(period, base.days())
      }

      note_period(edit assumed, period, context)
      :range(range)
    }
  }
}

// An offset leaves a range by the edge that faces its direction.
fn starting_point(base: When, direction: Direction, edit assumed: Set<Assumption>) -> Date {
  edge = if direction == :past { base.days().first } else { base.days().last }
  if base is :range(_) { assumed.add(:counted_from(edge)) }
  edge
}

// Returns the date that's this far from `start`, and records the assumptions behind it.
pub fn Distance.travel(self, start: Date, context: Context, edit assumed: Set<Assumption>) -> Date
    fails EvaluationError {
  claim if succeeds { @end_from(start, context) == result }
  claim fails == (@end_from(start, context) is none)
  claim if fails error { @meaning(start, context) fails error }

  end = @end_from(start, context) else {
    is_never_open = Weekday.all.all(weekday => context.weekend.has(weekday))
    fail if @unit == :day(:business) and is_never_open {
      :no_business_days
    } else {
      :outside_calendar
    }
  }

  match @unit {
    :day(:business) => if days_passed(start, end) is some(passed) {
      note_days_off(edit assumed, passed, context)
    }
    :period(:month | :quarter | :year) => if end.day != start.day {
      assumed.add(:used_end_of_short_month(end))
    }
    :day(:calendar | :weekday(_)) | :period(:week) => {}
    :run(_) => never
  }

  end
}

// Returns none if the calendar ends first.
fn Distance.end_from(self, start: Date, context: Context) -> Date? {
  spec signed = if @direction == :past { -@amount } else { @amount }

  claim if @unit is :day(kind) and kind != :calendar and @amount > 0 {
    match result {
      some(end) => is_nth_from(end, start, kind, @amount, @direction, context)
      none => days_left(start, kind, @direction, context) < @amount
    }
  }

  claim match @unit {
    :day(:calendar) => is_days_from(result, start, signed)
    :period(:week) => is_days_from(result, start, 7 * signed)
    :period(:month) => is_months_from(result, start, signed)
    :period(:quarter) => is_months_from(result, start, 3 * signed)
    :period(:year) => is_months_from(result, start, 12 * signed)
    :day(:business | :weekday(_)) => @amount > 0 or result == start
    :run(_) => false
  }

  if @amount == 0 { return start }
  steps = if @direction == :past { -@amount } else { @amount }
  match @unit {
    :day(:calendar) => start.plus_days(steps)
    :day(kind) => nth_day_from(start, kind, @amount, @direction, context)
    :period(period) => match period.length_in_months() {
      some(length) => start.plus_months(try steps.checked_mul(length))
      none => start.plus_days(try steps.checked_mul(7))
    }
    :run(_) => never
  }
}

// Returns the days from `start` to `end`, in either order, without `start` itself. That's none if
// they're the same day.
pub fn days_passed(start: Date, end: Date) -> Range? {
  claim (result is none) == (start == end)
  claim if result is some(range) {
    every day: Date { range.has(day) == (start < day <= end or end <= day < start) }
  }

  if end.day_number() > start.day_number() {
    Range { first: try start.plus_days(1), last: end }
  } else if end.day_number() < start.day_number() {
    Range { first: end, last: try start.plus_days(-1) }
  } else {
    none
  }
}

// What an offset from `base` stands for. `Period.around` claims which days a period has.
pub spec fn Offset.meaning(self, base: When, context: Context) -> When fails EvaluationError {
  Range { first, last } = base.days()
  match self {
    :by(distance) =>
      :date(distance.meaning(if distance.direction == :past { first } else { last }, context))
    :to_period(:last, period) =>
      :range(period.around(first, -1, context.week_start) else fail :outside_calendar)
    :to_period(:next, period) =>
      :range(period.around(last, 1, context.week_start) else fail :outside_calendar)
    :to_period(:this, period) => {
      whole = period.around(first, 0, context.week_start) else fail :outside_calendar
      if period.number_of(first, context.week_start) != period.number_of(last, context.week_start) {
        fail :not_within_one(period, base.days())
      }

      :range(whole)
    }
  }
}

// Where a distance leads. `end_from` claims which day that is.
pub spec fn Distance.meaning(self, start: Date, context: Context) -> Date fails EvaluationError {
  if @end_from(start, context) is some(end) { return end }
  is_never_open = every weekday: Weekday { context.weekend.has(weekday) }
  fail if @unit == :day(:business) and is_never_open {
    :no_business_days
  } else {
    :outside_calendar
  }
}

spec fn is_days_from(found: Date?, start: Date, count: Int) -> Bool {
  end = found else return not (first_day_number <= start.day_number() + count <= last_day_number)
  end.day_number() == start.day_number() + count
}

// The day of the month stays the same, unless the new month is too short for it.
spec fn is_months_from(found: Date?, start: Date, count: Int) -> Bool {
  end = found else return not (0 <= month_index(start) + count < 120_000)
  month_index(end) == month_index(start) + count
    and end.day == min(start.day, time.days_in_month(end.year, end.month))
}

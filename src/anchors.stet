// Anchors are where a phrase starts from, such as "today", "next Friday" or "the last 30 days".

import time { Date }
import ./answer { Assumption, When, note_period }
import ./context { Context, Direction }
import ./counting { Count }
import ./evaluation_error { EvaluationError }
import ./names { Name }
import ./offsets { Distance, Relation, days_passed }
import ./periods { Period, Range, months }
import ./selections { Unit }

pub type Anchor =
  | today
  | date(Date)
  | year(time.Year)
  // "This Friday", "next March" or "last Q3".
  | named(Relation, Name)
  // "Friday" or "March" alone, which the caller's preference settles.
  | open(Name)
  // "The last 30 days" or "the next 2 weeks".
  | rolling(Direction, Count, Unit)
  // "Month to date".
  | to_date(Period)

// With `skips_current`, an open name passes over the occurrence that holds today.
pub fn Anchor.locate(
  self,
  context: Context,
  skips_current: Bool,
  edit assumed: Set<Assumption>,
) -> When fails EvaluationError {
  today = context.today
  if self is :named(_, name) | :open(name) {
    if name is :quarter(_) { note_period(edit assumed, :quarter, context) }
    if name is :any(period) { note_period(edit assumed, period, context) }
  }

  found: When? = match self {
    :today => :date(today)
    :date(date) => :date(date)
    :year(year) => months(year * 12, 12).map(range => When.range(range))
    :named(:this, name) => current(name, context, edit assumed)
    :named(:last, name) => {
      assumed.add(:took_nearest(:past))
      name.beyond(today, :past, context.week_start)
    }
    :named(:next, name) => {
      assumed.add(:took_nearest(:future))
      name.beyond(today, :future, context.week_start)
    }
    :open(name) => {
      assumed.add(:preferred(context.preference))
      if skips_current {
        name.beyond(today, context.preference, context.week_start)
      } else {
        name.nearest(today, context.preference, context.week_start)
      }
    }
    :rolling(direction, amount, unit) => {
      assumed.add(:rolling_range_omits_today)
      end = Distance { amount, unit, direction }.travel(today, context, edit assumed)
      :range(days_passed(today, end) else panic("a distance of 1 or more leaves today"))
    }
    :to_date(period) => {
      note_period(edit assumed, period, context)
      whole = period.around(today, 0, context.week_start)
      whole.map(range => When.range(Range { first: range.first, last: today }))
    }
  }

  found else fail :outside_calendar
}

// Finds a weekday in today's week, and a month or a quarter in today's year.
fn current(name: Name, context: Context, edit assumed: Set<Assumption>) -> When? {
  period: Period = match name {
    :weekday(_) => :week
    :month(_) | :quarter(_) => :year
    :any(period) => period
  }

  assumed.add(:took_from_current(period))
  note_period(edit assumed, period, context)
  range = try period.around(context.today, 0, context.week_start)
  name.nearest(range.first, :future, context.week_start)
}

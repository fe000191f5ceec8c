// Anchors are where a phrase starts from, such as "today", "next Friday" or "the last 30 days".

import time { Date }
import ./answer { Assumption, When, note_period }
import ./context { Context, Direction }
import ./counting { Count }
import ./evaluation_error { EvaluationError }
import ./names { Name }
import ./offsets { Distance, Relation, days_passed }
import ./periods { Period, Range, months }
import ./selections { Step }

pub type Anchor =
  | today
  | date(Date)
  | year(time.Year)
  // "This Friday", "next March" or "last Q3".
  | named(Relation, Name)
  // "Friday" or "March" alone, which the caller's preference settles.
  | open(Name)
  // "The last 30 days" or "the next 2 weeks".
  | rolling(Direction, Count, Step)
  // "Month to date".
  | to_date(Period)

// With `skips_current`, an open name passes over the occurrence that holds today.
pub fn Anchor.locate(
  self,
  context: Context,
  skips_current: Bool,
  edit assumed: Set<Assumption>,
) -> When fails EvaluationError {
  claim never panics
  claim if succeeds { result == @meaning(context, skips_current) }
  claim if fails error { @meaning(context, skips_current) fails error }

  today = context.today
  if self is :named(_, name) | :open(name) {
    if name is :quarter(_) { note_period(edit assumed, :quarter, context) }
    if name is :any(period) { note_period(edit assumed, period, context) }
  }

  found: When? = match self {
    :today => :date(today)
    :date(date) => :date(date)
    :year(year) => months(year * 12, 12).map(range => When.range(range))
    :named(:this, name) => current(name, context, edit assumed)
    :named(:last, name) => {
      assumed.add(:took_nearest(:past))
      name.beyond(today, :past, context.week_start)
    }
    :named(:next, name) => {
      assumed.add(:took_nearest(:future))
      name.beyond(today, :future, context.week_start)
    }
    :open(name) => {
      assumed.add(:preferred(context.preference))
      if skips_current {
        name.beyond(today, context.preference, context.week_start)
      } else {
        name.nearest(today, context.preference, context.week_start)
      }
    }
    :rolling(direction, amount, unit) => {
      assumed.add(:rolling_range_omits_today)
      end = Distance { amount, unit, direction }.travel(today, context, edit assumed)
      :range(days_passed(today, end) else panic("a distance of 1 or more leaves today"))
    }
    :to_date(period) => {
      note_period(edit assumed, period, context)
      whole = period.around(today, 0, context.week_start)
      whole.map(range => When.range(Range { first: range.first, last: today }))
    }
  }

  found else fail :outside_calendar
}

// Finds a weekday in today's week, and a month or a quarter in today's year.
fn current(name: Name, context: Context, edit assumed: Set<Assumption>) -> When? {
  spec cycle = cycle_of(name)
  spec this_cycle = cycle.number_of(context.today, context.week_start)

  // "This Friday" is never in another week, nor "this March" in another year.
  claim (result is not none) == cycle.is_in_calendar(this_cycle, context.week_start)
  claim if result is some(found) {
    cycle.number_of(found.days().first, context.week_start) == this_cycle
  }

  period = name.cycle()
  assumed.add(:took_from_current(period))
  note_period(edit assumed, period, context)
  range = try period.around(context.today, 0, context.week_start)
  prove if period == :year { range.first.month == 1 }
  name.nearest(range.first, :future, context.week_start)
}

// What an anchor stands for. Each function that this calls claims exactly which days it returns.
pub spec fn Anchor.meaning(self, context: Context, skips_current: Bool) -> When
    fails EvaluationError {
  Context { today, week_start, preference, .. } = context
  found: When? = match self {
    :today => :date(today)
    :date(date) => :date(date)
    :year(year) => :range(Range {
      first: Date { year, month: 1, day: 1 },
      last: Date { year, month: 12, day: 31 },
    })
    :named(:this, name) => {
      cycle = cycle_of(name).around(today, 0, week_start) else fail :outside_calendar
      name.nearest(cycle.first, :future, week_start)
    }
    :named(:last, name) => name.beyond(today, :past, week_start)
    :named(:next, name) => name.beyond(today, :future, week_start)
    :open(name) if skips_current => name.beyond(today, preference, week_start)
    :open(name) => name.nearest(today, preference, week_start)
    :rolling(direction, amount, unit) => {
      end = Distance { amount, unit, direction }.meaning(today, context)
      :range(days_passed(today, end) else fail :outside_calendar)
    }
    :to_date(period) => {
      whole = period.around(today, 0, week_start) else fail :outside_calendar
      :range(Range { first: whole.first, last: today })
    }
  }

  found else fail :outside_calendar
}

// The period in which a name occurs once.
spec fn cycle_of(name: Name) -> Period {
  if name is :any(period) { period } else if name is :weekday(_) { :week } else { :year }
}

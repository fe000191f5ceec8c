// Selections pick one part of a range, such as its second Friday, its last day or its first 10
// days.

import json { Json }
import time { Date }
import ./answer { Assumption, When, note_days_off, note_period }
import ./context { Context }
import ./counting { Count, DayKind, Edge, is_of_kind, is_run, nth_day, run_of_days, tally }
import ./evaluation_error { EvaluationError }
import ./periods { Period, Range, month_index, months, seven_days }
import ./vocabulary { ordinal_suffix }

// What a run is counted in.
pub type Measure = days | business_days | weeks

pub type Unit =
  | day(DayKind)
  | period(Period)
  // A selection with this unit keeps all that it counts, so position 10 is "the first 10 days".
  | run(Measure)

// What a distance is counted in.
pub type Step = Unit where it is not :run(_)

pub data Selection { position: Count, unit: Unit, counted_from: Edge }

pub Selection is Json

Selection is Shown {
  fn text(self) -> Text {
    ordinal = "{@position}" + ordinal_suffix("{@position}")
    place = match @counted_from {
      :start => ordinal
      :end => if @position == 1 { "last" } else { "{ordinal} to last" }
    }

    match @unit {
      :day(:calendar) => "{place} day"
      :day(:business) => "{place} business day"
      :day(:weekday(weekday)) => "{place} {weekday.title()}"
      :period(period) => "{place} whole {period}"
      :run(:days) => "run of {@position.with_noun("day")}"
      :run(:business_days) => "run of {@position.with_noun("business day")}"
      :run(:weeks) => "run of {@position.with_noun("week")}"
    }
  }
}

// Returns the part of `base` that's selected, and records the assumptions behind it.
internal fn Selection.apply(
  self,
  base: When,
  context: Context,
  edit assumed: Set<Assumption>,
) -> When fails EvaluationError {
  range = base.days()
  picked = @pick(range, context)
  @explain(range, picked, context, edit assumed)
  picked else fail :no_such_selection(self, range)
}

// Returns the part of `range` that's selected, or none if it has no such part.
pub fn Selection.pick(self, range: Range, context: Context) -> When? {
  spec first = range.first.day_number()
  spec last = range.last.day_number()

  claim if result is some(picked) { range.covers(picked.days()) }
  claim if @unit is :day(kind) {
    match result {
      none => tally(kind, first, last, context) < @position
      some(:range(_)) => false
      some(:date(date)) => is_of_kind(date, kind, context)
        and @position == match @counted_from {
          :start => tally(kind, first, date.day_number(), context)
          :end => tally(kind, date.day_number(), last, context)
        }
    }
  }

  // Weeks are blocks of seven days.
  claim if @unit == :period(:week) {
    match result {
      none => last - first + 1 < 7 * @position
      some(:date(_)) => false
      some(:range(week)) => week.last.day_number() == week.first.day_number() + 6
        and 7 * @position == match @counted_from {
          :start => week.last.day_number() - first + 1
          :end => last - week.first.day_number() + 1
        }
    }
  }

  claim if @unit is :period(period) and period != :week {
    (lowest, highest) = whole_periods(period, range)
    wanted = if @counted_from == :start { lowest + @position - 1 } else { highest - @position + 1 }
    match result {
      none => highest - lowest + 1 < @position
      some(:date(_)) => false
      some(:range(part)) => period.is_numbered(part, wanted, context.week_start)
    }
  }

  claim if @unit is :run(measure) {
    kind: DayKind = if measure == :business_days { :business } else { :calendar }
    wanted = if measure == :weeks { 7 * @position } else { @position }
    match result {
      none => tally(kind, first, last, context) < wanted
      some(:date(_)) => false
      some(:range(run)) => is_run(run, kind, wanted, @counted_from, range, context)
    }
  }

  match @unit {
    :day(kind) => :date(try nth_day(kind, @position, @counted_from, range, context))
    :period(period) => {
      part = try nth_period(period, @position, @counted_from, range)
      if range.covers(part) { :range(part) } else { none }
    }
    :run(:days) => :range(try run_of_days(:calendar, @position, @counted_from, range, context))
    :run(:business_days) =>
      :range(try run_of_days(:business, @position, @counted_from, range, context))
    :run(:weeks) => :range(
      try run_of_days(:calendar, try @position.checked_mul(7), @counted_from, range, context)
    )
  }
}

// Returns the last part that a count from the selection's edge can come to, such as the fourth
// Friday of a month that has no fifth. Returns none if the range has no such parts at all.
//
// A run of any length starts its count on the same day, and that day alone decides whether it's on
// the far side of today. So a run of one stands for the longest.
pub fn Selection.furthest(self, range: Range, context: Context) -> When? {
  spec first = range.first.day_number()
  spec last = range.last.day_number()

  claim if @unit is :day(kind) {
    match result {
      none => tally(kind, first, last, context) == 0
      some(:range(_)) => false
      some(:date(date)) => range.has(date)
        and is_of_kind(date, kind, context)
        and 1 == match @counted_from {
          :start => tally(kind, date.day_number(), last, context)
          :end => tally(kind, first, date.day_number(), context)
        }
    }
  }

  if @unit is :run(_) {
    return Selection { ..self, position: 1 }.pick(range, context)
  }

  // Blocks of seven days fall differently from each edge, so they have to be counted.
  if @unit == :period(:week) {
    weeks = try Count.of((range.last.day_number() - range.first.day_number() + 1) / 7)
    return Selection { ..self, position: weeks }.pick(range, context)
  }

  other_edge: Edge = if @counted_from == :start { :end } else { :start }
  Selection { position: 1, unit: @unit, counted_from: other_edge }.pick(range, context)
}

// Records the assumptions behind what `pick` returned.
pub fn Selection.explain(
  self,
  range: Range,
  picked: When?,
  context: Context,
  edit assumed: Set<Assumption>,
) {
  require if picked is some(when) { range.covers(when.days()) }

  match @unit {
    :day(:business) | :run(:business_days) => {
      // The search for a day that's missing goes through the whole range.
      reached = picked?.days() else range
      counted = match @counted_from {
        :start => Range { first: range.first, last: reached.last }
        :end => Range { first: reached.first, last: range.last }
      }

      note_days_off(edit assumed, counted, context)
    }
    :period(:week) | :run(:weeks) => assumed.add(:weeks_are_seven_day_blocks)
    :period(period) => {
      note_period(edit assumed, period, context)
      if cuts_through(period, @counted_from, range, context) {
        assumed.add(:only_whole_counted(period))
      }
    }
    :day(:calendar | :weekday(_)) | :run(:days) => {}
  }
}

// Whether one edge of a range falls partway through a period.
fn cuts_through(period: Period, edge: Edge, range: Range, context: Context) -> Bool {
  match edge {
    :start => period.around(range.first, 0, context.week_start)?.first != range.first
    :end => period.around(range.last, 0, context.week_start)?.last != range.last
  }
}

// Counts whole periods inward from one edge of a range. The result may pass the other edge.
fn nth_period(period: Period, n: Count, edge: Edge, range: Range) -> Range? {
  spec lowest = whole_periods(period, range).0
  spec highest = whole_periods(period, range).1
  spec wanted = if edge == :start { lowest + n - 1 } else { highest - n + 1 }

  claim if period != :week and result is some(part) { period.is_numbered(part, wanted, :monday) }

  // A range has fewer periods than days, and stopping here keeps the products below small.
  if n - 1 > range.last.day_number() - range.first.day_number() { return none }

  length = period.length_in_months() else return match edge {
    :start => seven_days(range.first, 7 * (n - 1))
    :end => seven_days(range.last, 1 - 7 * n)
  }

  match edge {
    :start => {
      first_whole_month = month_index(range.first) + Int(range.first.day > 1)

      // Rounding up gives the first whole period.
      prove first_whole_month.ceil_div(length) == lowest
      months((first_whole_month.ceil_div(length) + n - 1) * length, length)
    }
    :end => {
      after_whole_months = month_index(range.last) + Int(range.last == range.last.with_day(31))

      // Rounding down gives the period after the last whole one.
      prove after_whole_months / length == highest + 1
      months((after_whole_months / length - n) * length, length)
    }
  }
}

// The numbers of the first and last months, quarters or years that are wholly in a range.
spec fn whole_periods(period: Period, range: Range) -> (Int, Int) {
  Range { first, last } = range
  starts_one = first.day == 1
    and (period == :month or first.month == 1 or period == :quarter and first.month is 4 | 7 | 10)
  ends_one = last.day == time.days_in_month(last.year, last.month)
    and (period == :month or last.month == 12 or period == :quarter and last.month is 3 | 6 | 9)

  // The week's start makes no difference to these periods.
  lowest = period.number_of(first, :monday) + Int(not starts_one)
  highest = period.number_of(last, :monday) - Int(not ends_one)
  (lowest, highest)
}

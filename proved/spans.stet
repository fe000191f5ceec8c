// A span includes both its ends, never runs backward, and isn't on the wrong side of today if each
// side could follow the other. These are rules 8 and 9 of NOTES.md.

import time { Date }
import /datephrase { Context, Direction, Expression, Range, Weekday, evaluate }
import /src/expression { max_levels }
import /src/meaning { gives_way, meaning, meaning_alone, reading }
import /src/names { is_behind }
import /src/periods { weekday_of }
import /src/shapes { is_left_open, is_near_today, is_same_place, may_follow, period_left_open }
import /src/span_rules { meaning_after, span_as_preferred }

// Whether a span has just the days from `first` through `last`, or else fails with both of them
// because it would run backward.
spec fn runs_between(span: Expression, context: Context, first: Date, last: Date) -> Bool {
  if first <= last {
    evaluate(span, context) returns answer
      and answer.when is :range(range)
      and range.first == first
      and range.last == last
  } else {
    evaluate(span, context) fails :runs_backward(from, to) and from == first and to == last
  }
}

// Where no rule chooses for a side, a span includes the first day of one and the last day of the
// other, and they're never swapped.
pub proof fn a_span_includes_both_ends(start: Expression, end: Expression, context: Context) {
  require start.levels() < max_levels and start is not :span(_, _)
  require end.levels() < max_levels and end is not :span(_, _)
  require not is_left_open(start) and not is_near_today(start)
  require not is_left_open(end) and not is_near_today(end)

  claim if evaluate(start, context) returns from and evaluate(end, context) returns to {
    runs_between(:span(start, end), context, from.when.days().first, to.when.days().last)
  }

  // Neither side follows the other.
  a_span_goes_by_the_preference(start, end, context)
}

// Unless just one side could follow the other, a span goes by the caller's preference.
proof fn a_span_goes_by_the_preference(start: Expression, end: Expression, context: Context) {
  require may_follow(start, end) == may_follow(end, start)

  claim if span_as_preferred(start, end, context) returns range {
    meaning(:span(start, end), context) returns when and when == :range(range)
  }

  claim if span_as_preferred(start, end, context) fails error {
    meaning(:span(start, end), context) fails error
  }
}

// "Since A" runs from the A of someone who prefers the past, whatever the caller prefers.
pub proof fn since_looks_back(start: Expression, context: Context) {
  require start.levels() < max_levels and start is not :span(_, _)

  claim if evaluate(start, Context { ..context, preference: :past }) returns from {
    runs_between(:span(start, :anchor(:today)), context, from.when.days().first, context.today)
  }

  a_span_goes_by_the_preference(start, :anchor(:today), context)
}

// "Until B" runs to the B of someone who prefers the future.
pub proof fn until_looks_ahead(end: Expression, context: Context) {
  require end.levels() < max_levels and end is not :span(_, _)

  claim if evaluate(end, Context { ..context, preference: :future }) returns to {
    runs_between(:span(:anchor(:today), end), context, context.today, to.when.days().last)
  }

  a_span_goes_by_the_preference(:anchor(:today), end, context)
}

// If each side could follow the other, the span is never wholly on the wrong side of today.
pub proof fn an_open_span_is_never_behind(start: Expression, end: Expression, context: Context) {
  claim if may_follow(start, end)
      and may_follow(end, start)
      and evaluate(:span(start, end), context) returns answer {
    match context.preference {
      :past => answer.when.days().first <= context.today
      :future => answer.when.days().last >= context.today
    }
  }

  if may_follow(start, end)
      and may_follow(end, start)
      and evaluate(:span(start, end), context) returns answer {
    prove span_as_preferred(start, end, context) returns range and answer.when == :range(range)
    both_open_is_never_behind(start, end, context)
  }
}

proof fn both_open_is_never_behind(start: Expression, end: Expression, context: Context) {
  require may_follow(start, end) and may_follow(end, start)
  claim if span_as_preferred(start, end, context) returns range {
    not is_behind(:range(range), context.today, context.preference)
  }

  an_open_side_is_never_behind(if context.preference == :past { start } else { end }, context)
}

proof fn an_open_side_is_never_behind(side: Expression, context: Context) {
  require period_left_open(side) is not none
  claim if meaning_alone(side, context) returns when {
    not is_behind(when, context.today, context.preference)
  }

  a_name_that_gave_way_is_not_behind(side, context)
}

proof fn a_name_that_gave_way_is_not_behind(side: Expression, context: Context) {
  require is_left_open(side)
  claim if reading(side, context, skips_current: true) returns when {
    not is_behind(when, context.today, context.preference) and not when.days().has(context.today)
  }

  if side is :selection(_, inner) { a_name_that_gave_way_is_not_behind(inner, context) }
}

spec fn open_weekday(weekday: Weekday) -> Expression { :anchor(:open(:weekday(weekday))) }

// "Monday to Friday" starts on a Monday, ends on the first Friday after it, and is never wholly on
// the wrong side of today. Likewise for any weekdays, even the same one twice.
pub proof fn weekdays_span_at_most_a_week(from: Weekday, to: Weekday, context: Context) {
  spec span = Expression.span(open_weekday(from), open_weekday(to))

  claim if evaluate(span, context) fails error { error == :outside_calendar }
  claim if evaluate(span, context) returns answer {
    Range { first, last } = answer.when.days()
    weekday_of(first) == from
      and weekday_of(last) == to
      and 1 <= last.day_number() - first.day_number() <= 7
      and not is_behind(answer.when, context.today, context.preference)
  }

  // The preference settles one weekday, and the other follows it.
  leader = if context.preference == :future { to } else { from }
  follower = if context.preference == :future { from } else { to }
  weekdays_may_follow(from, to)
  weekdays_may_follow(to, from)
  a_span_goes_by_the_preference(open_weekday(from), open_weekday(to), context)
  a_weekday_alone(leader, context)
  if meaning_alone(open_weekday(leader), context) returns :date(today) {
    preference: Direction = if context.preference == :future { :past } else { :future }
    a_weekday_that_follows(follower, leader, Context { ..context, today, preference })
  }
}

proof fn weekdays_may_follow(weekday: Weekday, other: Weekday) {
  claim may_follow(open_weekday(weekday), open_weekday(other))
  claim is_same_place(open_weekday(weekday), open_weekday(other)) == (weekday == other)
}

proof fn a_weekday_alone(weekday: Weekday, context: Context) {
  claim if meaning_alone(open_weekday(weekday), context) fails error { error == :outside_calendar }
  claim if meaning_alone(open_weekday(weekday), context) returns when {
    when is :date(date)
      and weekday_of(date) == weekday
      and not is_behind(when, context.today, context.preference)
      and (date.day_number() - context.today.day_number()).abs() < 7
  }

  // The nearest one is never on the wrong side of today.
  prove not gives_way(open_weekday(weekday), context)
}

proof fn a_weekday_that_follows(weekday: Weekday, other: Weekday, from_lead: Context) {
  require weekday_of(from_lead.today) == other

  spec lead = Range { first: from_lead.today, last: from_lead.today }

  claim if meaning_after(open_weekday(weekday), open_weekday(other), lead, from_lead) fails error {
    error == :outside_calendar
  }

  claim if meaning_after(open_weekday(weekday), open_weekday(other), lead, from_lead) returns days {
    gap = days.first.day_number() - from_lead.today.day_number()
    days.first == days.last
      and weekday_of(days.first) == weekday
      and if from_lead.preference == :past { -7 <= gap <= -1 } else { 1 <= gap <= 7 }
  }

  weekdays_may_follow(weekday, other)
  a_weekday_alone(weekday, from_lead)
}

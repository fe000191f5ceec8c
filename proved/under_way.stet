// A range that's under way isn't passed over. This is rule 12 of NOTES.md.

import /datephrase { Context, Direction, Expression, Period, Selection, evaluate }
import /src/expression { max_levels }
import /src/meaning { meaning, meaning_alone, week_as_preferred }
import /src/shapes { is_open_week, may_follow, period_left_open }

// If only one side could follow the other, a span that has today in it with one preference has
// with the other too, unless a day is missing there.
pub proof fn a_span_under_way_is_kept(
  start: Expression,
  end: Expression,
  context: Context,
  preference: Direction,
) {
  require may_follow(start, end) != may_follow(end, start)

  spec span = Expression.span(start, end)

  claim if evaluate(span, Context { ..context, preference }) returns other
      and other.when.days().has(context.today) {
    evaluate(span, context) returns answer and answer.when.days().has(context.today)
      or evaluate(span, context) fails :no_such_selection(_, _)
  }
}

// If either preference puts "May 10" or "the 10th" in this week, "the week of" it is this week. It
// fails only if the caller's own preference comes to a month that lacks the day.
pub proof fn a_week_under_way_is_kept(
  selection: Selection,
  range: Expression,
  context: Context,
  preference: Direction,
) {
  require range.levels() < max_levels - 1
  require selection.unit is :day(_) and period_left_open(range) is some(:month | :quarter | :year)

  spec day = Expression.selection(selection, range)
  spec week = Expression.offset(:to_period(:this, :week), day)

  claim if evaluate(day, Context { ..context, preference }) returns found
      and Period.week.around(found.when.days().first, 0, context.week_start) is some(this_week)
      and this_week.has(context.today) {
    if evaluate(day, context) fails :no_such_selection(_, _) {
      evaluate(week, context) fails :no_such_selection(_, _)
    } else {
      evaluate(week, context) returns answer and answer.when.days().has(context.today)
    }
  }

  the_week_of_a_day(selection, range, context)
  the_week_of_a_day(selection, range, Context { ..context, preference })
  either_preference_will_do(week, context, preference)
}

proof fn the_week_of_a_day(selection: Selection, range: Expression, context: Context) {
  require selection.unit is :day(_) and period_left_open(range) is some(:month | :quarter | :year)

  spec day = Expression.selection(selection, range)
  spec week = Expression.offset(:to_period(:this, :week), day)

  claim if meaning_alone(day, context) fails error { week_as_preferred(week, context) fails error }

  claim if meaning_alone(day, context) returns found {
    match Period.week.around(found.days().first, 0, context.week_start) {
      some(days) => week_as_preferred(week, context) returns when and when == :range(days)
      none => week_as_preferred(week, context) fails :outside_calendar
    }
  }
}

proof fn either_preference_will_do(tree: Expression, context: Context, preference: Direction) {
  require is_open_week(tree)
  claim if week_as_preferred(tree, Context { ..context, preference }) returns other
      and other.days().has(context.today) {
    if week_as_preferred(tree, context) fails :no_such_selection(_, _) {
      meaning(tree, context) fails :no_such_selection(_, _)
    } else {
      meaning(tree, context) returns when and when.days().has(context.today)
    }
  }
}

// Rules 1, 2, 8, 9, 11 and 12 of NOTES.md, as a caller of `evaluate` sees them. These claims don't
// mention src/meaning.stet, so they would catch a mistake that was made both there and in the code.
// Some take from src/span_rules.stet what a side leaves open, and which could follow the other.

import time { Date }
import ./datephrase {
  Anchor, Context, Count, DayKind, Direction, Distance, Edge, EvaluationError, Expression, Measure,
  Name, Period, Range, Relation, Selection, Weekday, When, evaluate,
}
import ./src/counting { days_left, is_nth_from, is_of_kind, tally }
import ./src/expression { max_levels }
import ./src/meaning {
  gives_way, meaning, meaning_alone, open_meaning, reading, week_as_preferred, week_meaning,
}
import ./src/names { is_behind }
import ./src/periods { first_day_number, last_day_number, weekday_of }
import ./src/shapes {
  is_left_open, is_near_today, is_open_week, is_same_place, may_follow, period_left_open,
}
import ./src/span_rules { meaning_after, span_as_preferred }

// Where the preference has no choice to make, a selection comes from the range that the rest of the
// phrase stands for. It's an error just when that range lacks it.
pub proof fn selects_from_what_follows(selection: Selection, inner: Expression, context: Context) {
  require inner.levels() < max_levels and inner is not :span(_, _)

  spec tree = Expression.selection(selection, inner)

  claim if evaluate(inner, context) returns base
      and (not is_left_open(inner)
        or inner is :anchor(_) and not base.when.days().has(context.today)) {
    match selection.pick(base.when.days(), context) {
      some(picked) => evaluate(tree, context).when == picked
      none =>
        evaluate(tree, context) fails :no_such_selection(_, range) and range == base.when.days()
    }
  }
}

// If the nearest March has the day, on the preferred side of today, that's the answer.
pub proof fn a_day_that_is_there_is_given(selection: Selection, name: Name, context: Context) {
  spec inner = Expression.anchor(:open(name))

  claim if evaluate(inner, context) returns base
      and selection.pick(base.when.days(), context) is some(picked)
      and not is_behind(picked, context.today, context.preference) {
    evaluate(:selection(selection, inner), context).when == picked
  }

  an_open_name_is_its_nearest(name, context)
}

// With the future preferred, a missing fifth Friday or 31st isn't looked for in a later month. Nor
// is a missing fifth to last Friday in an earlier one, with the past preferred.
pub proof fn a_missing_day_is_not_hunted_for(selection: Selection, name: Name, context: Context) {
  require (selection.counted_from == :start) == (context.preference == :future)

  spec inner = Expression.anchor(:open(name))

  claim if evaluate(inner, context) returns base
      and selection.pick(base.when.days(), context) is none {
    evaluate(:selection(selection, inner), context) fails :no_such_selection(_, range)
      and range == base.when.days()
  }

  an_open_name_is_its_nearest(name, context)
}

// The preference is only there to keep an answer off the wrong side of today. So if none of this
// month's Fridays is on that side, a missing one is an error, whichever end it's counted from.
pub proof fn a_missing_day_is_no_reason_to_move(
  position: Count,
  kind: DayKind,
  counted_from: Edge,
  name: Name,
  context: Context,
) {
  spec selection = Selection { position, unit: :day(kind), counted_from }
  spec inner = Expression.anchor(:open(name))

  claim if evaluate(inner, context) returns base
      and selection.pick(base.when.days(), context) is none
      and every day: Date {
        if base.when.days().has(day) and is_of_kind(day, kind, context) {
          not is_behind(:date(day), context.today, context.preference)
        }
      } {
    evaluate(:selection(selection, inner), context) fails :no_such_selection(_, range)
      and range == base.when.days()
  }

  // The month that's tried first is the one that the name alone stands for.
  an_open_name_is_its_nearest(name, context)
  if evaluate(inner, context) returns base {
    a_missing_day_stays_missing(selection, inner, base.when.days(), context)
  }
}

spec fn months_between(start: Date, end: Date) -> Int {
  12 * (end.year - start.year) + end.month - start.month
}

// "The fifth Friday of next month" is never in any other month.
pub proof fn stays_in_a_relative_month(
  selection: Selection,
  relation: Relation,
  context: Context,
  day: Date,
) {
  spec month = Expression.offset(:to_period(relation, :month), :anchor(:today))

  claim if evaluate(:selection(selection, month), context) returns answer
      and answer.when.days().has(day) {
    months_between(context.today, day) == match relation {
      :last => -1
      :this => 0
      :next => 1
    }
  }

  // The day is in the range that it was selected from, and that range is the month.
  stays_in_its_range(selection, month, context, day)
  days_of_a_relative_month(relation, context, day)
}

// "The fifth Friday of March" is in a March, and at most a year away.
pub proof fn stays_in_a_named_month(
  selection: Selection,
  month: time.Month,
  context: Context,
  day: Date,
) {
  spec tree = Expression.selection(selection, :anchor(:open(:month(month))))

  claim if evaluate(tree, context) returns answer and answer.when.days().has(day) {
    day.month == month and -12 <= months_between(context.today, day) <= 12
  }

  stays_in_its_range(selection, :anchor(:open(:month(month))), context, day)
  days_of_a_named_month(month, context, gives_way(tree, context), day)
}

// "The fifth Friday of March 2027" is in that March.
pub proof fn stays_in_a_month_of_a_year(
  selection: Selection,
  month: time.Month,
  year: time.Year,
  context: Context,
  day: Date,
) {
  spec nth_month = Selection { position: month, unit: :period(:month), counted_from: :start }
  spec tree = Expression.selection(selection, :selection(nth_month, :anchor(:year(year))))

  claim if evaluate(tree, context) returns answer and answer.when.days().has(day) {
    day.month == month and day.year == year
  }

  // The day is in the range that it was selected from, and that range is the month.
  stays_in_its_range(selection, :selection(nth_month, :anchor(:year(year))), context, day)
  days_of_a_month_of_a_year(month, year, context, day)
}

// "The 31st" is in this month, or the very next one in the preferred direction.
pub proof fn stays_beside_this_month(selection: Selection, context: Context, day: Date) {
  spec tree = Expression.selection(selection, :anchor(:open(:any(:month))))
  spec gap = months_between(context.today, day)

  claim if evaluate(tree, context) returns answer and answer.when.days().has(day) {
    gap == 0 or gap == if context.preference == :past { -1 } else { 1 }
  }

  stays_in_its_range(selection, :anchor(:open(:any(:month))), context, day)
  days_of_an_unnamed_month(context, gives_way(tree, context), day)
}

// "3 business days after X" is the third day after X's last that's neither a holiday nor a weekend
// in the caller's calendar. It fails only if the calendar has too few.
pub proof fn counts_business_days(
  amount: Count,
  direction: Direction,
  inner: Expression,
  context: Context,
) {
  require inner.levels() < max_levels and inner is not :span(_, _)

  spec tree = Expression.offset(:by(Distance { amount, unit: :day(:business), direction }), inner)

  claim if evaluate(inner, context) returns base {
    start = if direction == :past { base.when.days().first } else { base.when.days().last }
    if days_left(start, :business, direction, context) < amount {
      evaluate(tree, context) fails :outside_calendar | :no_business_days
    } else {
      evaluate(tree, context).when is :date(end)
        and is_nth_from(end, start, :business, amount, direction, context)
    }
  }
}

// "The last 5 business days" has exactly five, starts on one, and ends yesterday.
pub proof fn spans_business_days(amount: Count, direction: Direction, context: Context) {
  spec today = context.today.day_number()
  spec anchor = Anchor.rolling(direction, amount, :day(:business))

  claim if evaluate(:anchor(anchor), context) returns answer {
    range = answer.when.days()
    tally(:business, range.first.day_number(), range.last.day_number(), context) == amount
      and match direction {
        :past =>
          range.last.day_number() == today - 1 and is_of_kind(range.first, :business, context)
        :future =>
          range.first.day_number() == today + 1 and is_of_kind(range.last, :business, context)
      }
  }

  // The range starts next to today, and ends where the count does.
  prove if anchor.meaning(context, skips_current: false) returns when {
    range = when.days()
    match direction {
      :past => range.last.day_number() == today - 1
        and is_nth_from(range.first, context.today, :business, amount, :past, context)
      :future => range.first.day_number() == today + 1
        and is_nth_from(range.last, context.today, :business, amount, :future, context)
    }
  }
}

// A run is a range with exactly as many days, weeks or business days as were asked for, whatever
// it's selected from and whichever period the preference chooses.
pub proof fn a_run_is_as_long_as_asked(
  amount: Count,
  measure: Measure,
  counted_from: Edge,
  inner: Expression,
  context: Context,
) {
  spec selection = Selection { position: amount, unit: :run(measure), counted_from }

  claim if evaluate(:selection(selection, inner), context) returns answer {
    answer.when is :range(run) and has_length(run, amount, measure, context)
  }

  if selected_from(selection, inner, context) returns base {
    a_picked_run_has_its_length(amount, measure, counted_from, base.days(), context)
  }
}

spec fn has_length(run: Range, amount: Int, measure: Measure, context: Context) -> Bool {
  (first, last) = (run.first.day_number(), run.last.day_number())
  match measure {
    :days => last - first + 1 == amount
    :weeks => last - first + 1 == 7 * amount
    :business_days => tally(:business, first, last, context) == amount
      and is_of_kind(run.first, :business, context)
      and is_of_kind(run.last, :business, context)
  }
}

// Whether a span has just the days from `first` through `last`, or else fails with both of them
// because it would run backward.
spec fn runs_between(span: Expression, context: Context, first: Date, last: Date) -> Bool {
  if first <= last {
    evaluate(span, context) returns answer
      and answer.when is :range(range)
      and range.first == first
      and range.last == last
  } else {
    evaluate(span, context) fails :runs_backward(from, to) and from == first and to == last
  }
}

// Where no rule chooses for a side, a span includes the first day of one and the last day of the
// other, and they're never swapped.
pub proof fn a_span_includes_both_ends(start: Expression, end: Expression, context: Context) {
  require start.levels() < max_levels and start is not :span(_, _)
  require end.levels() < max_levels and end is not :span(_, _)
  require not is_left_open(start) and not is_near_today(start)
  require not is_left_open(end) and not is_near_today(end)

  claim if evaluate(start, context) returns from and evaluate(end, context) returns to {
    runs_between(:span(start, end), context, from.when.days().first, to.when.days().last)
  }

  // Neither side follows the other.
  a_span_goes_by_the_preference(start, end, context)
}

// "Since A" runs from the A of someone who prefers the past, whatever the caller prefers.
pub proof fn since_looks_back(start: Expression, context: Context) {
  require start.levels() < max_levels and start is not :span(_, _)

  claim if evaluate(start, Context { ..context, preference: :past }) returns from {
    runs_between(:span(start, :anchor(:today)), context, from.when.days().first, context.today)
  }

  a_span_goes_by_the_preference(start, :anchor(:today), context)
  a_span_to_today(start, context)
}

// "Until B" runs to the B of someone who prefers the future.
pub proof fn until_looks_ahead(end: Expression, context: Context) {
  require end.levels() < max_levels and end is not :span(_, _)

  claim if evaluate(end, Context { ..context, preference: :future }) returns to {
    runs_between(:span(:anchor(:today), end), context, context.today, to.when.days().last)
  }

  a_span_goes_by_the_preference(:anchor(:today), end, context)
}

// If each side could follow the other, the span is never wholly on the wrong side of today.
pub proof fn an_open_span_is_never_behind(start: Expression, end: Expression, context: Context) {
  claim if may_follow(start, end)
      and may_follow(end, start)
      and evaluate(:span(start, end), context) returns answer {
    match context.preference {
      :past => answer.when.days().first <= context.today
      :future => answer.when.days().last >= context.today
    }
  }

  if may_follow(start, end)
      and may_follow(end, start)
      and evaluate(:span(start, end), context) returns answer {
    prove span_as_preferred(start, end, context) returns range and answer.when == :range(range)
    both_open_is_never_behind(start, end, context)
  }
}

// If only one side could follow the other, a span that has today in it with one preference has
// with the other too, unless a day is missing there.
pub proof fn a_span_under_way_is_kept(
  start: Expression,
  end: Expression,
  context: Context,
  preference: Direction,
) {
  require may_follow(start, end) != may_follow(end, start)

  spec span = Expression.span(start, end)

  claim if evaluate(span, Context { ..context, preference }) returns other
      and other.when.days().has(context.today) {
    evaluate(span, context) returns answer and answer.when.days().has(context.today)
      or evaluate(span, context) fails :no_such_selection(_, _)
  }
}

// If either preference puts "May 10" or "the 10th" in this week, "the week of" it is this week. It
// fails only if the caller's own preference comes to a month that lacks the day.
pub proof fn a_week_under_way_is_kept(
  selection: Selection,
  range: Expression,
  context: Context,
  preference: Direction,
) {
  require range.levels() < max_levels - 1
  require selection.unit is :day(_) and period_left_open(range) is some(:month | :quarter | :year)

  spec day = Expression.selection(selection, range)
  spec week = Expression.offset(:to_period(:this, :week), day)

  claim if evaluate(day, Context { ..context, preference }) returns found
      and Period.week.around(found.when.days().first, 0, context.week_start) is some(this_week)
      and this_week.has(context.today) {
    if evaluate(day, context) fails :no_such_selection(_, _) {
      evaluate(week, context) fails :no_such_selection(_, _)
    } else {
      evaluate(week, context) returns answer and answer.when.days().has(context.today)
    }
  }

  the_week_of_a_day(selection, range, context)
  the_week_of_a_day(selection, range, Context { ..context, preference })
  either_preference_will_do(week, context, preference)
}

spec fn open_weekday(weekday: Weekday) -> Expression { :anchor(:open(:weekday(weekday))) }

// "Monday to Friday" starts on a Monday, ends on the first Friday after it, and is never wholly on
// the wrong side of today. Likewise for any weekdays, even the same one twice.
pub proof fn weekdays_span_at_most_a_week(from: Weekday, to: Weekday, context: Context) {
  spec span = Expression.span(open_weekday(from), open_weekday(to))

  claim if evaluate(span, context) fails error { error == :outside_calendar }
  claim if evaluate(span, context) returns answer {
    Range { first, last } = answer.when.days()
    weekday_of(first) == from
      and weekday_of(last) == to
      and 1 <= last.day_number() - first.day_number() <= 7
      and not is_behind(answer.when, context.today, context.preference)
  }

  // The preference settles one weekday, and the other follows it.
  leader = if context.preference == :future { to } else { from }
  follower = if context.preference == :future { from } else { to }
  weekdays_may_follow(from, to)
  weekdays_may_follow(to, from)
  a_span_goes_by_the_preference(open_weekday(from), open_weekday(to), context)
  a_weekday_alone(leader, context)
  if meaning_alone(open_weekday(leader), context) returns :date(today) {
    preference: Direction = if context.preference == :future { :past } else { :future }
    a_weekday_that_follows(follower, leader, Context { ..context, today, preference })
  }
}

// The rest are steps toward those.

proof fn a_picked_run_has_its_length(
  amount: Count,
  measure: Measure,
  counted_from: Edge,
  range: Range,
  context: Context,
) {
  spec selection = Selection { position: amount, unit: :run(measure), counted_from }

  claim if selection.pick(range, context) is some(picked) {
    picked is :range(run) and has_length(run, amount, measure, context)
  }

  if selection.pick(range, context) is some(:range(run)) {
    every_day_counts(run.first.day_number(), run.last.day_number(), context)
  }
}

proof fn every_day_counts(first: Int, last: Int, context: Context) {
  require first_day_number <= first <= last <= last_day_number
  claim tally(:calendar, first, last, context) == last - first + 1
}

// Unless just one side could follow the other, a span goes by the caller's preference.
proof fn a_span_goes_by_the_preference(start: Expression, end: Expression, context: Context) {
  require may_follow(start, end) == may_follow(end, start)

  claim if span_as_preferred(start, end, context) returns range {
    meaning(:span(start, end), context) returns when and when == :range(range)
  }

  claim if span_as_preferred(start, end, context) fails error {
    meaning(:span(start, end), context) fails error
  }
}

proof fn the_week_of_a_day(selection: Selection, range: Expression, context: Context) {
  require selection.unit is :day(_) and period_left_open(range) is some(:month | :quarter | :year)

  spec day = Expression.selection(selection, range)
  spec week = Expression.offset(:to_period(:this, :week), day)

  claim if meaning_alone(day, context) fails error { week_as_preferred(week, context) fails error }

  claim if meaning_alone(day, context) returns found {
    match Period.week.around(found.days().first, 0, context.week_start) {
      some(days) => week_as_preferred(week, context) returns when and when == :range(days)
      none => week_as_preferred(week, context) fails :outside_calendar
    }
  }
}

proof fn either_preference_will_do(tree: Expression, context: Context, preference: Direction) {
  require is_open_week(tree)
  claim if week_as_preferred(tree, Context { ..context, preference }) returns other
      and other.days().has(context.today) {
    if week_as_preferred(tree, context) fails :no_such_selection(_, _) {
      meaning(tree, context) fails :no_such_selection(_, _)
    } else {
      meaning(tree, context) returns when and when.days().has(context.today)
    }
  }
}

proof fn a_span_to_today(start: Expression, context: Context) {
  claim if meaning_alone(start, Context { ..context, preference: :past }) returns from {
    if from.days().first <= context.today {
      span_as_preferred(start, :anchor(:today), context) returns range
        and range.first == from.days().first
        and range.last == context.today
    } else {
      span_as_preferred(start, :anchor(:today), context) fails :runs_backward(first, last)
        and first == from.days().first
        and last == context.today
    }
  }

  prove not may_follow(start, :anchor(:today)) and not may_follow(:anchor(:today), start)
  prove every settings: Context {
    meaning_alone(:anchor(:today), settings) returns :date(day) and day == settings.today
  }
}

proof fn both_open_is_never_behind(start: Expression, end: Expression, context: Context) {
  require may_follow(start, end) and may_follow(end, start)
  claim if span_as_preferred(start, end, context) returns range {
    not is_behind(:range(range), context.today, context.preference)
  }

  an_open_side_is_never_behind(if context.preference == :past { start } else { end }, context)
}

proof fn an_open_side_is_never_behind(side: Expression, context: Context) {
  require period_left_open(side) is not none
  claim if meaning_alone(side, context) returns when {
    not is_behind(when, context.today, context.preference)
  }

  a_name_that_gave_way_is_not_behind(side, context)
}

proof fn a_name_that_gave_way_is_not_behind(side: Expression, context: Context) {
  require is_left_open(side)
  claim if reading(side, context, skips_current: true) returns when {
    not is_behind(when, context.today, context.preference) and not when.days().has(context.today)
  }

  if side is :selection(_, inner) { a_name_that_gave_way_is_not_behind(inner, context) }
}

proof fn weekdays_may_follow(weekday: Weekday, other: Weekday) {
  claim may_follow(open_weekday(weekday), open_weekday(other))
  claim is_same_place(open_weekday(weekday), open_weekday(other)) == (weekday == other)
}

proof fn a_weekday_alone(weekday: Weekday, context: Context) {
  claim if meaning_alone(open_weekday(weekday), context) fails error { error == :outside_calendar }
  claim if meaning_alone(open_weekday(weekday), context) returns when {
    when is :date(date)
      and weekday_of(date) == weekday
      and not is_behind(when, context.today, context.preference)
      and (date.day_number() - context.today.day_number()).abs() < 7
  }

  // The nearest one is never on the wrong side of today.
  prove not gives_way(open_weekday(weekday), context)
}

proof fn a_weekday_that_follows(weekday: Weekday, other: Weekday, from_lead: Context) {
  require weekday_of(from_lead.today) == other

  spec lead = Range { first: from_lead.today, last: from_lead.today }

  claim if meaning_after(open_weekday(weekday), open_weekday(other), lead, from_lead) fails error {
    error == :outside_calendar
  }

  claim if meaning_after(open_weekday(weekday), open_weekday(other), lead, from_lead) returns days {
    gap = days.first.day_number() - from_lead.today.day_number()
    days.first == days.last
      and weekday_of(days.first) == weekday
      and if from_lead.preference == :past { -7 <= gap <= -1 } else { 1 <= gap <= 7 }
  }

  weekdays_may_follow(weekday, other)
  a_weekday_alone(weekday, from_lead)
}

proof fn an_open_name_is_its_nearest(name: Name, context: Context) {
  spec tree = Expression.anchor(:open(name))

  claim if evaluate(tree, context) returns answer {
    reading(tree, context, false) returns nearest
      and nearest == answer.when
      and not is_behind(nearest, context.today, context.preference)
  }
}

proof fn a_missing_day_stays_missing(
  selection: Selection,
  inner: Expression,
  range: Range,
  context: Context,
) {
  require inner is :anchor(:open(_))
  claim if reading(inner, context, false) returns base
      and base.days() == range
      and not is_behind(base, context.today, context.preference)
      and selection.pick(range, context) is none
      and not (selection.furthest(range, context) is some(part)
        and is_behind(part, context.today, context.preference)) {
    evaluate(:selection(selection, inner), context) fails :no_such_selection(_, searched)
      and searched == range
  }
}

// The range that a selection is taken from, which the preference chooses if it's open.
spec fn selected_from(selection: Selection, inner: Expression, context: Context) -> When
    fails EvaluationError {
  if is_left_open(inner) {
    reading(inner, context, gives_way(:selection(selection, inner), context))
  } else {
    meaning_alone(inner, context)
  }
}

proof fn stays_in_its_range(selection: Selection, inner: Expression, context: Context, day: Date) {
  spec tree = Expression.selection(selection, inner)

  claim if evaluate(tree, context) returns answer and answer.when.days().has(day) {
    selected_from(selection, inner, context) returns base and base.days().has(day)
  }
}

proof fn days_of_a_relative_month(relation: Relation, context: Context, day: Date) {
  spec month = Expression.offset(:to_period(relation, :month), :anchor(:today))

  claim if meaning_alone(month, context) returns base and base.days().has(day) {
    months_between(context.today, day) == Int(relation) - Int(Relation.this)
  }
}

proof fn days_of_a_named_month(month: time.Month, context: Context, skips: Bool, day: Date) {
  claim if reading(:anchor(:open(:month(month))), context, skips) returns base
      and base.days().has(day) {
    day.month == month and -12 <= months_between(context.today, day) <= 12
  }
}

proof fn days_of_a_month_of_a_year(
  month: time.Month,
  year: time.Year,
  context: Context,
  day: Date,
) {
  spec nth_month = Selection { position: month, unit: :period(:month), counted_from: :start }

  claim if meaning_alone(:selection(nth_month, :anchor(:year(year))), context) returns base
      and base.days().has(day) {
    day.month == month and day.year == year
  }
}

proof fn days_of_an_unnamed_month(context: Context, skips: Bool, day: Date) {
  claim if reading(:anchor(:open(:any(:month))), context, skips) returns base
      and base.days().has(day) {
    months_between(context.today, day)
      == if not skips { 0 } else if context.preference == :past { -1 } else { 1 }
  }
}

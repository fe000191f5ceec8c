// Rules 1 and 2 of NOTES.md, as a caller of `evaluate` sees them. These claims don't mention
// src/meaning.stet, so they would catch a mistake that was made both there and in the code.

import time { Date }
import ./datephrase {
  Anchor, Context, Count, DayKind, Direction, Distance, Edge, Expression, Name, Range, Relation,
  Selection, evaluate,
}
import ./src/counting { days_left, is_nth_from, is_of_kind, tally }
import ./src/expression { max_levels }
import ./src/meaning { gives_way, is_left_open, reading }
import ./src/names { is_behind }

// Where the preference has no choice to make, a selection comes from the range that the rest of the
// phrase stands for. It's an error just when that range lacks it.
pub proof fn selects_from_what_follows(selection: Selection, inner: Expression, context: Context) {
  require inner.levels() < max_levels and inner is not :span(_, _)

  spec tree = Expression.selection(selection, inner)

  claim if evaluate(inner, context) returns base
      and (not is_left_open(inner)
        or inner is :anchor(_) and not base.when.days().has(context.today)) {
    match selection.pick(base.when.days(), context) {
      some(picked) => evaluate(tree, context).when == picked
      none =>
        evaluate(tree, context) fails :no_such_selection(_, range) and range == base.when.days()
    }
  }
}

// If the nearest March has the day, on the preferred side of today, that's the answer.
pub proof fn a_day_that_is_there_is_given(selection: Selection, name: Name, context: Context) {
  spec inner = Expression.anchor(:open(name))

  claim if evaluate(inner, context) returns base
      and selection.pick(base.when.days(), context) is some(picked)
      and not is_behind(picked, context.today, context.preference) {
    evaluate(:selection(selection, inner), context).when == picked
  }
}

// With the future preferred, a missing fifth Friday or 31st isn't looked for in a later month. Nor
// is a missing fifth to last Friday in an earlier one, with the past preferred.
pub proof fn a_missing_day_is_not_hunted_for(selection: Selection, name: Name, context: Context) {
  require (selection.counted_from == :start) == (context.preference == :future)

  spec inner = Expression.anchor(:open(name))

  claim if evaluate(inner, context) returns base
      and selection.pick(base.when.days(), context) is none {
    evaluate(:selection(selection, inner), context) fails :no_such_selection(_, range)
      and range == base.when.days()
  }

  an_open_name_is_its_nearest(name, context)
}

// The preference is only there to keep an answer off the wrong side of today. So if none of this
// month's Fridays is on that side, a missing one is an error, whichever end it's counted from.
pub proof fn a_missing_day_is_no_reason_to_move(
  position: Count,
  kind: DayKind,
  counted_from: Edge,
  name: Name,
  context: Context,
) {
  spec selection = Selection { position, unit: :day(kind), counted_from }
  spec inner = Expression.anchor(:open(name))

  claim if evaluate(inner, context) returns base
      and selection.pick(base.when.days(), context) is none
      and every day: Date {
        if base.when.days().has(day) and is_of_kind(day, kind, context) {
          not is_behind(:date(day), context.today, context.preference)
        }
      } {
    evaluate(:selection(selection, inner), context) fails :no_such_selection(_, range)
      and range == base.when.days()
  }

  // The month that's tried first is the one that the name alone stands for.
  an_open_name_is_its_nearest(name, context)
  if evaluate(inner, context) returns base {
    a_missing_day_stays_missing(selection, inner, base.when.days(), context)
  }
}

spec fn months_between(start: Date, end: Date) -> Int {
  12 * (end.year - start.year) + end.month - start.month
}

// "The fifth Friday of next month" is never in any other month.
pub proof fn stays_in_a_relative_month(
  selection: Selection,
  relation: Relation,
  context: Context,
  day: Date,
) {
  spec month = Expression.offset(:to_period(relation, :month), :anchor(:today))

  claim if evaluate(:selection(selection, month), context) returns answer
      and answer.when.days().has(day) {
    months_between(context.today, day) == match relation {
      :last => -1
      :this => 0
      :next => 1
    }
  }

  // The day is in the range that it was selected from, and that range is the month.
  stays_in_its_range(selection, month, context, day)
  days_of_a_relative_month(relation, context, day)
}

// "The fifth Friday of March" is in a March, and at most a year away.
pub proof fn stays_in_a_named_month(
  selection: Selection,
  month: time.Month,
  context: Context,
  day: Date,
) {
  spec tree = Expression.selection(selection, :anchor(:open(:month(month))))

  claim if evaluate(tree, context) returns answer and answer.when.days().has(day) {
    day.month == month and -12 <= months_between(context.today, day) <= 12
  }

  stays_in_its_range(selection, :anchor(:open(:month(month))), context, day)
  days_of_a_named_month(month, context, gives_way(tree, context), day)
}

// "The fifth Friday of March 2027" is in that March.
pub proof fn stays_in_a_month_of_a_year(
  selection: Selection,
  month: time.Month,
  year: time.Year,
  context: Context,
  day: Date,
) {
  spec nth_month = Selection { position: month, unit: :period(:month), counted_from: :start }
  spec tree = Expression.selection(selection, :selection(nth_month, :anchor(:year(year))))

  claim if evaluate(tree, context) returns answer and answer.when.days().has(day) {
    day.month == month and day.year == year
  }

  // The day is in the range that it was selected from, and that range is the month.
  stays_in_its_range(selection, :selection(nth_month, :anchor(:year(year))), context, day)
  days_of_a_month_of_a_year(month, year, context, gives_way(tree, context), day)
}

// "The 31st" is in this month, or the very next one in the preferred direction.
pub proof fn stays_beside_this_month(selection: Selection, context: Context, day: Date) {
  spec tree = Expression.selection(selection, :anchor(:open(:any(:month))))
  spec gap = months_between(context.today, day)

  claim if evaluate(tree, context) returns answer and answer.when.days().has(day) {
    gap == 0 or gap == if context.preference == :past { -1 } else { 1 }
  }

  stays_in_its_range(selection, :anchor(:open(:any(:month))), context, day)
  days_of_an_unnamed_month(context, gives_way(tree, context), day)
}

// "3 business days after X" is the third day after X's last that's neither a holiday nor a weekend
// in the caller's calendar. It fails only if the calendar has too few.
pub proof fn counts_business_days(
  amount: Count,
  direction: Direction,
  inner: Expression,
  context: Context,
) {
  require inner.levels() < max_levels and inner is not :span(_, _)

  spec tree = Expression.offset(:by(Distance { amount, unit: :day(:business), direction }), inner)

  claim if evaluate(inner, context) returns base {
    start = if direction == :past { base.when.days().first } else { base.when.days().last }
    if days_left(start, :business, direction, context) < amount {
      evaluate(tree, context) fails :outside_calendar | :no_business_days
    } else {
      evaluate(tree, context).when is :date(end)
        and is_nth_from(end, start, :business, amount, direction, context)
    }
  }
}

// "The last 5 business days" has exactly five, starts on one, and ends yesterday.
pub proof fn spans_business_days(amount: Count, direction: Direction, context: Context) {
  spec today = context.today.day_number()
  spec anchor = Anchor.rolling(direction, amount, :day(:business))

  claim if evaluate(:anchor(anchor), context) returns answer {
    range = answer.when.days()
    tally(:business, range.first.day_number(), range.last.day_number(), context) == amount
      and match direction {
        :past =>
          range.last.day_number() == today - 1 and is_of_kind(range.first, :business, context)
        :future =>
          range.first.day_number() == today + 1 and is_of_kind(range.last, :business, context)
      }
  }

  prove if evaluate(:anchor(anchor), context) returns answer {
    answer.when == anchor.meaning(context, skips_current: false)
  }

  // The range starts next to today, and ends where the count does.
  prove if anchor.meaning(context, skips_current: false) returns when {
    range = when.days()
    match direction {
      :past => range.last.day_number() == today - 1
        and is_nth_from(range.first, context.today, :business, amount, :past, context)
      :future => range.first.day_number() == today + 1
        and is_nth_from(range.last, context.today, :business, amount, :future, context)
    }
  }
}

// The rest are steps toward those.

proof fn an_open_name_is_its_nearest(name: Name, context: Context) {
  spec tree = Expression.anchor(:open(name))

  claim if evaluate(tree, context) returns answer {
    reading(tree, context, false) returns nearest
      and nearest == answer.when
      and not is_behind(nearest, context.today, context.preference)
  }
}

proof fn a_missing_day_stays_missing(
  selection: Selection,
  inner: Expression,
  range: Range,
  context: Context,
) {
  require inner is :anchor(_)
  claim if reading(inner, context, false) returns base
      and base.days() == range
      and not is_behind(base, context.today, context.preference)
      and selection.pick(range, context) is none
      and not (selection.furthest(range, context) is some(part)
        and is_behind(part, context.today, context.preference)) {
    evaluate(:selection(selection, inner), context) fails :no_such_selection(_, searched)
      and searched == range
  }
}

proof fn stays_in_its_range(selection: Selection, inner: Expression, context: Context, day: Date) {
  spec tree = Expression.selection(selection, inner)

  claim if evaluate(tree, context) returns answer and answer.when.days().has(day) {
    reading(inner, context, gives_way(tree, context)) returns base and base.days().has(day)
  }
}

proof fn days_of_a_relative_month(relation: Relation, context: Context, day: Date) {
  spec month = Expression.offset(:to_period(relation, :month), :anchor(:today))

  claim if reading(month, context, false) returns base and base.days().has(day) {
    months_between(context.today, day) == Int(relation) - Int(Relation.this)
  }
}

proof fn days_of_a_named_month(month: time.Month, context: Context, skips: Bool, day: Date) {
  claim if reading(:anchor(:open(:month(month))), context, skips) returns base
      and base.days().has(day) {
    day.month == month and -12 <= months_between(context.today, day) <= 12
  }
}

proof fn days_of_a_month_of_a_year(
  month: time.Month,
  year: time.Year,
  context: Context,
  skips: Bool,
  day: Date,
) {
  spec nth_month = Selection { position: month, unit: :period(:month), counted_from: :start }

  claim if reading(:selection(nth_month, :anchor(:year(year))), context, skips) returns base
      and base.days().has(day) {
    day.month == month and day.year == year
  }
}

proof fn days_of_an_unnamed_month(context: Context, skips: Bool, day: Date) {
  claim if reading(:anchor(:open(:any(:month))), context, skips) returns base
      and base.days().has(day) {
    months_between(context.today, day)
      == if not skips { 0 } else if context.preference == :past { -1 } else { 1 }
  }
}

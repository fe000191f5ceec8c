// What's selected from a month is never in another. This is the rest of rule 1 of NOTES.md.

import time { Date }
import /datephrase { Context, EvaluationError, Expression, Relation, Selection, When, evaluate }
import /src/meaning { gives_way, meaning_alone, reading }
import /src/shapes { is_left_open }

spec fn months_between(start: Date, end: Date) -> Int {
  12 * (end.year - start.year) + end.month - start.month
}

// "The fifth Friday of next month" is never in any other month.
pub proof fn stays_in_a_relative_month(
  selection: Selection,
  relation: Relation,
  context: Context,
  day: Date,
) {
  spec month = Expression.offset(:to_period(relation, :month), :anchor(:today))

  claim if evaluate(:selection(selection, month), context) returns answer
      and answer.when.days().has(day) {
    months_between(context.today, day) == match relation {
      :last => -1
      :this => 0
      :next => 1
    }
  }

  // The day is in the range that it was selected from, and that range is the month.
  stays_in_its_range(selection, month, context, day)
  days_of_a_relative_month(relation, context, day)
}

proof fn stays_in_its_range(selection: Selection, inner: Expression, context: Context, day: Date) {
  spec tree = Expression.selection(selection, inner)

  claim if evaluate(tree, context) returns answer and answer.when.days().has(day) {
    selected_from(selection, inner, context) returns base and base.days().has(day)
  }
}

// The range that a selection is taken from, which the preference chooses if it's open.
pub spec fn selected_from(selection: Selection, inner: Expression, context: Context) -> When
    fails EvaluationError {
  if is_left_open(inner) {
    reading(inner, context, gives_way(:selection(selection, inner), context))
  } else {
    meaning_alone(inner, context)
  }
}

proof fn days_of_a_relative_month(relation: Relation, context: Context, day: Date) {
  spec month = Expression.offset(:to_period(relation, :month), :anchor(:today))

  claim if meaning_alone(month, context) returns base and base.days().has(day) {
    months_between(context.today, day) == Int(relation) - Int(Relation.this)
  }
}

// "The fifth Friday of March" is in a March, and at most a year away.
pub proof fn stays_in_a_named_month(
  selection: Selection,
  month: time.Month,
  context: Context,
  day: Date,
) {
  spec tree = Expression.selection(selection, :anchor(:open(:month(month))))

  claim if evaluate(tree, context) returns answer and answer.when.days().has(day) {
    day.month == month and -12 <= months_between(context.today, day) <= 12
  }

  stays_in_its_range(selection, :anchor(:open(:month(month))), context, day)
  days_of_a_named_month(month, context, gives_way(tree, context), day)
}

proof fn days_of_a_named_month(month: time.Month, context: Context, skips: Bool, day: Date) {
  claim if reading(:anchor(:open(:month(month))), context, skips) returns base
      and base.days().has(day) {
    day.month == month and -12 <= months_between(context.today, day) <= 12
  }
}

// "The fifth Friday of March 2027" is in that March.
pub proof fn stays_in_a_month_of_a_year(
  selection: Selection,
  month: time.Month,
  year: time.Year,
  context: Context,
  day: Date,
) {
  spec nth_month = Selection { position: month, unit: :period(:month), counted_from: :start }
  spec tree = Expression.selection(selection, :selection(nth_month, :anchor(:year(year))))

  claim if evaluate(tree, context) returns answer and answer.when.days().has(day) {
    day.month == month and day.year == year
  }

  // The day is in the range that it was selected from, and that range is the month.
  stays_in_its_range(selection, :selection(nth_month, :anchor(:year(year))), context, day)
  days_of_a_month_of_a_year(month, year, context, day)
}

proof fn days_of_a_month_of_a_year(
  month: time.Month,
  year: time.Year,
  context: Context,
  day: Date,
) {
  spec nth_month = Selection { position: month, unit: :period(:month), counted_from: :start }

  claim if meaning_alone(:selection(nth_month, :anchor(:year(year))), context) returns base
      and base.days().has(day) {
    day.month == month and day.year == year
  }
}

// "The 31st" is in this month, or the very next one in the preferred direction.
pub proof fn stays_beside_this_month(selection: Selection, context: Context, day: Date) {
  spec tree = Expression.selection(selection, :anchor(:open(:any(:month))))
  spec gap = months_between(context.today, day)

  claim if evaluate(tree, context) returns answer and answer.when.days().has(day) {
    gap == 0 or gap == if context.preference == :past { -1 } else { 1 }
  }

  stays_in_its_range(selection, :anchor(:open(:any(:month))), context, day)
  days_of_an_unnamed_month(context, gives_way(tree, context), day)
}

proof fn days_of_an_unnamed_month(context: Context, skips: Bool, day: Date) {
  claim if reading(:anchor(:open(:any(:month))), context, skips) returns base
      and base.days().has(day) {
    months_between(context.today, day)
      == if not skips { 0 } else if context.preference == :past { -1 } else { 1 }
  }
}

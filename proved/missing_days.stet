// A day that's there is given, and one that isn't is an error. This is part of rule 1 of NOTES.md.

import time { Date }
import /datephrase { Context, Count, DayKind, Edge, Expression, Name, Range, Selection, evaluate }
import /src/counting { is_of_kind }
import /src/expression { max_levels }
import /src/meaning { reading }
import /src/names { is_behind }
import /src/shapes { is_left_open }

// Where the preference has no choice to make, a selection comes from the range that the rest of the
// phrase stands for. It's an error just when that range lacks it.
pub proof fn selects_from_what_follows(selection: Selection, inner: Expression, context: Context) {
  require inner.levels() < max_levels and inner is not :span(_, _)

  spec tree = Expression.selection(selection, inner)

  claim if evaluate(inner, context) returns base
      and (not is_left_open(inner)
        or inner is :anchor(_) and not base.when.days().has(context.today)) {
    match selection.pick(base.when.days(), context) {
      some(picked) => evaluate(tree, context).when == picked
      none =>
        evaluate(tree, context) fails :no_such_selection(_, range) and range == base.when.days()
    }
  }
}

// If the nearest March has the day, on the preferred side of today, that's the answer.
pub proof fn a_day_that_is_there_is_given(selection: Selection, name: Name, context: Context) {
  spec inner = Expression.anchor(:open(name))

  claim if evaluate(inner, context) returns base
      and selection.pick(base.when.days(), context) is some(picked)
      and not is_behind(picked, context.today, context.preference) {
    evaluate(:selection(selection, inner), context).when == picked
  }

  an_open_name_is_its_nearest(name, context)
}

proof fn an_open_name_is_its_nearest(name: Name, context: Context) {
  spec tree = Expression.anchor(:open(name))

  claim if evaluate(tree, context) returns answer {
    reading(tree, context, false) returns nearest
      and nearest == answer.when
      and not is_behind(nearest, context.today, context.preference)
  }
}

// With the future preferred, a missing fifth Friday or 31st isn't looked for in a later month. Nor
// is a missing fifth to last Friday in an earlier one, with the past preferred.
pub proof fn a_missing_day_is_not_hunted_for(selection: Selection, name: Name, context: Context) {
  require (selection.counted_from == :start) == (context.preference == :future)

  spec inner = Expression.anchor(:open(name))

  claim if evaluate(inner, context) returns base
      and selection.pick(base.when.days(), context) is none {
    evaluate(:selection(selection, inner), context) fails :no_such_selection(_, range)
      and range == base.when.days()
  }

  an_open_name_is_its_nearest(name, context)
}

// The preference is only there to keep an answer off the wrong side of today. So if none of this
// month's Fridays is on that side, a missing one is an error, whichever end it's counted from.
pub proof fn a_missing_day_is_no_reason_to_move(
  position: Count,
  kind: DayKind,
  counted_from: Edge,
  name: Name,
  context: Context,
) {
  spec selection = Selection { position, unit: :day(kind), counted_from }
  spec inner = Expression.anchor(:open(name))

  claim if evaluate(inner, context) returns base
      and selection.pick(base.when.days(), context) is none
      and every day: Date {
        if base.when.days().has(day) and is_of_kind(day, kind, context) {
          not is_behind(:date(day), context.today, context.preference)
        }
      } {
    evaluate(:selection(selection, inner), context) fails :no_such_selection(_, range)
      and range == base.when.days()
  }

  // The month that's tried first is the one that the name alone stands for.
  an_open_name_is_its_nearest(name, context)
  if evaluate(inner, context) returns base {
    a_missing_day_stays_missing(selection, inner, base.when.days(), context)
  }
}

proof fn a_missing_day_stays_missing(
  selection: Selection,
  inner: Expression,
  range: Range,
  context: Context,
) {
  require inner is :anchor(:open(_))
  claim if reading(inner, context, false) returns base
      and base.days() == range
      and not is_behind(base, context.today, context.preference)
      and selection.pick(range, context) is none
      and not (selection.furthest(range, context) is some(part)
        and is_behind(part, context.today, context.preference)) {
    evaluate(:selection(selection, inner), context) fails :no_such_selection(_, searched)
      and searched == range
  }
}

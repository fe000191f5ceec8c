// What an expression stands for, which `evaluate` is proved to return. None of this is compiled.
//
// It says what each node is given to work on. What a node does with that is claimed by
// `Selection.pick`, and by the functions that an anchor's or an offset's meaning calls.

import ./answer { When }
import ./context { Context, Direction }
import ./evaluation_error { EvaluationError }
import ./expression { Expression }
import ./selections { Selection }
import ./shapes { is_left_open, is_open_week }
import ./span_rules { span_meaning }

pub spec fn meaning(expression: Expression, context: Context) -> When fails EvaluationError {
  match expression {
    :span(start, end) => span_meaning(start, end, context)
    else => meaning_alone(expression, context)
  }
}

// What anything but a span stands for.
pub spec fn meaning_alone(expression: Expression, context: Context) -> When fails EvaluationError {
  if is_left_open(expression) { return open_meaning(expression, context) }
  if is_open_week(expression) { return week_meaning(expression, context) }
  match expression {
    :anchor(anchor) => anchor.meaning(context, skips_current: false)
    :offset(offset, inner) => offset.meaning(meaning_alone(inner, context), context)
    :selection(selection, inner) => part_of(meaning_alone(inner, context), selection, context)
    :span(_, _) => fail :nested_span
  }
}

spec fn part_of(base: When, selection: Selection, context: Context) -> When fails EvaluationError {
  selection.pick(base.days(), context) else fail :no_such_selection(selection, base.days())
}

pub spec fn week_meaning(week: Expression, context: Context) -> When fails EvaluationError {
  require is_open_week(week)

  kept_under_way(context, settings => week_as_preferred(week, settings))
}

pub spec fn week_as_preferred(week: Expression, context: Context) -> When fails EvaluationError {
  require is_open_week(week)

  :offset(offset, day) = week else never
  offset.meaning(open_meaning(day, context), context)
}

// A range that's under way with only the other preference is kept, if no day is missing with the
// caller's.
pub spec fn kept_under_way(
  context: Context,
  range_with: fn(Context) -> When fails EvaluationError,
) -> When fails EvaluationError {
  is_settled = range_with(context) fails :no_such_selection(_, _)
    or range_with(context) returns when and when.days().has(context.today)
  preference: Direction = if context.preference == :future { :past } else { :future }
  if not is_settled
      and range_with(Context { ..context, preference }) returns other
      and other.days().has(context.today) {
    return other
  }

  range_with(context)
}

// What an open name stands for, together with what's selected from it.
pub spec fn open_meaning(expression: Expression, context: Context) -> When fails EvaluationError {
  require is_left_open(expression)

  reading(expression, context, skips_current: gives_way(expression, context))
}

// With `skips_current`, the name passes over the occurrence that holds today.
pub spec fn reading(expression: Expression, context: Context, skips_current: Bool) -> When
    fails EvaluationError {
  require is_left_open(expression)

  match expression {
    :anchor(anchor) => anchor.meaning(context, skips_current)
    :selection(selection, inner) =>
      part_of(reading(inner, context, skips_current), selection, context)
    :offset(_, _) | :span(_, _) => never
  }
}

// Whether what's selected from an open name's nearest occurrence is on the wrong side of today. A
// missing selection is, if its whole range is or if its count came to a part on that side.
pub spec fn gives_way(expression: Expression, context: Context) -> Bool {
  require is_left_open(expression)

  today = context.today
  if reading(expression, context, skips_current: false) fails :no_such_selection(selection, range) {
    furthest = selection.furthest(range, context)
    return match (context.preference, selection.counted_from) {
      (:past, :start) => range.first > today or furthest is some(part) and part.days().first > today
      (:past, :end) => range.first > today
      (:future, :start) => range.last < today
      (:future, :end) => range.last < today or furthest is some(part) and part.days().last < today
    }
  }

  reading(expression, context, skips_current: false) returns when
    and if context.preference == :past {
      when.days().first > today
    } else {
      when.days().last < today
    }
}

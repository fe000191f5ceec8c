// What an expression stands for, which `evaluate` is proved to return. None of this is compiled.
//
// It says what each node is given to work on. What a node does with that is claimed by
// `Selection.pick`, and by the functions that an anchor's or an offset's meaning calls.

import ./answer { When }
import ./context { Context, Direction }
import ./evaluation_error { EvaluationError }
import ./expression { Expression }
import ./span_rules { may_follow, period_left_open, span_meaning }

pub spec fn meaning(expression: Expression, context: Context) -> When fails EvaluationError {
  match expression {
    :span(_, _) => meaning_of_offset_or_span(expression, context)
    else => meaning_alone(expression, context)
  }
}

// What anything but a span stands for.
pub spec fn meaning_alone(expression: Expression, context: Context) -> When fails EvaluationError {
  decreases (expression.levels(), 5)

  reading(expression, context, skips_current: gives_way(expression, context))
}

// With `skips_current`, an open name passes over the occurrence that holds today.
pub spec fn reading(expression: Expression, context: Context, skips_current: Bool) -> When
    fails EvaluationError {
  decreases (expression.levels(), 3)

  match expression {
    :anchor(anchor) => anchor.meaning(context, skips_current)
    :offset(_, _) => meaning_of_offset_or_span(expression, context)
    :selection(selection, inner) => {
      range = reading(inner, context, skips_current).days()
      selection.pick(range, context) else fail :no_such_selection(selection, range)
    }
    :span(_, _) => fail :nested_span
  }
}

// A range that's under way with only the other preference is kept, if it's of the right kind and no
// day is missing with the caller's.
pub spec fn meaning_of_offset_or_span(expression: Expression, context: Context) -> When
    fails EvaluationError {
  require expression is :offset(_, _) | :span(_, _)
  decreases (expression.levels(), 2)

  if not stays_under_way(expression) { return meaning_as_preferred(expression, context) }
  is_settled = meaning_as_preferred(expression, context) fails :no_such_selection(_, _)
    or meaning_as_preferred(expression, context) returns when and when.days().has(context.today)
  if not is_settled and meaning_other_way(expression, context) is some(under_way) {
    return under_way
  }

  meaning_as_preferred(expression, context)
}

// The kinds of range that the preference doesn't pass over while they're under way.
pub spec fn stays_under_way(expression: Expression) -> Bool {
  match expression {
    :span(start, end) => may_follow(start, end) != may_follow(end, start)
    :offset(offset, :selection(selection, range)) => offset == :to_period(:this, :week)
      and selection.unit is :day(_)
      and period_left_open(range) is some(period)
      and period != :week
    else => false
  }
}

// What an offset or a span stands for with the other preference, if that has today in it.
pub spec fn meaning_other_way(expression: Expression, context: Context) -> When? {
  require expression is :offset(_, _) | :span(_, _)
  decreases (expression.levels(), 1)

  preference: Direction = if context.preference == :future { :past } else { :future }
  if meaning_as_preferred(expression, Context { ..context, preference }) returns when
      and when.days().has(context.today) {
    when
  } else {
    none
  }
}

pub spec fn meaning_as_preferred(expression: Expression, context: Context) -> When
    fails EvaluationError {
  require expression is :offset(_, _) | :span(_, _)
  decreases (expression.levels(), 0)

  match expression {
    :offset(offset, inner) => offset.meaning(meaning_alone(inner, context), context)
    :span(start, end) => :range(span_meaning(start, end, context))
    :anchor(_) | :selection(_, _) => never
  }
}

// Whether what's selected from an open name's nearest occurrence is on the wrong side of today. A
// missing selection is, if its whole range is or if its count came to a part on that side.
pub spec fn gives_way(expression: Expression, context: Context) -> Bool {
  decreases (expression.levels(), 4)

  if not is_left_open(expression) { return false }
  today = context.today
  if reading(expression, context, skips_current: false) fails :no_such_selection(selection, range) {
    furthest = selection.furthest(range, context)
    return match (context.preference, selection.counted_from) {
      (:past, :start) => range.first > today or furthest is some(part) and part.days().first > today
      (:past, :end) => range.first > today
      (:future, :start) => range.last < today
      (:future, :end) => range.last < today or furthest is some(part) and part.days().last < today
    }
  }

  reading(expression, context, skips_current: false) returns when
    and if context.preference == :past {
      when.days().first > today
    } else {
      when.days().last < today
    }
}

pub spec fn is_left_open(expression: Expression) -> Bool {
  if expression is :selection(_, inner) {
    is_left_open(inner)
  } else {
    expression is :anchor(:open(_))
  }
}

// Works out the date or range that an expression stands for, from its anchor outward.

import ./answer { Answer, Assumption, When }
import ./context { Context }
import ./evaluation_error { EvaluationError }
import ./expression { Expression, max_levels }
import ./names { is_behind }
import ./periods { Range }
import ./selections { Selection }

type Found { when: When, assumed: Set<Assumption> }

pub fn evaluate(expression: Expression, context: Context) -> Answer fails EvaluationError {
  claim terminates
  claim if succeeds and is_left_open(expression) {
    not is_behind(result.when, context.today, context.preference)
  }

  found = settle(expression, context) catch TooDeep(_) { fail EvaluationError.too_deep }
  Answer { when: found.when, assumptions: found.assumed.keys() }
}

// Applies the preference to an open name together with what's selected from it. On March 10, the
// nearest March is this one, but someone who prefers the future means next year's "March 5".
fn settle(expression: Expression, context: Context) -> Found {
  claim if succeeds and is_left_open(expression) {
    not is_behind(result.when, context.today, context.preference)
  }

  if not is_open(expression) { return resolve(expression, context, skips_current: false) }

  found = resolve(expression, context, skips_current: false) catch EvaluationError(error) {
    :no_such_selection(selection, range) = error else fail error
    if not would_be_behind(selection, range, context) { fail error }
    return resolve(expression, context, skips_current: true)
  }

  if not is_behind(found.when, context.today, context.preference) { return found }
  resolve(expression, context, skips_current: true)
}

// Whether a selection that `range` lacks would have been passed over anyway. On April 15, someone
// who prefers the past means March by "the 31st", just as they do by "the 30th".
fn would_be_behind(selection: Selection, range: Range, context: Context) -> Bool {
  if is_behind(:range(range), context.today, context.preference) { return true }
  range.has(context.today) and match context.preference {
    :past => selection.counted_from == :start
    :future => selection.counted_from == :end
  }
}

fn resolve(expression: Expression, context: Context, skips_current: Bool) -> Found {
  max_depth max_levels
  claim if succeeds and skips_current and is_left_open(expression) {
    not is_behind(result.when, context.today, context.preference)
      and not result.when.days().has(context.today)
  }

  match expression {
    :anchor(anchor) => {
      var assumed = Set<Assumption>()
      when = anchor.locate(context, skips_current, edit assumed)
      Found { when, assumed }
    }
    :offset(offset, inner) => {
      var found = settle(inner, context)
      found.when = offset.apply(found.when, context, edit found.assumed)
      found
    }
    :selection(selection, inner) => {
      var found = resolve(inner, context, skips_current)
      range = found.when.days()
      found.when =
        selection.pick(range, context) else fail EvaluationError.no_such_selection(selection, range)
      selection.explain(range, found.when, context, edit found.assumed)
      found
    }
  }
}

// Whether an expression is an open name, or is selected from one with no offset in between.
fn is_open(expression: Expression) -> Bool {
  max_depth max_levels
  claim if succeeds { result == is_left_open(expression) }

  match expression {
    :anchor(anchor) => anchor is :open(_)
    :offset(_, _) => false
    :selection(_, inner) => is_open(inner)
  }
}

pub spec fn is_left_open(expression: Expression) -> Bool {
  if expression is :selection(_, inner) {
    is_left_open(inner)
  } else {
    expression is :anchor(:open(_))
  }
}

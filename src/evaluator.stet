// Works out the date or range that an expression stands for, from its anchor outward.

import ./answer { Answer, When }
import ./context { Context }
import ./evaluation_error { EvaluationError }
import ./explanation { Attempt, Notes, Outcome }
import ./expression { Expression, max_levels }
import ./meaning { is_left_open, meaning, meaning_alone, reading }
import ./names { is_behind }
import ./periods { Range }
import ./selections { Selection }
import ./under_way { offset_or_span }

pub fn evaluate(expression: Expression, context: Context) -> Answer fails EvaluationError {
  claim terminates
  claim (fails :too_deep) == (expression.levels() > max_levels)
  claim if succeeds { result.when == meaning(expression, context) }
  claim if fails error and error != :too_deep { meaning(expression, context) fails error }
  claim if succeeds and is_left_open(expression) {
    not is_behind(result.when, context.today, context.preference)
  }

  // This is what limits the recursion below.
  if expression.is_deeper_than(max_levels) { fail :too_deep }

  var notes = Notes()
  when = match expression {
    :span(_, _) => offset_or_span(expression, context, edit notes)
    else => settle(expression, context, edit notes)
  }

  Answer { when, assumptions: (take notes.assumed).into_list() }
}

// Applies the preference to an open name together with what's selected from it. On March 10, the
// nearest March is this one, but someone who prefers the future means next year's "March 5".
pub fn settle(expression: Expression, context: Context, edit notes: Notes) -> When {
  proved require expression.levels() <= max_levels
  decreases (expression.levels(), 8)
  claim if succeeds { result == meaning_alone(expression, context) }
  claim if fails error {
    error != :too_deep and meaning_alone(expression, context) fails error
  }

  claim if succeeds and is_left_open(expression) {
    not is_behind(result, context.today, context.preference)
  }

  if not is_open(expression) {
    // allow(deep-input): `evaluate` refuses a tree with more than `max_levels` levels.
    return resolve(expression, context, skips_current: false, edit notes)
  }

  nearest = try_nearest(expression, context, notes)
  if not is_passed_over(nearest.outcome, context) {
    return notes.accept(nearest, :preferred(context.preference))
  }

  notes.explain_passing_over(take nearest.assumed, expression, context, (other, trial) => {
    is_passed_over(try_nearest(expression, other, trial).outcome, other)
  })

  resolve(expression, context, skips_current: true, edit notes)
}

fn try_nearest(expression: Expression, context: Context, notes: Notes) -> Attempt {
  proved require expression.levels() <= max_levels
  decreases (expression.levels(), 6)

  notes.attempt((edit own) => resolve(expression, context, skips_current: false, edit own))
}

// Whether the preference passes over an open name's nearest occurrence, given what came of it.
fn is_passed_over(nearest: Outcome, context: Context) -> Bool {
  match nearest {
    :found(when) => is_behind(when, context.today, context.preference)
    :failed(:no_such_selection(selection, range)) => would_be_behind(selection, range, context)
    :failed(_) => false
  }
}

// Whether a selection that `range` lacks would have been passed over anyway. On April 15, someone
// who prefers the past means March by "the 31st", just as they do by "the 30th". On April 30, "the
// 30th" is April's, and so "the 31st" is missing.
fn would_be_behind(selection: Selection, range: Range, context: Context) -> Bool {
  if is_behind(:range(range), context.today, context.preference) { return true }
  counts_toward_wrong_side = (selection.counted_from == :start) == (context.preference == :past)
  counts_toward_wrong_side
    and selection.furthest(range, context) is some(part)
    and is_behind(part, context.today, context.preference)
}

pub fn resolve(
  expression: Expression,
  context: Context,
  skips_current: Bool,
  edit notes: Notes,
) -> When {
  proved require expression.levels() <= max_levels
  decreases (expression.levels(), 5)
  claim if succeeds { result == reading(expression, context, skips_current) }
  claim if fails error {
    error != :too_deep and reading(expression, context, skips_current) fails error
  }

  claim if succeeds and skips_current and is_left_open(expression) {
    not is_behind(result, context.today, context.preference)
      and not result.days().has(context.today)
  }

  match expression {
    :anchor(anchor) => anchor.locate(context, skips_current, edit notes.assumed)
    :offset(_, _) => offset_or_span(expression, context, edit notes)
    :selection(selection, inner) => {
      range = resolve(inner, context, skips_current, edit notes).days()
      picked = selection.pick(range, context)
      selection.explain(range, picked, context, edit notes.assumed)
      picked else fail EvaluationError.no_such_selection(selection, range)
    }
    :span(_, _) => fail EvaluationError.nested_span
  }
}

// Whether an expression is an open name, or is selected from one with no offset in between.
fn is_open(expression: Expression) -> Bool {
  proved require expression.levels() <= max_levels
  decreases expression.levels()
  claim result == is_left_open(expression)

  match expression {
    :anchor(anchor) => anchor is :open(_)
    :offset(_, _) | :span(_, _) => false
    :selection(_, inner) => is_open(inner)
  }
}

// Applies the preference to an open name together with what's selected from it. On March 10, the
// nearest March is this one, but someone who prefers the future means next year's "March 5".

import ./answer { When }
import ./context { Context }
import ./evaluation_error { EvaluationError }
import ./explanation { Attempt, Notes, Outcome }
import ./expression { Expression, max_levels }
import ./meaning { open_meaning, reading }
import ./names { is_behind }
import ./periods { Range }
import ./selections { Selection }
import ./shapes { is_left_open }

// Whether an expression is an open name, or is selected from one with no offset in between.
pub fn is_open(expression: Expression) -> Bool {
  proved require expression.levels() <= max_levels
  decreases expression.levels()
  claim result == is_left_open(expression)

  match expression {
    :anchor(anchor) => anchor is :open(_)
    :offset(_, _) | :span(_, _) => false
    :selection(_, inner) => is_open(inner)
  }
}

// Selects from the name's nearest occurrence, or from the next if the preference passes that over.
pub fn find_open(expression: Expression, context: Context, edit notes: Notes) -> When
    fails EvaluationError {
  proved require is_left_open(expression) and expression.levels() <= max_levels
  claim if succeeds { result == open_meaning(expression, context) }
  claim if fails error {
    error != :too_deep and open_meaning(expression, context) fails error
  }

  claim if succeeds { not is_behind(result, context.today, context.preference) }

  // With nothing selected from it, the nearest occurrence is never on the wrong side of today.
  if expression is :anchor(name) {
    return name.locate(context, skips_current: false, edit notes.assumed)
  }

  nearest = try_nearest(expression, context, notes)
  if not is_passed_over(nearest.outcome, context) {
    return notes.accept(nearest, :preferred(context.preference))
  }

  notes.explain_passing_over(take nearest.assumed, expression, context, (other, trial) => {
    is_passed_over(try_nearest(expression, other, trial).outcome, other)
  })

  find_in_occurrence(expression, context, skips_current: true, edit notes)
}

fn try_nearest(expression: Expression, context: Context, notes: Notes) -> Attempt {
  proved require is_left_open(expression) and expression.levels() <= max_levels

  notes.attempt((edit own) => {
    find_in_occurrence(expression, context, skips_current: false, edit own)
  })
}

// Whether the preference passes over the nearest occurrence, given what came of trying it.
fn is_passed_over(nearest: Outcome, context: Context) -> Bool {
  match nearest {
    :found(when) => is_behind(when, context.today, context.preference)
    :failed(:no_such_selection(selection, range)) => would_be_behind(selection, range, context)
    :failed(_) => false
  }
}

// Whether a selection that `range` lacks would have been passed over anyway. On April 15, someone
// who prefers the past means March by "the 31st", just as they do by "the 30th". On April 30, "the
// 30th" is April's, and so "the 31st" is missing.
fn would_be_behind(selection: Selection, range: Range, context: Context) -> Bool {
  if is_behind(:range(range), context.today, context.preference) { return true }
  counts_toward_wrong_side = (selection.counted_from == :start) == (context.preference == :past)
  counts_toward_wrong_side
    and selection.furthest(range, context) is some(part)
    and is_behind(part, context.today, context.preference)
}

// Selects from the name's nearest occurrence. With `skips_current`, that's the nearest one that
// doesn't hold today.
pub fn find_in_occurrence(
  expression: Expression,
  context: Context,
  skips_current: Bool,
  edit notes: Notes,
) -> When fails EvaluationError {
  proved require is_left_open(expression) and expression.levels() <= max_levels
  decreases expression.levels()
  claim if succeeds { result == reading(expression, context, skips_current) }
  claim if fails error {
    error != :too_deep and reading(expression, context, skips_current) fails error
  }

  claim if succeeds and skips_current {
    not is_behind(result, context.today, context.preference)
      and not result.days().has(context.today)
  }

  match expression {
    :anchor(anchor) => anchor.locate(context, skips_current, edit notes.assumed)
    :selection(selection, inner) => {
      base = find_in_occurrence(inner, context, skips_current, edit notes)
      selection.apply(base, context, edit notes.assumed)
    }
    :offset(_, _) | :span(_, _) => never
  }
}

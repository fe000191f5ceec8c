// Works out the date or range that an expression stands for, from its anchor outward.

import time { Date }
import ./answer { Answer, Assumption, When, holidays_in }
import ./context { Context }
import ./evaluation_error { EvaluationError }
import ./expression { Expression, max_levels }
import ./meaning { gives_way, is_left_open, meaning, meaning_alone, reading }
import ./names { is_behind }
import ./periods { Range }
import ./selections { Selection }
import ./under_way { offset_or_span }

pub fn evaluate(expression: Expression, context: Context) -> Answer fails EvaluationError {
  claim terminates
  claim (fails :too_deep) == (expression.levels() > max_levels)
  claim if succeeds { result.when == meaning(expression, context) }
  claim if fails error and error != :too_deep { meaning(expression, context) fails error }
  claim if succeeds and is_left_open(expression) {
    not is_behind(result.when, context.today, context.preference)
  }

  // This is what limits the recursion below.
  if expression.is_deeper_than(max_levels) { fail :too_deep }

  var assumed = Set<Assumption>()
  when = match expression {
    :span(_, _) => offset_or_span(expression, context, is_trial: false, edit assumed)
    else => settle(expression, context, is_trial: false, edit assumed)
  }

  Answer { when, assumptions: assumed.keys() }
}

// Applies the preference to an open name together with what's selected from it. On March 10, the
// nearest March is this one, but someone who prefers the future means next year's "March 5".
//
// A trial only asks what a holiday changes, so it doesn't make trials of its own to see which
// holidays to list. Trials within trials could take hours.
pub fn settle(
  expression: Expression,
  context: Context,
  is_trial: Bool,
  edit assumed: Set<Assumption>,
) -> When {
  proved require expression.levels() <= max_levels
  decreases (expression.levels(), 8)
  claim if succeeds { result == meaning_alone(expression, context) }
  claim if fails error {
    error != :too_deep and meaning_alone(expression, context) fails error
  }

  claim if succeeds and is_left_open(expression) {
    not is_behind(result, context.today, context.preference)
  }

  if not is_open(expression) {
    // allow(deep-input): `evaluate` refuses a tree with more than `max_levels` levels.
    return resolve(expression, context, skips_current: false, is_trial, edit assumed)
  }

  if try_nearest(expression, context, edit assumed) is some(when) { return when }

  // The holidays that the first try skipped stay listed if they're why it was passed over. An open
  // name is the innermost node, so nothing else has been assumed yet.
  skipped = holidays_in(assumed)
  if not is_trial
      and not skipped.is_empty()
      and is_passed_over_anyway(expression, context, skipped) {
    assumed.clear()
  }

  // The next occurrence's range may have no part of a month to leave out.
  assumed.retain(assumption => assumption is not :only_whole_counted(_))
  resolve(expression, context, skips_current: true, is_trial, edit assumed)
}

// Resolves an open name to its nearest occurrence. Returns none if the preference passes that over.
fn try_nearest(expression: Expression, context: Context, edit assumed: Set<Assumption>) -> When? {
  proved require is_left_open(expression)
  proved require expression.levels() <= max_levels
  decreases (expression.levels(), 6)
  claim (succeeds and result is none) == gives_way(expression, context)
  claim if succeeds and result is some(when) { when == reading(expression, context, false) }
  claim if fails error {
    error != :too_deep and reading(expression, context, false) fails error
  }

  claim if succeeds and result is some(when) {
    not is_behind(when, context.today, context.preference)
  }

  // Only selections stand over an open name, so this would make no trials anyway.
  when = resolve(
    expression,
    context,
    skips_current: false,
    is_trial: true,
    edit assumed,
  ) catch error {
    :no_such_selection(selection, range) = error else fail error
    if not would_be_behind(selection, range, context) { fail error }
    return none
  }

  if is_behind(when, context.today, context.preference) { none } else { when }
}

// Whether the nearest occurrence would be passed over without the holidays that it skipped.
fn is_passed_over_anyway(expression: Expression, context: Context, skipped: [Date]) -> Bool {
  proved require is_left_open(expression)
  proved require expression.levels() <= max_levels
  decreases (expression.levels(), 7)

  // One holiday may move a run of business days back, while another moves a day in that run ahead.
  // They'd hide each other if they were only left out together.
  var calendars: List<Set<Date>> = [Set()]
  if has_business_run(expression) {
    calendars += skipped.map(holiday => context.holidays.difference(Set.of([holiday])))
  }

  var other = Context { ..context, holidays: Set() }, unused = Set<Assumption>()
  for holidays in take calendars {
    other.holidays = holidays
    nearest = try_nearest(expression, other, edit unused) catch _ { return false }
    if nearest is not none { return false }
  }

  true
}

fn has_business_run(expression: Expression) -> Bool {
  proved require expression.levels() <= max_levels
  decreases expression.levels()

  expression is :selection(selection, inner)
    and (selection.unit == :run(:business_days) or has_business_run(inner))
}

// Whether a selection that `range` lacks would have been passed over anyway. On April 15, someone
// who prefers the past means March by "the 31st", just as they do by "the 30th". On April 30, "the
// 30th" is April's, and so "the 31st" is missing.
fn would_be_behind(selection: Selection, range: Range, context: Context) -> Bool {
  if is_behind(:range(range), context.today, context.preference) { return true }
  counts_toward_wrong_side = (selection.counted_from == :start) == (context.preference == :past)
  counts_toward_wrong_side
    and selection.furthest(range, context) is some(part)
    and is_behind(part, context.today, context.preference)
}

pub fn resolve(
  expression: Expression,
  context: Context,
  skips_current: Bool,
  is_trial: Bool,
  edit assumed: Set<Assumption>,
) -> When {
  proved require expression.levels() <= max_levels
  decreases (expression.levels(), 5)
  claim if succeeds { result == reading(expression, context, skips_current) }
  claim if fails error {
    error != :too_deep and reading(expression, context, skips_current) fails error
  }

  claim if succeeds and skips_current and is_left_open(expression) {
    not is_behind(result, context.today, context.preference)
      and not result.days().has(context.today)
  }

  match expression {
    :anchor(anchor) => anchor.locate(context, skips_current, edit assumed)
    :offset(_, _) => offset_or_span(expression, context, is_trial, edit assumed)
    :selection(selection, inner) => {
      range = resolve(inner, context, skips_current, is_trial, edit assumed).days()
      picked = selection.pick(range, context)
      selection.explain(range, picked, context, edit assumed)
      picked else fail EvaluationError.no_such_selection(selection, range)
    }
    :span(_, _) => fail EvaluationError.nested_span
  }
}

// Whether an expression is an open name, or is selected from one with no offset in between.
fn is_open(expression: Expression) -> Bool {
  proved require expression.levels() <= max_levels
  decreases expression.levels()
  claim result == is_left_open(expression)

  match expression {
    :anchor(anchor) => anchor is :open(_)
    :offset(_, _) | :span(_, _) => false
    :selection(_, inner) => is_open(inner)
  }
}

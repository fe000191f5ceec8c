// Keeps the preference from passing over a range that's under way. On May 12, "May 10" may be next
// year's, but "the week of May 10" and "May 1 to the 15th" are this year's.

import ./answer { Assumption, When, note_choice }
import ./context { Context, Direction }
import ./evaluation_error { EvaluationError }
import ./evaluator { settle }
import ./expression { Expression, max_levels }
import ./meaning { meaning_as_preferred, meaning_of_offset_or_span, meaning_other_way }
import ./selections { Selection }
import ./sides { could_follow, open_period }
import ./spans

pub fn offset_or_span(
  expression: Expression,
  context: Context,
  edit assumed: Set<Assumption>,
) -> When fails EvaluationError {
  proved require expression is :offset(_, _) | :span(_, _) and expression.levels() <= max_levels
  decreases (expression.levels(), 3)
  claim terminates
  claim if succeeds { result == meaning_of_offset_or_span(expression, context) }
  claim if fails error {
    error != :too_deep and meaning_of_offset_or_span(expression, context) fails error
  }

  if not is_kept_under_way(expression) { return as_preferred(expression, context, edit assumed) }

  var used = Set<Assumption>()
  when = choose(expression, context, edit used)
  note_choice(edit assumed, used, :preferred(context.preference))
  when
}

// Whether it's a span in which only one side can follow the other, or the week of a day whose month
// or year the preference chooses. Choosing a day's quarter chooses its month.
fn is_kept_under_way(expression: Expression) -> Bool {
  proved require expression.levels() <= max_levels

  match expression {
    :span(start, end) => could_follow(start, end) != could_follow(end, start)
    :offset(:to_period(:this, :week), :selection(Selection { unit: :day(_), .. }, range)) =>
      open_period(range) is some(:month | :quarter | :year)
    else => false
  }
}

// Goes by the caller's preference, unless only the other one gives a range that has today in it.
fn choose(expression: Expression, context: Context, edit used: Set<Assumption>) -> When
    fails EvaluationError {
  proved require expression is :offset(_, _) | :span(_, _) and expression.levels() <= max_levels
  decreases (expression.levels(), 2)

  preferred = as_preferred(expression, context, edit used) catch error {
    if error is :no_such_selection(_, _) { fail error }
    return other_way(expression, context, edit used) else fail error
  }

  if preferred.days().has(context.today) { return preferred }
  other_way(expression, context, edit used) else preferred
}

// Returns the range that the other preference gives, if that's under way. Its assumptions then
// replace those in `used`.
fn other_way(expression: Expression, context: Context, edit used: Set<Assumption>) -> When? {
  proved require expression is :offset(_, _) | :span(_, _) and expression.levels() <= max_levels
  decreases (expression.levels(), 1)
  claim result == meaning_other_way(expression, context)

  preference: Direction = if context.preference == :past { :future } else { :past }
  var other = Set<Assumption>()
  when = as_preferred(expression, Context { ..context, preference }, edit other) catch _ {
    return none
  }

  if not when.days().has(context.today) { return none }
  used = other
  when
}

fn as_preferred(expression: Expression, context: Context, edit assumed: Set<Assumption>) -> When
    fails EvaluationError {
  proved require expression is :offset(_, _) | :span(_, _) and expression.levels() <= max_levels
  decreases (expression.levels(), 0)
  claim if succeeds { result == meaning_as_preferred(expression, context) }
  claim if fails error {
    error != :too_deep and meaning_as_preferred(expression, context) fails error
  }

  match expression {
    :offset(offset, inner) => {
      base = settle(inner, context, edit assumed)
      offset.apply(base, context, edit assumed)
    }
    :span(start, end) => :range(spans.days_of(start, end, context, edit assumed))
    :anchor(_) | :selection(_, _) => never
  }
}

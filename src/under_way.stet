// Keeps the preference from passing over a range that's under way. On May 12, "May 10" may be next
// year's, but "the week of May 10" and "May 1 to the 15th" are this year's.

import ./answer { Assumption, When }
import ./context { Context, Direction }
import ./evaluation_error { EvaluationError }
import ./evaluator { settle }
import ./explanation { Attempt, Notes }
import ./expression { Expression, max_levels }
import ./meaning { meaning_as_preferred, meaning_of_offset_or_span, stays_under_way }
import ./selections { Selection }
import ./sides { could_follow, open_period }
import ./spans

pub fn offset_or_span(expression: Expression, context: Context, edit notes: Notes) -> When
    fails EvaluationError {
  proved require expression is :offset(_, _) | :span(_, _) and expression.levels() <= max_levels
  decreases (expression.levels(), 4)
  claim terminates
  claim if succeeds { result == meaning_of_offset_or_span(expression, context) }
  claim if fails error {
    error != :too_deep and meaning_of_offset_or_span(expression, context) fails error
  }

  if not is_kept_under_way(expression) { return as_preferred(expression, context, edit notes) }

  (given, dropped) = choose(expression, context, notes)
  holidays = notes.holidays_behind_choice(given, dropped, expression, context, (other, trial) => {
    choose(expression, other, trial).0.outcome == given.outcome
  })

  when = notes.accept(given, :preferred(context.preference))
  for holiday in holidays { notes.assumed.add(:skipped_holiday(holiday)) }
  when
}

// Whether it's a span in which only one side can follow the other, or the week of a day whose month
// or year the preference chooses. Choosing a day's quarter chooses its month.
fn is_kept_under_way(expression: Expression) -> Bool {
  proved require expression.levels() <= max_levels
  claim result == stays_under_way(expression)

  match expression {
    :span(start, end) => could_follow(start, end) != could_follow(end, start)
    :offset(:to_period(:this, :week), :selection(Selection { unit: :day(_), .. }, range)) =>
      open_period(range) is some(:month | :quarter | :year)
    else => false
  }
}

// Goes by the caller's preference, unless only the other one gives a range that has today in it.
// Returns the attempt that's chosen, and what the other one assumed.
fn choose(expression: Expression, context: Context, notes: Notes) -> (Attempt, Set<Assumption>) {
  proved require expression is :offset(_, _) | :span(_, _) and expression.levels() <= max_levels
  decreases (expression.levels(), 2)

  preferred = notes.attempt((edit own) => as_preferred(expression, context, edit own))
  if is_under_way(preferred, context) or preferred.outcome is :failed(:no_such_selection(_, _)) {
    return (preferred, Set())
  }

  preference: Direction = if context.preference == :past { :future } else { :past }
  other = notes.attempt((edit own) => {
    as_preferred(expression, Context { ..context, preference }, edit own)
  })

  if is_under_way(other, context) {
    (other, take preferred.assumed)
  } else {
    (preferred, take other.assumed)
  }
}

fn is_under_way(range: Attempt, context: Context) -> Bool {
  range.outcome is :found(when) and when.days().has(context.today)
}

fn as_preferred(expression: Expression, context: Context, edit notes: Notes) -> When
    fails EvaluationError {
  proved require expression is :offset(_, _) | :span(_, _) and expression.levels() <= max_levels
  decreases (expression.levels(), 0)
  claim if succeeds { result == meaning_as_preferred(expression, context) }
  claim if fails error {
    error != :too_deep and meaning_as_preferred(expression, context) fails error
  }

  match expression {
    :offset(offset, inner) => {
      base = settle(inner, context, edit notes)
      offset.apply(base, context, edit notes.assumed)
    }
    :span(start, end) => :range(spans.days_of(start, end, context, edit notes))
    :anchor(_) | :selection(_, _) => never
  }
}

// Keeps the preference from passing over a range that's under way. On May 12, "May 10" may be next
// year's, but "the week of May 10" and "May 1 to the 15th" are this year's.

import time { Date }
import ./answer { Assumption, When, holidays_in, note_choice }
import ./context { Context, Direction }
import ./evaluation_error { EvaluationError }
import ./evaluator { settle }
import ./expression { Expression, max_levels }
import ./meaning {
  meaning_as_preferred, meaning_of_offset_or_span, meaning_other_way, stays_under_way,
}
import ./offsets { Distance }
import ./selections { Selection }
import ./sides { could_follow, open_period }
import ./spans

pub fn offset_or_span(
  expression: Expression,
  context: Context,
  is_trial: Bool,
  edit assumed: Set<Assumption>,
) -> When fails EvaluationError {
  proved require expression is :offset(_, _) | :span(_, _) and expression.levels() <= max_levels
  decreases (expression.levels(), 4)
  claim terminates
  claim if succeeds { result == meaning_of_offset_or_span(expression, context) }
  claim if fails error {
    error != :too_deep and meaning_of_offset_or_span(expression, context) fails error
  }

  if not is_kept_under_way(expression) {
    return as_preferred(expression, context, is_trial, edit assumed)
  }

  var used = Set<Assumption>(), dropped = Set<Assumption>()
  when = choose(expression, context, is_trial, edit used, edit dropped) catch error {
    // A holiday may be why a span around this week has no answer with this preference.
    assumed.add_all(used)
    fail error
  }

  note_choice(edit assumed, used, :preferred(context.preference))
  unlisted = holidays_in(dropped.difference(used))
  if not is_trial
      and not unlisted.is_empty()
      and may_rest_on(unlisted, holidays_in(used), when, expression, context) {
    for holiday in unlisted { assumed.add(:skipped_holiday(holiday)) }
  }

  when
}

// Whether the answer would be different with only the holidays that it lists, or without one of
// those that were skipped in the range that wasn't chosen.
fn may_rest_on(
  unlisted: [Date],
  listed: [Date],
  answer: When,
  expression: Expression,
  context: Context,
) -> Bool {
  proved require expression is :offset(_, _) | :span(_, _) and expression.levels() <= max_levels
  decreases (expression.levels(), 3)

  // Such a count may take seconds, which is too long to repeat for each holiday.
  if counts_far(expression) { return true }

  var trial = Context { ..context, holidays: Set() }
  var used = Set<Assumption>(), dropped = Set<Assumption>()
  for index in 0..=unlisted.size {
    trial.holidays = match unlisted.get(index) {
      some(holiday) => context.holidays.difference(Set.of([holiday]))
      none => Set.of(listed)
    }

    when = choose(expression, trial, is_trial: true, edit used, edit dropped) catch _ {
      return true
    }

    if when != answer { return true }
  }

  false
}

// Whether an offset counts more business days or named weekdays than a year has days.
fn counts_far(expression: Expression) -> Bool {
  proved require expression.levels() <= max_levels
  decreases expression.levels()

  match expression {
    :anchor(_) => false
    :offset(:by(Distance { amount, unit: :day(:business | :weekday(_)), .. }), _) if amount > 366 =>
      true
    :offset(_, inner) | :selection(_, inner) => counts_far(inner)
    :span(start, end) => counts_far(start) or counts_far(end)
  }
}

// Whether it's a span in which only one side can follow the other, or the week of a day whose month
// or year the preference chooses. Choosing a day's quarter chooses its month.
fn is_kept_under_way(expression: Expression) -> Bool {
  proved require expression.levels() <= max_levels
  claim result == stays_under_way(expression)

  match expression {
    :span(start, end) => could_follow(start, end) != could_follow(end, start)
    :offset(:to_period(:this, :week), :selection(Selection { unit: :day(_), .. }, range)) =>
      open_period(range) is some(:month | :quarter | :year)
    else => false
  }
}

// Goes by the caller's preference, unless only the other one gives a range that has today in it.
// `used` gets the assumptions of the range that's chosen, and `dropped` those of the other.
fn choose(
  expression: Expression,
  context: Context,
  is_trial: Bool,
  edit used: Set<Assumption>,
  edit dropped: Set<Assumption>,
) -> When fails EvaluationError {
  proved require expression is :offset(_, _) | :span(_, _) and expression.levels() <= max_levels
  decreases (expression.levels(), 2)

  preferred = as_preferred(expression, context, is_trial, edit used) catch error {
    if error is :no_such_selection(_, _) { fail error }
    return other_way(expression, context, is_trial, edit used, edit dropped) else fail error
  }

  if preferred.days().has(context.today) { return preferred }
  other_way(expression, context, is_trial, edit used, edit dropped) else preferred
}

// Returns the range that the other preference gives, if that's under way.
fn other_way(
  expression: Expression,
  context: Context,
  is_trial: Bool,
  edit used: Set<Assumption>,
  edit dropped: Set<Assumption>,
) -> When? {
  proved require expression is :offset(_, _) | :span(_, _) and expression.levels() <= max_levels
  decreases (expression.levels(), 1)
  claim result == meaning_other_way(expression, context)

  preference: Direction = if context.preference == :past { :future } else { :past }
  when = as_preferred(
    expression,
    Context { ..context, preference },
    is_trial,
    edit dropped,
  ) catch _ {
    return none
  }

  if not when.days().has(context.today) { return none }
  swap(edit used, edit dropped)
  when
}

fn as_preferred(
  expression: Expression,
  context: Context,
  is_trial: Bool,
  edit assumed: Set<Assumption>,
) -> When fails EvaluationError {
  proved require expression is :offset(_, _) | :span(_, _) and expression.levels() <= max_levels
  decreases (expression.levels(), 0)
  claim if succeeds { result == meaning_as_preferred(expression, context) }
  claim if fails error {
    error != :too_deep and meaning_as_preferred(expression, context) fails error
  }

  match expression {
    :offset(offset, inner) => {
      base = settle(inner, context, is_trial, edit assumed)
      offset.apply(base, context, edit assumed)
    }
    :span(start, end) => :range(spans.days_of(start, end, context, is_trial, edit assumed))
    :anchor(_) | :selection(_, _) => never
  }
}

// Keeps the preference from passing over a range that's under way. On May 12, "May 10" may be next
// year's, but "the week of May 10" and "May 1 to the 15th" are this year's.

import ./answer { Assumption, When }
import ./context { Context, Direction }
import ./evaluation_error { EvaluationError }
import ./explanation { Attempt, Notes }
import ./expression { Expression, max_levels }
import ./offsets { Offset }
import ./selections { Selection }
import ./shapes { is_open_week, may_follow }
import ./sides { could_follow, open_period }

// One kind of range that's kept is the week of a day whose month or year the preference chooses.
// Choosing a day's quarter chooses its month.
pub fn is_week_of_open_day(offset: Offset, inner: Expression) -> Bool {
  proved require inner.levels() <= max_levels
  claim result == is_open_week(:offset(offset, inner))

  offset is :to_period(:this, :week)
    and inner is :selection(Selection { unit: :day(_), .. }, range)
    and open_period(range) is some(:month | :quarter | :year)
}

// The other is a span in which only one side can follow the other.
pub fn has_one_follower(start: Expression, end: Expression) -> Bool {
  proved require start.levels() <= max_levels and end.levels() <= max_levels
  claim result == (may_follow(start, end) != may_follow(end, start))

  could_follow(start, end) != could_follow(end, start)
}

// Goes by the caller's preference, unless only the other one gives a range that has today in it.
// `find` works out `range` with the settings that it's given.
pub fn keep_under_way(
  range: Expression,
  context: Context,
  edit notes: Notes,
  find: fn(Context, edit Notes) -> When fails EvaluationError,
) -> When fails EvaluationError {
  proved require range.levels() <= max_levels

  (given, dropped) = choose_preference(context, notes, find)
  holidays = notes.holidays_behind_choice(given, dropped, range, context, (other, trial) => {
    choose_preference(other, trial, find).0.outcome == given.outcome
  })

  when = notes.accept(given, :preferred(context.preference))
  for holiday in holidays { notes.assumed.add(:skipped_holiday(holiday)) }
  when
}

// Returns the attempt that's given, and what was assumed for the one that's dropped, if any.
fn choose_preference(
  context: Context,
  notes: Notes,
  find: fn(Context, edit Notes) -> When fails EvaluationError,
) -> (Attempt, Set<Assumption>) {
  preferred = notes.attempt((edit own) => find(context, edit own))

  // A missing day is still an error.
  if is_under_way(preferred, context) or preferred.outcome is :failed(:no_such_selection(_, _)) {
    return (preferred, Set())
  }

  preference: Direction = if context.preference == :past { :future } else { :past }
  other = notes.attempt((edit own) => find(Context { ..context, preference }, edit own))
  if is_under_way(other, context) {
    (other, take preferred.assumed)
  } else {
    (preferred, take other.assumed)
  }
}

fn is_under_way(range: Attempt, context: Context) -> Bool {
  range.outcome is :found(when) and when.days().has(context.today)
}

// Decides which assumptions an answer lists, when a phrase has several sides or tries. Nothing here
// can change a date.

import time { Date }
import ./answer { Assumption, When }
import ./context { Context }
import ./evaluation_error { EvaluationError }
import ./expression { Expression, max_levels }
import ./offsets { Distance }

// What a search for a date has assumed so far, in order. It's only ever added to.
pub type Notes {
  pub assumed: Set<Assumption>,
  // A trial only asks what a holiday changes, so it makes no trials of its own. Trials within
  // trials could take hours.
  is_trial: Bool,
}

pub fn Notes.new() -> Notes { Notes { assumed: Set(), is_trial: false } }

pub type Outcome = found(When) | failed(EvaluationError)

// A search that was made on the side. What it assumed is kept even if it failed, since a holiday
// may be why, and so why a span around it was dropped.
pub data Attempt { outcome: Outcome, assumed: Set<Assumption> }

// Makes a search, and leaves these notes as they are.
pub fn Notes.attempt(self, search: fn(edit Notes) -> When fails EvaluationError) -> Attempt {
  var own = Notes { assumed: Set(), is_trial: @is_trial }
  outcome = Outcome.found(search(edit own)) catch error { Outcome.failed(error) }
  Attempt { outcome, assumed: take own.assumed }
}

// Adds what an attempt assumed, and then returns what it found, or fails as it did. If it used a
// preference, `reason` is listed in its place, to say where that came from.
pub fn Notes.accept(edit self, take tried: Attempt, reason: Assumption) -> When
    fails EvaluationError {
  if @assumed.is_empty()
      and tried.assumed.all(used => used is not :preferred(_) or used == reason) {
    @assumed = take tried.assumed
  } else {
    for used in tried.assumed {
      @assumed.add(if used is :preferred(_) { reason } else { used })
    }
  }

  match tried.outcome {
    :found(when) => when
    :failed(error) => fail error
  }
}

// Adds what was assumed for an open name's nearest occurrence, which was passed over, unless that
// includes holidays that made no difference.
pub fn Notes.explain_passing_over(
  edit self,
  take nearest: Set<Assumption>,
  expression: Expression,
  context: Context,
  is_passed_over: fn(Context, Notes) -> Bool,
) {
  proved require expression.levels() <= max_levels

  skipped = holidays_in(nearest)
  if not @is_trial and not skipped.is_empty() {
    // One holiday may move a run of business days back, while another moves a day in that run
    // ahead. They'd hide each other if they were only left out together.
    one_by_one = if has_business_run(expression) { skipped[..] } else { [] }
    if not rests_on_holidays([], one_by_one, context, is_passed_over) { return }
  }

  // The next occurrence's range may have no part of a month to leave out.
  nearest.retain(assumption => assumption is not :only_whole_counted(_))
  if @assumed.is_empty() { @assumed = nearest } else { @assumed.add_all(nearest) }
}

// Returns the holidays that only the dropped one of two ranges skipped, if they may be why the
// other was given.
pub fn Notes.holidays_behind_choice(
  self,
  given: Attempt,
  dropped: Set<Assumption>,
  expression: Expression,
  context: Context,
  is_given: fn(Context, Notes) -> Bool,
) -> List<Date> {
  proved require expression.levels() <= max_levels

  if @is_trial or given.outcome is :failed(_) { return [] }
  unlisted =
    holidays_in(dropped).filter(holiday => not given.assumed.has(:skipped_holiday(holiday)))

  // A long count may take seconds, which is too long to repeat for each holiday.
  if unlisted.is_empty() or counts_far(expression) { return unlisted }
  if rests_on_holidays(holidays_in(given.assumed), unlisted, context, is_given) {
    unlisted
  } else {
    []
  }
}

// Whether a choice would come out differently with only the holidays that are `listed` anyway, or
// with all of the caller's but one of `one_by_one`. `is_same` makes the choice again, as a trial.
fn rests_on_holidays(
  listed: [Date],
  one_by_one: [Date],
  context: Context,
  is_same: fn(Context, Notes) -> Bool,
) -> Bool {
  trial = Notes { assumed: Set(), is_trial: true }
  var other = Context { ..context, holidays: Set.of(listed) }
  if not is_same(other, trial) { return true }
  for holiday in one_by_one {
    other.holidays = context.holidays.difference(Set.of([holiday]))
    if not is_same(other, trial) { return true }
  }

  false
}

fn holidays_in(assumed: Set<Assumption>) -> List<Date> {
  assumed.filter_map(assumption => if assumption is :skipped_holiday(date) { date } else { none })
}

fn has_business_run(expression: Expression) -> Bool {
  proved require expression.levels() <= max_levels
  decreases expression.levels()

  expression is :selection(selection, inner)
    and (selection.unit == :run(:business_days) or has_business_run(inner))
}

// Whether an offset counts more business days or named weekdays than a year has days.
fn counts_far(expression: Expression) -> Bool {
  proved require expression.levels() <= max_levels
  decreases expression.levels()

  match expression {
    :anchor(_) => false
    :offset(:by(Distance { amount, unit: :day(:business | :weekday(_)), .. }), _) if amount > 366 =>
      true
    :offset(_, inner) | :selection(_, inner) => counts_far(inner)
    :span(start, end) => counts_far(start) or counts_far(end)
  }
}

// What a span stands for, in terms of what its sides stand for alone. None of this is compiled.

import ./context { Context }
import ./counting { Count }
import ./evaluation_error { EvaluationError }
import ./expression { Expression, whole_period }
import ./meaning { is_left_open, meaning_alone, reading }
import ./offsets { Distance }
import ./periods { Period, Range }
import ./selections { Selection, Unit }

pub spec fn span_meaning(start: Expression, end: Expression, context: Context) -> Range
    fails EvaluationError {
  decreases (max(start.levels(), end.levels()), 8)

  (start_days, end_days) = side_meanings(start, end, context)
  if start_days.first > end_days.last { fail :runs_backward(start_days.first, end_days.last) }
  Range { first: start_days.first, last: end_days.last }
}

spec fn side_meanings(start: Expression, end: Expression, context: Context) -> (Range, Range)
    fails EvaluationError {
  decreases (max(start.levels(), end.levels()), 7)

  if may_follow(start, end) and (context.preference == :future or not may_follow(end, start)) {
    lead = meaning_alone(end, context).days()
    from_lead = Context { ..context, today: lead.last, preference: :past }
    return (meaning_after(start, end, lead, from_lead), lead)
  }

  if may_follow(end, start) {
    lead = meaning_alone(start, context).days()
    from_lead = Context { ..context, today: lead.first, preference: :future }
    return (lead, meaning_after(end, start, lead, from_lead))
  }

  for_start = if is_near_today(end) { Context { ..context, preference: :past } } else { context }
  for_end = if is_near_today(start) { Context { ..context, preference: :future } } else { context }
  (meaning_alone(start, for_start).days(), meaning_alone(end, for_end).days())
}

// What a side stands for when it follows `other`, whose days are `lead`.
pub spec fn meaning_after(
  side: Expression,
  other: Expression,
  lead: Range,
  from_lead: Context,
) -> Range fails EvaluationError {
  decreases (side.levels(), 6)

  days = meaning_alone(side, from_lead).days()
  if days == lead and is_same_place(side, other) {
    reading(side, from_lead, skips_current: true).days()
  } else {
    days
  }
}

// Whether a side is today, yesterday or tomorrow.
pub spec fn is_near_today(side: Expression) -> Bool {
  match side {
    :offset(:by(Distance { amount, unit, .. }), inner) =>
      amount == 1 and unit == :day(:calendar) and inner is :anchor(:today)
    else => side is :anchor(:today)
  }
}

pub spec fn may_follow(side: Expression, other: Expression) -> Bool {
  period_left_open(side) is some(period) and place(other, period) is not none
}

pub spec fn is_same_place(side: Expression, other: Expression) -> Bool {
  period_left_open(side) is some(period) and place(side, period) == place(other, period)
}

pub spec fn period_left_open(side: Expression) -> Period? {
  claim (result is not none) == is_left_open(side)

  match side {
    :anchor(:open(:weekday(_))) => :week
    :anchor(:open(:month(_) | :quarter(_))) => :year
    :anchor(:open(:any(period))) => period
    :selection(_, inner) => period_left_open(inner)
    else => none
  }
}

// The selections that lead to a side from a period of this kind, if it's placed in one.
pub spec fn place(side: Expression, period: Period) -> [Selection]? {
  match (side, period) {
    (:selection(selection, inner), _) => if whole_period(inner) == period {
      [selection]
    } else {
      (try place(inner, period)) + [selection]
    }
    (:anchor(:date(date)), :month) => [counted(date.day, :day(:calendar))]
    (:anchor(:date(date)), :year) => [
      counted(date.month, :period(:month)),
      counted(date.day, :day(:calendar)),
    ]
    (:anchor(:open(name) | :named(_, name)), _) => match (name, period) {
      (:weekday(weekday), :week) => [counted(1, :day(:weekday(weekday)))]
      (:month(month), :year) => [counted(month, :period(:month))]
      (:quarter(quarter), :year) => [counted(quarter, :period(:quarter))]
      else => none
    }
    else => none
  }
}

spec fn counted(position: Count, unit: Unit) -> Selection {
  Selection { position, unit, counted_from: :start }
}

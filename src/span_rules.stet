// What a span stands for, in terms of what its sides stand for alone. None of this is compiled.

import ./answer { When }
import ./context { Context }
import ./evaluation_error { EvaluationError }
import ./expression { Expression }
import ./meaning { kept_under_way, meaning_alone, reading }
import ./periods { Range }
import ./shapes { is_left_open, is_near_today, is_same_place, may_follow }

pub spec fn span_meaning(start: Expression, end: Expression, context: Context) -> When
    fails EvaluationError {
  if may_follow(start, end) == may_follow(end, start) {
    return :range(span_as_preferred(start, end, context))
  }

  kept_under_way(context, settings => :range(span_as_preferred(start, end, settings)))
}

pub spec fn span_as_preferred(start: Expression, end: Expression, context: Context) -> Range
    fails EvaluationError {
  (start_days, end_days) = side_meanings(start, end, context)
  if start_days.first > end_days.last { fail :runs_backward(start_days.first, end_days.last) }
  Range { first: start_days.first, last: end_days.last }
}

spec fn side_meanings(start: Expression, end: Expression, context: Context) -> (Range, Range)
    fails EvaluationError {
  if may_follow(start, end) and (context.preference == :future or not may_follow(end, start)) {
    lead = meaning_alone(end, context).days()
    from_lead = Context { ..context, today: lead.last, preference: :past }
    return (meaning_after(start, end, lead, from_lead), lead)
  }

  if may_follow(end, start) {
    lead = meaning_alone(start, context).days()
    from_lead = Context { ..context, today: lead.first, preference: :future }
    return (lead, meaning_after(end, start, lead, from_lead))
  }

  for_start = if is_near_today(end) { Context { ..context, preference: :past } } else { context }
  for_end = if is_near_today(start) { Context { ..context, preference: :future } } else { context }
  (meaning_alone(start, for_start).days(), meaning_alone(end, for_end).days())
}

// What a side stands for when it follows `other`, whose days are `lead`.
pub spec fn meaning_after(
  side: Expression,
  other: Expression,
  lead: Range,
  from_lead: Context,
) -> Range fails EvaluationError {
  require is_left_open(side)

  days = meaning_alone(side, from_lead).days()
  if days == lead and is_same_place(side, other) {
    reading(side, from_lead, skips_current: true).days()
  } else {
    days
  }
}

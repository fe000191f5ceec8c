// Works out the days of a span, such as "from March 1 to March 15".

import ./answer { Assumption }
import ./context { Context }
import ./evaluation_error { EvaluationError }
import ./evaluator { settle }
import ./expression { Expression, max_levels }
import ./periods { Range }

// Returns the range from the first day of `start` through the last day of `end`.
pub fn days_of(
  start: Expression,
  end: Expression,
  context: Context,
  edit assumed: Set<Assumption>,
) -> Range fails EvaluationError {
  proved require start.levels() <= max_levels and end.levels() <= max_levels

  first = alone(start, context, edit assumed).first
  last = alone(end, context, edit assumed).last
  if first.day_number() > last.day_number() { fail :runs_backward(first, last) }
  assumed.add(:span_includes_both_ends)
  Range { first, last }
}

fn alone(side: Expression, context: Context, edit assumed: Set<Assumption>) -> Range {
  proved require side.levels() <= max_levels

  // `settle` may clear the set that it's given, which mustn't lose what the other side assumed.
  var used = Set<Assumption>()
  days = settle(side, context, edit used).days()
  assumed.add_all(used)
  days
}

// A run is as long as was asked for. This is rule 11 of NOTES.md.

import /datephrase { Context, Count, Edge, Expression, Measure, Range, Selection, evaluate }
import /src/counting { is_of_kind, tally }
import /src/periods { first_day_number, last_day_number }
import ./selections { selected_from }

// A run is a range with exactly as many days, weeks or business days as were asked for, whatever
// it's selected from and whichever period the preference chooses.
pub proof fn a_run_is_as_long_as_asked(
  amount: Count,
  measure: Measure,
  counted_from: Edge,
  inner: Expression,
  context: Context,
) {
  spec selection = Selection { position: amount, unit: :run(measure), counted_from }

  claim if evaluate(:selection(selection, inner), context) returns answer {
    answer.when is :range(run) and has_length(run, amount, measure, context)
  }

  if selected_from(selection, inner, context) returns base {
    a_picked_run_has_its_length(amount, measure, counted_from, base.days(), context)
  }
}

spec fn has_length(run: Range, amount: Int, measure: Measure, context: Context) -> Bool {
  (first, last) = (run.first.day_number(), run.last.day_number())
  match measure {
    :days => last - first + 1 == amount
    :weeks => last - first + 1 == 7 * amount
    :business_days => tally(:business, first, last, context) == amount
      and is_of_kind(run.first, :business, context)
      and is_of_kind(run.last, :business, context)
  }
}

proof fn a_picked_run_has_its_length(
  amount: Count,
  measure: Measure,
  counted_from: Edge,
  range: Range,
  context: Context,
) {
  spec selection = Selection { position: amount, unit: :run(measure), counted_from }

  claim if selection.pick(range, context) is some(picked) {
    picked is :range(run) and has_length(run, amount, measure, context)
  }

  if selection.pick(range, context) is some(:range(run)) {
    every_day_counts(run.first.day_number(), run.last.day_number(), context)
  }
}

proof fn every_day_counts(first: Int, last: Int, context: Context) {
  require first_day_number <= first <= last <= last_day_number
  claim tally(:calendar, first, last, context) == last - first + 1
}

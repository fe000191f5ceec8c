// Works out a phrase that isn't a span, or one side of a span, from its anchor outward.

import ./answer { When }
import ./context { Context }
import ./evaluation_error { EvaluationError }
import ./explanation { Notes }
import ./expression { Expression, max_levels }
import ./meaning { meaning_alone, week_as_preferred, week_meaning }
import ./names { is_behind }
import ./open_names { find_open, is_open }
import ./shapes { is_left_open, is_open_week }
import ./under_way { is_week_of_open_day, keep_under_way }

pub fn find_alone(expression: Expression, context: Context, edit notes: Notes) -> When
    fails EvaluationError {
  proved require expression.levels() <= max_levels
  decreases expression.levels()
  claim if succeeds { result == meaning_alone(expression, context) }
  claim if fails error {
    error != :too_deep and meaning_alone(expression, context) fails error
  }

  claim if succeeds and is_left_open(expression) {
    not is_behind(result, context.today, context.preference)
  }

  if is_open(expression) { return find_open(expression, context, edit notes) }
  match expression {
    :anchor(anchor) => anchor.locate(context, skips_current: false, edit notes.assumed)
    :selection(selection, inner) => {
      base = find_alone(inner, context, edit notes)
      selection.apply(base, context, edit notes.assumed)
    }
    :offset(offset, day) if is_week_of_open_day(offset, day) =>
      find_week(expression, context, edit notes)
    :offset(offset, inner) => {
      base = find_alone(inner, context, edit notes)
      offset.apply(base, context, edit notes.assumed)
    }
    :span(_, _) => fail :nested_span
  }
}

// Works out "the week of May 10" or the like, which is kept while it's under way.
fn find_week(week: Expression, context: Context, edit notes: Notes) -> When fails EvaluationError {
  proved require is_open_week(week) and week.levels() <= max_levels
  claim if succeeds { result == week_meaning(week, context) }
  claim if fails error {
    error != :too_deep and week_meaning(week, context) fails error
  }

  keep_under_way(
    week,
    context,
    edit notes,
    (settings, edit own) => find_preferred_week(week, settings, edit own),
  )
}

fn find_preferred_week(week: Expression, context: Context, edit notes: Notes) -> When
    fails EvaluationError {
  proved require is_open_week(week) and week.levels() <= max_levels
  claim if succeeds { result == week_as_preferred(week, context) }
  claim if fails error {
    error != :too_deep and week_as_preferred(week, context) fails error
  }

  :offset(offset, day) = week else never
  base = find_open(day, context, edit notes)
  offset.apply(base, context, edit notes.assumed)
}

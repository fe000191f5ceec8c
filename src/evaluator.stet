// Works out the date or range that an expression stands for.
//
// Each of these files only calls those that are listed after it, and no function in them recurses
// except on the node inside its own:
// - src/spans.stet puts the two sides of a span together.
// - src/clauses.stet works out anything else, from its anchor outward.
// - src/open_names.stet chooses which Friday or March is meant.
// - src/under_way.stet tries both preferences, for the few ranges that need it.
// - src/explanation.stet decides what the answer says about all that.

import ./answer { Answer }
import ./clauses { find_alone }
import ./context { Context }
import ./evaluation_error { EvaluationError }
import ./explanation { Notes }
import ./expression { Expression, max_levels }
import ./meaning { meaning }
import ./names { is_behind }
import ./shapes { is_left_open }
import ./spans { find_span }
import ./under_way { has_one_follower, keep_under_way }

pub fn evaluate(expression: Expression, context: Context) -> Answer fails EvaluationError {
  claim terminates
  claim (fails :too_deep) == (expression.levels() > max_levels)
  claim if succeeds { result.when == meaning(expression, context) }
  claim if fails error and error != :too_deep { meaning(expression, context) fails error }
  claim if succeeds and is_left_open(expression) {
    not is_behind(result.when, context.today, context.preference)
  }

  // This is what limits the recursion.
  if expression.is_deeper_than(max_levels) { fail :too_deep }

  var notes = Notes()
  when = match expression {
    :span(start, end) if has_one_follower(start, end) => keep_under_way(
      expression,
      context,
      edit notes,
      (settings, edit own) => { :range(find_span(start, end, settings, edit own)) },
    )
    :span(start, end) => :range(find_span(start, end, context, edit notes))
    else => find_alone(expression, context, edit notes)
  }

  Answer { when, assumptions: notes.assumed.keys() }
}

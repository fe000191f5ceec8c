// Reads English phrases such as "the second Friday of next month" into an expression, and evaluates
// it against a date that the caller supplies.

pub module

must only panic explicitly

import ./src/anchors
import ./src/answer
import ./src/context
import ./src/counting
import ./src/evaluation_error
import ./src/evaluator
import ./src/expression { max_levels }
import ./src/grammar
import ./src/meaning { meaning }
import ./src/names
import ./src/offsets
import ./src/parse_error
import ./src/periods
import ./src/selections

pub type Amount = offsets.Amount
pub type Anchor = anchors.Anchor
pub type Answer = answer.Answer
pub type Assumption = answer.Assumption
pub type Context = context.Context
pub type Count = counting.Count
pub type DayKind = counting.DayKind
pub type Direction = context.Direction
pub type Distance = offsets.Distance
pub type Edge = counting.Edge
pub type EvaluationError = evaluation_error.EvaluationError
pub type Expression = expression.Expression
pub type Name = names.Name
pub type Offset = offsets.Offset
pub type ParseError = parse_error.ParseError
pub type Period = periods.Period
pub type Quarter = names.Quarter
pub type Range = periods.Range
pub type Refusal = parse_error.Refusal
pub type Relation = offsets.Relation
pub type Selection = selections.Selection
pub type Unit = selections.Unit
pub type Weekday = periods.Weekday
pub type When = answer.When

// Reads a phrase. If any word is unknown, it fails at the first such word.
pub fn parse(phrase: Str) -> Expression fails ParseError { grammar.parse(phrase) }

// Returns the date or range that an expression stands for on `context.today`, with the assumptions
// that were used.
pub fn evaluate(expression: Expression, context: Context) -> Answer fails EvaluationError {
  claim terminates
  claim (fails :too_deep) == (expression.levels() > max_levels)
  claim if succeeds { result.when == meaning(expression, context) }
  claim if fails error and error != :too_deep { meaning(expression, context) fails error }

  evaluator.evaluate(expression, context)
}

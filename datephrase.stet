// Reads English phrases such as "the second Friday of next month" into an expression, and evaluates
// it against a date that the caller supplies.

pub module

must only panic explicitly

import ./src/anchors
import ./src/answer
import ./src/context
import ./src/counting
import ./src/evaluation_error
import ./src/evaluator
import ./src/expression
import ./src/grammar
import ./src/meaning { meaning }
import ./src/names { is_behind }
import ./src/offsets
import ./src/parse_error
import ./src/periods
import ./src/selections
import ./src/shapes { is_left_open }
import ./src/tokens { first_unknown, words_of }

pub type Amount = offsets.Amount
pub type Anchor = anchors.Anchor
pub type Answer = answer.Answer
pub type Assumption = answer.Assumption
pub type Context = context.Context
pub type Count = counting.Count
pub type DayKind = counting.DayKind
pub type Direction = context.Direction
pub type Distance = offsets.Distance
pub type Edge = counting.Edge
pub type EvaluationError = evaluation_error.EvaluationError
pub type Expression = expression.Expression
pub type Measure = selections.Measure
pub type Name = names.Name
pub type Offset = offsets.Offset
pub type ParseError = parse_error.ParseError
pub type Period = periods.Period
pub type Quarter = names.Quarter
pub type Range = periods.Range
pub type Refusal = parse_error.Refusal
pub type Relation = offsets.Relation
pub type Selection = selections.Selection
pub type Step = selections.Step
pub type Unit = selections.Unit
pub type Weekday = periods.Weekday
pub type When = answer.When

// Reads a phrase. If any word is unknown, it fails at the first such word.
pub fn parse(phrase: Str) -> Expression fails ParseError {
  spec words = words_of(phrase)

  claim terminates
  claim if first_unknown(words) is some(index) {
    fails ParseError { reason: :unknown_word, word, at }
      and word == words[index].text
      and at == words[index].at
  }

  grammar.parse(phrase)
}

// Returns the date or range that an expression stands for on `context.today`, with the assumptions
// that were used.
pub fn evaluate(expression: Expression, context: Context) -> Answer fails EvaluationError {
  claim terminates
  claim never panics except ["deep recursion"]
  claim (fails :too_deep) == (expression.levels() > 32)
  claim if succeeds { result.when == meaning(expression, context) }
  claim if fails error and error != :too_deep { meaning(expression, context) fails error }
  claim if succeeds and is_left_open(expression) {
    not is_behind(result.when, context.today, context.preference)
  }

  evaluator.evaluate(expression, context)
}

// The tree that a phrase is read into. It holds nothing of the caller's calendar, so it can be kept
// and evaluated on another day.

import json { Json }
import ./anchors { Anchor }
import ./offsets { Offset }
import ./periods { Period }
import ./selections { Selection }

// The most nodes that may be nested, with the anchor. It keeps a hostile phrase from overflowing
// the stack, and every tree shallow enough to store as JSON.
pub const max_levels = 32

// A phrase's clauses add a level each, but the last may add four, as "March 5 next year" does. A
// span adds one more, but then its other side has taken at least one of the clauses.
pub const max_clauses = max_levels - 3

// "Three days before the end of next month" is an offset from a selection from an offset from
// today.
pub type Expression =
  | anchor(Anchor)
  | offset(Offset, Expression)
  | selection(Selection, Expression)
  // "March 1 to March 15". A span is a whole phrase, so it has no answer inside another node.
  | span(Expression, Expression)

pub Expression is Json { is_saved = true }

pub spec fn Expression.levels(self) -> Int {
  claim result >= 1

  match self {
    :anchor(_) => 1
    :offset(_, inner) | :selection(_, inner) => 1 + inner.levels()
    :span(start, end) => 1 + max(start.levels(), end.levels())
  }
}

// It looks no deeper than `limit`, so it's safe on any tree.
internal fn Expression.is_deeper_than(self, limit: u8) -> Bool {
  decreases limit
  claim result == (@levels() > limit)

  limit == 0 or match self {
    :anchor(_) => false
    :offset(_, inner) | :selection(_, inner) => inner.is_deeper_than(limit - 1)
    :span(start, end) => start.is_deeper_than(limit - 1) or end.is_deeper_than(limit - 1)
  }
}

// The kind of calendar period that an expression stands for on any day, if it stands for one. A
// week that's selected is just a block of seven days, and a run needn't even be that.
pub fn calendar_period(expression: Expression) -> Period? {
  match expression {
    :anchor(:open(name) | :named(_, name)) => match name {
      :weekday(_) => none
      :month(_) => :month
      :quarter(_) => :quarter
      :any(period) => period
    }
    :anchor(:year(_)) => :year
    :offset(:to_period(_, period), _) => period
    :selection(Selection { unit: :period(period), .. }, _) if period != :week => period
    else => none
  }
}

// Fails only for a tree that's far deeper than any that `parse` returns.
pub fn Expression.to_json(self) -> Text fails TooDeep { json.encode_deep(self) }

pub fn Expression.from_json(text: Str) -> Expression fails json.Error {
  json.decode_saved<Expression>(text)
}

pub proof fn reads_back(tree: Expression) {
  claim if tree.to_json() returns text { json.is_copy(some(Expression.from_json(text)), tree) }
}

// The tree that a phrase is read into. It holds nothing of the caller's calendar, so it can be kept
// and evaluated on another day.

import ./anchors { Anchor }
import ./offsets { Offset }
import ./selections { Selection }

// The most nodes that may be nested, with the anchor. It keeps a hostile phrase from overflowing
// the stack, and every tree shallow enough to store as JSON.
pub const max_levels = 32

// A phrase's clauses add a level each, but the last may add four, as "March 5 next year" does.
pub const max_clauses = max_levels - 3

// "Three days before the end of next month" is an offset from a selection from an offset from
// today.
pub type Expression = anchor(Anchor) | offset(Offset, Expression) | selection(Selection, Expression)

// Works out the days of a span, such as "from March 1 to March 15".

import ./answer { Assumption }
import ./clauses { find_alone }
import ./context { Context, Direction }
import ./counting { Edge }
import ./evaluation_error { EvaluationError }
import ./explanation { Notes }
import ./expression { Expression, max_levels }
import ./meaning { meaning_alone }
import ./open_names { find_in_occurrence, find_open }
import ./periods { Range }
import ./shapes { is_left_open, is_near_today }
import ./sides { follower, is_beside_today, names_same_place }
import ./span_rules { meaning_after, span_as_preferred }

// Returns the range from the first day of `start` through the last day of `end`.
pub fn find_span(start: Expression, end: Expression, context: Context, edit notes: Notes) -> Range
    fails EvaluationError {
  proved require start.levels() <= max_levels and end.levels() <= max_levels
  claim if succeeds { result == span_as_preferred(start, end, context) }
  claim if fails error {
    error != :too_deep and span_as_preferred(start, end, context) fails error
  }

  (first, last) = match follower(start, end, context.preference) {
    none => (
      by_itself(start, :start, end, context, edit notes).first,
      by_itself(end, :end, start, context, edit notes).last,
    )
    some(:start) => {
      lead = by_itself(end, :end, start, context, edit notes)
      (following(start, :start, end, lead, context, edit notes).first, lead.last)
    }
    some(:end) => {
      lead = by_itself(start, :start, end, context, edit notes)
      (lead.first, following(end, :end, start, lead, context, edit notes).last)
    }
  }

  if first.day_number() > last.day_number() { fail :runs_backward(first, last) }
  notes.assumed.add(:span_includes_both_ends)
  Range { first, last }
}

// Evaluates a side from today.
fn by_itself(
  side: Expression,
  edge: Edge,
  other: Expression,
  context: Context,
  edit notes: Notes,
) -> Range {
  proved require side.levels() <= max_levels

  spec settings = if is_near_today(other) {
    Context { ..context, preference: outward(edge) }
  } else {
    context
  }

  claim if succeeds { result == meaning_alone(side, settings).days() }
  claim if fails error {
    error != :too_deep and meaning_alone(side, settings) fails error
  }

  (preference, reason): (Direction, Assumption) = if is_beside_today(other) {
    (outward(edge), :side_looked_from_today(edge))
  } else {
    (context.preference, :preferred(context.preference))
  }

  tried = notes.attempt((edit own) => find_alone(side, Context { ..context, preference }, edit own))
  notes.accept(tried, reason).days()
}

// Evaluates a side as if today were the far end of `lead`, which is the other side's days.
fn following(
  side: Expression,
  edge: Edge,
  other: Expression,
  lead: Range,
  context: Context,
  edit notes: Notes,
) -> Range {
  proved require side.levels() <= max_levels and other.levels() <= max_levels
  proved require is_left_open(side)

  spec settings = match edge {
    :start => Context { ..context, today: lead.last, preference: :past }
    :end => Context { ..context, today: lead.first, preference: :future }
  }

  claim if succeeds { result == meaning_after(side, other, lead, settings) }
  claim if fails error {
    error != :too_deep and meaning_after(side, other, lead, settings) fails error
  }

  today = if edge == :start { lead.last } else { lead.first }
  from_lead = Context { ..context, today, preference: outward(edge) }
  tried = notes.attempt((edit own) => {
    nearest = find_open(side, from_lead, edit own)

    // "Friday to Friday" ends on the next one.
    if nearest.days() == lead and names_same_place(side, other) {
      find_in_occurrence(side, from_lead, skips_current: true, edit own)
    } else {
      nearest
    }
  })

  notes.accept(tried, :side_followed(edge)).days()
}

// The direction that leads from a span's other side to this one.
fn outward(edge: Edge) -> Direction {
  if edge == :start { :past } else { :future }
}

// Works out the days of a span, such as "from March 1 to March 15".

import ./answer { Assumption, note_choice }
import ./context { Context, Direction }
import ./counting { Edge }
import ./evaluation_error { EvaluationError }
import ./evaluator { resolve, settle }
import ./expression { Expression, max_levels }
import ./meaning { meaning_alone }
import ./periods { Range }
import ./sides { follower, is_beside_today, names_same_place }
import ./span_rules { is_near_today, meaning_after, span_meaning }

// Returns the range from the first day of `start` through the last day of `end`.
pub fn days_of(
  start: Expression,
  end: Expression,
  context: Context,
  is_trial: Bool,
  edit assumed: Set<Assumption>,
) -> Range fails EvaluationError {
  proved require start.levels() <= max_levels and end.levels() <= max_levels
  decreases (max(start.levels(), end.levels()), 10)
  claim if succeeds { result == span_meaning(start, end, context) }
  claim if fails error {
    error != :too_deep and span_meaning(start, end, context) fails error
  }

  (first, last) = match follower(start, end, context.preference) {
    none => (
      by_itself(start, :start, end, context, is_trial, edit assumed).first,
      by_itself(end, :end, start, context, is_trial, edit assumed).last,
    )
    some(:start) => {
      lead = by_itself(end, :end, start, context, is_trial, edit assumed)
      (following(start, :start, end, lead, context, is_trial, edit assumed).first, lead.last)
    }
    some(:end) => {
      lead = by_itself(start, :start, end, context, is_trial, edit assumed)
      (lead.first, following(end, :end, start, lead, context, is_trial, edit assumed).last)
    }
  }

  if first.day_number() > last.day_number() { fail :runs_backward(first, last) }
  assumed.add(:span_includes_both_ends)
  Range { first, last }
}

// Evaluates a side from today.
fn by_itself(
  side: Expression,
  edge: Edge,
  other: Expression,
  context: Context,
  is_trial: Bool,
  edit assumed: Set<Assumption>,
) -> Range {
  proved require side.levels() <= max_levels
  decreases (side.levels(), 9)

  spec settings = if is_near_today(other) {
    Context { ..context, preference: outward(edge) }
  } else {
    context
  }

  claim if succeeds { result == meaning_alone(side, settings).days() }
  claim if fails error {
    error != :too_deep and meaning_alone(side, settings) fails error
  }

  (preference, choice): (Direction, Assumption) = if is_beside_today(other) {
    (outward(edge), :side_looked_from_today(edge))
  } else {
    (context.preference, :preferred(context.preference))
  }

  // `settle` may clear the set that it's given, which mustn't lose what the other side assumed.
  var used = Set<Assumption>()
  when = settle(side, Context { ..context, preference }, is_trial, edit used) catch error {
    // A holiday may be why the span has no answer with this preference.
    assumed.add_all(used)
    fail error
  }

  note_choice(edit assumed, used, choice)
  when.days()
}

// Evaluates a side as if today were the far end of `lead`, which is the other side's days.
fn following(
  side: Expression,
  edge: Edge,
  other: Expression,
  lead: Range,
  context: Context,
  is_trial: Bool,
  edit assumed: Set<Assumption>,
) -> Range {
  proved require side.levels() <= max_levels and other.levels() <= max_levels
  decreases (side.levels(), 9)

  spec settings = match edge {
    :start => Context { ..context, today: lead.last, preference: :past }
    :end => Context { ..context, today: lead.first, preference: :future }
  }

  claim if succeeds { result == meaning_after(side, other, lead, settings) }
  claim if fails error {
    error != :too_deep and meaning_after(side, other, lead, settings) fails error
  }

  today = if edge == :start { lead.last } else { lead.first }
  from_lead = Context { ..context, today, preference: outward(edge) }
  var used = Set<Assumption>()
  days = {
    nearest = settle(side, from_lead, is_trial, edit used).days()

    // "Friday to Friday" ends on the next one.
    if nearest == lead and names_same_place(side, other) {
      resolve(side, from_lead, skips_current: true, is_trial, edit used).days()
    } else {
      nearest
    }
  } catch error {
    // A holiday may be why the span has no answer with this preference.
    assumed.add_all(used)
    fail error
  }

  note_choice(edit assumed, used, :side_followed(edge))
  days
}

// The direction that leads from a span's other side to this one.
fn outward(edge: Edge) -> Direction {
  if edge == :start { :past } else { :future }
}

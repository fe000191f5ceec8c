// Which generated phrases have to be refused, going by their words and never by a tree.

import datephrase { Period }
import ./phrases { Phrase, Pick }

// A generated phrase is refused only if it selects from a distance in periods, as "the start of 2
// months ago" does.
pub fn is_refused(phrase: Phrase) -> Bool {
  var follows_distance = phrase.base is :from_today(:periods(_, _, _))
  for clause in phrase.clauses {
    if follows_distance and clause is :select(_) { return true }
    follows_distance = clause is :away(:periods(_, _, _))
  }

  false
}

// Whether it selects a last week, month, quarter or year, which needs "of" or "in".
pub fn needs_link(pick: Pick) -> Bool { pick is :nth_period(1, _, :past) }

// "From" doesn't fit before an end.
pub fn is_an_end(pick: Pick) -> Bool {
  pick is :edge(:past) | :nth_day(1, :day | :business_day, :past)
}

pub fn starts_with_an_end(phrase: Phrase) -> Bool {
  match phrase.clauses.last() {
    some(outermost) => outermost is :select(pick) and is_an_end(pick)
    none => phrase.base is :part_of_unnamed(pick, _) and is_an_end(pick)
  }
}

// Whether "the 1st of" may come before it. A week that's selected is a block of seven days, and a
// run may have any length.
pub fn is_calendar_period(phrase: Phrase) -> Bool {
  phrase.whole() is some(period)
    and not (period == :week and phrase.all_clauses().last() is some(:select(_)))
}

pub fn is_bare_ordinal(phrase: Phrase) -> Bool {
  phrase.base is :day_alone(_) and phrase.clauses.is_empty()
}

// Whether it starts by selecting a numbered or last unit other than "day".
pub fn selects_other_unit(phrase: Phrase) -> Bool {
  pick = match (phrase.clauses.last(), phrase.base) {
    (some(:select(pick)), _) | (none, :part_of_unnamed(pick, _)) => pick
    else => return false
  }

  pick is not :edge(_) | :nth_day(_, :day, _)
}

// Whether it starts by selecting a numbered or last unit, or a run, from none of these periods.
pub fn counts_outside(phrase: Phrase, periods: [Period]) -> Bool {
  (pick, range): (Pick, Period?) = match (phrase.clauses.last(), phrase.base) {
    (some(:select(pick)), _) =>
      (pick, Phrase { ..phrase, clauses: phrase.clauses[..phrase.clauses.size - 1] }.whole())
    (none, :part_of_unnamed(pick, period)) => (pick, period)
    else => return false
  }

  pick is not :edge(_) and not periods.any(period => range == period)
}

// Whether no word may join two sides, because the first seems to share the second's unit or range.
pub fn are_kept_apart(start: Phrase, end: Phrase) -> Bool {
  is_bare_ordinal(start) and selects_other_unit(end)
    or start.base is :day_alone(_) and counts_outside(end, [:month])
}

// Whether "to" between these sides would be worded like "the second to last day".
pub fn sounds_like_a_count(start: Phrase, end: Phrase) -> Bool {
  start.base is :day_alone(2..=5) and end.words().starts_with("the last day ")
}

// Words a span with "between", which is never taken for part of "the 2nd to last". Returns none if
// the span is refused.
pub fn span_words(start: Phrase, end: Phrase) -> Text? {
  if is_refused(start) or is_refused(end) or are_kept_apart(start, end) { return none }
  "between {start.words()} and {end.words()}"
}

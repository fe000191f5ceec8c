// The words around and between the two sides of a span.

part of grammar

fn whole_phrase(edit reader: Reader) -> Expression {
  if reader.eat(:since) {
    today = unsaid_today(edit reader)
    return :span(side(edit reader), today)
  }

  if reader.eat(:until) {
    today = unsaid_today(edit reader)
    return :span(today, side(edit reader))
  }

  if reader.sees(:rest, u8(reader.sees(:the))) { return rest_of_period(edit reader) }
  one_or_two_sides(edit reader)
}

// "Since A" is "A to today", and has as many clauses. Otherwise its tree could be too deep.
fn unsaid_today(edit reader: Reader) -> Expression {
  reader.count_clause()
  :anchor(:today)
}

// "The rest of the month" or "the rest of this month".
fn rest_of_period(edit reader: Reader) -> Expression {
  _ = reader.eat(:the)
  reader.demand(:rest)
  reader.demand(:of)
  _ = reader.eat(:the)
  _ = reader.eat(:this)
  some(:period(period)) = reader.peek() else fail reader.refusal()
  one_word(edit reader, :span(:anchor(:today), period_from_today(:this, period)))
}

// "From A to B", "A to B", "between A and B", or A alone.
fn one_or_two_sides(edit reader: Reader) -> Expression {
  has_between = reader.eat(:between)
  must_span = has_between or reader.eat(:from)
  start = side(edit reader)
  lone_ordinal = reader.lone_ordinal.take()

  // "And" goes with "between", and no other joining word does.
  is_joined = reader.sees_joiner() and reader.sees(:conjunction) == has_between
  if not is_joined {
    if must_span { fail reader.refusal() }
    return start
  }

  joiner_misfits = reader.refusal()

  // "The second to the last day" could be "the second to last day", unless "from" came first.
  if not must_span
      and lone_ordinal is some(LoneOrdinal { position: 2..=5, unit: none })
      and sees_to_the_last_day(reader) {
    fail joiner_misfits
  }

  reader.advance()
  first_word = reader.peek(filler_size(reader))
  end = side(edit reader)
  if lone_ordinal is some(ordinal) and counted_unit(first_word, end) is some(unit) {
    // In "the second to the fourth Friday", the second is probably a Friday too, and not the 2nd.
    is_bare = ordinal.unit is none and start is :selection(_, :anchor(_))
    if is_bare and unit != :day(:calendar) { fail joiner_misfits }

    // In "the first week to the last week of 2028", the first is probably in 2028 too.
    is_end_lone = reader.lone_ordinal is not none and end is :selection(_, :anchor(_))
    if not is_end_lone and end is :selection(_, range) and not may_share(ordinal, range) {
      fail joiner_misfits
    }
  }

  :span(start, end)
}

fn sees_to_the_last_day(reader: Reader) -> Bool {
  reader.sees(:to) and reader.sees(:the, 1) and reader.sees(:last, 2) and reader.sees(:day, 3)
}

// Whether an ordinal with no range may be joined to a count in this one. It can only follow that
// count into a month, or into a year if that's what its own unit is counted in.
fn may_share(ordinal: LoneOrdinal, range: Expression) -> Bool {
  calendar_period(range) == :month
    or calendar_period(range) == :year and ordinal.unit is some(:period(:month | :quarter))
}

// How many tokens there are in the "on the" or "in the" that a side may start with.
fn filler_size(reader: Reader) -> u8 {
  preposition = u8(reader.sees(:on) or reader.sees(:inside))
  preposition + u8(reader.sees(:the, preposition))
}

// The unit that a side starts by selecting, as in "the fourth Friday" or "the last week of June".
// It takes the first word to tell "the third month of 2027" from "March 2027".
fn counted_unit(first_word: Meaning?, expression: Expression) -> Unit? {
  match (try first_word, expression) {
    (:ordinal(_) | :ordinal_from_end(_) | :keyword(:last), :selection(selection, _)) =>
      selection.unit
    (:ordinal(_), :offset(:by(distance), _)) => distance.unit
    else => none
  }
}

// The words around and between the two sides of a span.

part of grammar

fn whole_phrase(edit reader: Reader) -> Expression {
  if reader.eat(:since) {
    today = unsaid_today(edit reader)
    return :span(side(edit reader), today)
  }

  if reader.eat(:until) {
    today = unsaid_today(edit reader)
    return :span(today, side(edit reader))
  }

  if reader.sees(:rest, u8(reader.sees(:the))) { return rest_of_period(edit reader) }
  one_or_two_sides(edit reader)
}

// "Since A" is "A to today", and has as many clauses. Otherwise its tree could be too deep.
fn unsaid_today(edit reader: Reader) -> Expression {
  reader.count_clause()
  :anchor(:today)
}

// "The rest of the month" or "the rest of this month".
fn rest_of_period(edit reader: Reader) -> Expression {
  _ = reader.eat(:the)
  reader.demand(:rest)
  reader.demand(:of)
  _ = reader.eat(:the)
  _ = reader.eat(:this)
  some(:period(period)) = reader.peek() else fail reader.refusal()
  one_word(edit reader, :span(:anchor(:today), period_from_today(:this, period)))
}

// "From A to B", "A to B", "between A and B", or A alone.
fn one_or_two_sides(edit reader: Reader) -> Expression {
  has_between = reader.eat(:between)
  must_span = has_between or reader.eat(:from)

  // "The 2nd" has the same tree as "the second day", so it's known by its words.
  ordinal_at = filler_size(reader)
  starts_with_ordinal = reader.peek(ordinal_at) is some(:ordinal(_))
  after_ordinal = reader.remaining() - ordinal_at - 1
  start = side(edit reader)
  is_bare_ordinal = starts_with_ordinal and reader.remaining() == after_ordinal

  // "And" goes with "between", and no other joining word does.
  is_joined = reader.sees_joiner() and reader.sees(:conjunction) == has_between
  if not is_joined {
    if must_span { fail reader.refusal() }
    return start
  }

  // In "the second to the fourth Friday", the second is probably a Friday too, and not the 2nd.
  unit_left_out = reader.refusal()
  reader.advance()
  first_word = reader.peek(filler_size(reader))
  end = side(edit reader)
  if is_bare_ordinal and counted_unit(first_word, end) is some(unit) and unit != :day(:calendar) {
    fail unit_left_out
  }

  :span(start, end)
}

// How many tokens there are in the "on the" or "in the" that a side may start with.
fn filler_size(reader: Reader) -> u8 {
  preposition = u8(reader.sees(:on) or reader.sees(:inside))
  preposition + u8(reader.sees(:the, preposition))
}

// The unit that a side starts by selecting, as in "the fourth Friday" or "the last week of June".
// It takes the first word to tell "the third month of 2027" from "March 2027".
fn counted_unit(first_word: Meaning?, expression: Expression) -> Unit? {
  match (try first_word, expression) {
    (:ordinal(_) | :ordinal_from_end(_) | :keyword(:last), :selection(selection, _)) =>
      selection.unit
    (:ordinal(_), :offset(:by(distance), _)) => distance.unit
    else => none
  }
}

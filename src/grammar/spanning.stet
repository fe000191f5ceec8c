// The words around and between the two sides of a span.

part of grammar

fn whole_phrase(edit reader: Reader) -> Expression {
  if reader.eat(:since) {
    today = unsaid_today(edit reader)
    return :span(side(edit reader), today)
  }

  if reader.eat(:until) {
    today = unsaid_today(edit reader)
    return :span(today, side(edit reader))
  }

  if reader.sees(:rest, u8(reader.sees(:the))) { return rest_of_period(edit reader) }
  one_or_two_sides(edit reader)
}

// "Since A" is "A to today", and has as many clauses. Otherwise its tree could be too deep.
fn unsaid_today(edit reader: Reader) -> Expression {
  reader.count_clause()
  :anchor(:today)
}

// "The rest of the month" or "the rest of this month".
fn rest_of_period(edit reader: Reader) -> Expression {
  _ = reader.eat(:the)
  reader.demand(:rest)
  reader.demand(:of)
  _ = reader.eat(:the)
  _ = reader.eat(:this)
  some(:period(period)) = reader.peek() else fail reader.refusal()
  one_word(edit reader, :span(:anchor(:today), period_from_today(:this, period)))
}

// "From A to B", "A to B", "between A and B", or A alone.
fn one_or_two_sides(edit reader: Reader) -> Expression {
  has_between = reader.eat(:between)
  must_span = has_between or reader.eat(:from)
  start = worded_side(edit reader)

  // "And" goes with "between", and no other joining word does.
  is_joined = reader.sees_joiner() and reader.sees(:conjunction) == has_between
  if not is_joined {
    if must_span { fail reader.refusal() }
    return take start.expression
  }

  joiner_misfits = reader.refusal()
  if not must_span and may_count_from_end(start, reader) { fail joiner_misfits }
  reader.advance()
  end = worded_side(edit reader)
  if may_borrow_unit(start, end) or may_borrow_range(start, end) { fail joiner_misfits }
  :span(take start.expression, take end.expression)
}

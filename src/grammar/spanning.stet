// The words around and between the two sides of a span.

part of grammar

// "From A to B", "A to B", "between A and B", or A alone.
fn whole_phrase(edit reader: Reader) -> Expression {
  has_between = reader.eat(:between)
  must_span = has_between or reader.eat(:from)
  start = side(edit reader)

  // "And" goes with "between", and no other joining word does.
  is_joined = reader.sees_joiner() and reader.sees(:conjunction) == has_between
  if not is_joined {
    if must_span { fail reader.refusal() }
    return start
  }

  reader.advance()
  :span(start, side(edit reader))
}

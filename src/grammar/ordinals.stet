// The spans that are refused because their first side ends with an ordinal that has no range, and
// that may have been meant to go with the second side's words.

part of grammar

// A side, with what its words say that its tree doesn't. "The 2nd" has the same tree as "the second
// day of the month", and "the third month of 2027" the same as "March 2027".
data Side {
  expression: Expression,
  // The unit that it starts by counting, as in "the fourth Friday" or "the last week of June".
  counted_unit: Unit?,
  lone_ordinal: LoneOrdinal?,
}

// An ordinal with no range after it, such as "the 2nd" or "the first business day". It's bare if it
// has no unit either.
data LoneOrdinal { position: Count, unit: Step?, is_whole_side: Bool }

// "The second to the last day" could be "the second to last day". The reader is at the joiner.
fn may_count_from_end(start: Side, reader: Reader) -> Bool {
  start.lone_ordinal is some(LoneOrdinal { position: 2..=5, unit: none, .. })
    and reader.sees(:to)
    and reader.sees(:the, 1)
    and reader.sees(:last, 2)
    and reader.sees(:day, 3)
}

// In "the second to the fourth Friday", the second is probably a Friday too, and not the 2nd.
fn may_borrow_unit(start: Side, end: Side) -> Bool {
  start.lone_ordinal is some(LoneOrdinal { unit: none, is_whole_side: true, .. })
    and end.counted_unit is some(unit)
    and unit != :day(:calendar)
}

// In "the first week to the last week of 2028", the first is probably in 2028 too. But it can only
// follow the other side into a month, or into a year if that's what its own unit is counted in.
fn may_borrow_range(start: Side, end: Side) -> Bool {
  ordinal = start.lone_ordinal else return false
  range = end.counted_range() else return false
  match calendar_period(range) {
    some(:month) => false
    some(:year) => ordinal.unit is not some(:period(:month | :quarter))
    else => true
  }
}

// The range that a side starts by counting in, if it names one.
fn Side.counted_range(self) -> read Expression? {
  names_none = @lone_ordinal is some(ordinal) and ordinal.is_whole_side
  if @counted_unit is none or names_none { return none }
  if @expression is :selection(_, range) { range } else { none }
}

// Reads a side, and notes how it starts and ends.
fn worded_side(edit reader: Reader) -> Side {
  filler = filler_size(reader)
  first_word = reader.peek(filler)
  words_left = reader.remaining() - filler
  expression = side(edit reader)
  Side {
    counted_unit: counted_unit(first_word, expression),
    lone_ordinal: lone_ordinal_behind(reader, side_size: words_left - reader.remaining()),
    expression,
  }
}

// How many tokens there are in the "on the" or "in the" that a side may start with.
fn filler_size(reader: Reader) -> u8 {
  preposition = u8(reader.sees(:on) or reader.sees(:inside))
  preposition + u8(reader.sees(:the, preposition))
}

fn counted_unit(first_word: Meaning?, expression: Expression) -> Unit? {
  match (try first_word, expression) {
    (:ordinal(_) | :ordinal_from_end(_) | :keyword(:last), :selection(selection, _)) =>
      selection.unit
    (:ordinal(_), :offset(:by(distance), _)) => distance.unit
    else => none
  }
}

// Looks at the last words of the side that was just read, which has `side_size` after its filler.
fn lone_ordinal_behind(reader: Reader, side_size: Int) -> LoneOrdinal? {
  (position, unit, size): (Count, Step?, Int) = match (
    reader.peek_back(3),
    reader.peek_back(2),
    try reader.peek_back(1),
  ) {
    // "March 2nd" and "March the 2nd" have their range before them.
    (_, some(:name(:month(_))), :ordinal(_)) => return none
    (some(:name(:month(_))), some(:keyword(:the)), :ordinal(_)) => return none
    (_, _, :ordinal(n)) => (n, none, 1)
    (_, some(:ordinal(n)), word) => (n, try unit_named(word), 2)
    (some(:ordinal(n)), some(:keyword(:business)), :keyword(:day)) => (n, :day(:business), 3)
    else => return none
  }

  LoneOrdinal { position, unit, is_whole_side: size == side_size }
}

// The clauses that select from what follows them.

part of grammar

// "The start of …" or "the end of …".
fn edge_clause(edit reader: Reader, edge: Edge) -> Expression {
  reader.advance()
  if not eat_link(edit reader) { fail reader.refusal() }
  selected(1, :day(:calendar), edge, container(edit reader))
}

// "The 15th", "the second Friday of …", "the second to last day of …" or "the third Monday after
// …".
fn ordinal_clause(edit reader: Reader, position: Count) -> Expression {
  reader.advance()
  if position == 1 and reader.peek() is some(:number(_)) { return run_clause(edit reader, :start) }

  // "The 15th last month" is a day of last month, but "the second last month" could be that or the
  // month before last.
  if position is 2..=3 and reader.peek_relation() == :last and ends_with_period(reader) {
    fail reader.refusal()
  }

  if sees_to_of_count(reader) or reader.sees(:last) and not ends_with_period(reader) {
    _ = reader.eat(:to)
    reader.demand(:last)
    return from_end_clause(edit reader, position)
  }

  if reader.peek_unit() is none {
    return nth_day_of(
      position,
      month_after_day(edit reader) else month_of_day(edit reader, position),
    )
  }

  unit = reader.unit()
  if unit is :day(_) and before_or_after(edit reader) is some(direction) {
    return moved(position, unit, direction, clause(edit reader))
  }

  if stated_range(edit reader, unit) is some(range) {
    return selected(position, unit, :start, range)
  }

  selected(position, unit, :start, unnamed(usual_period(unit)))
}

// Whether a "to" after an ordinal goes on with a count, and so doesn't join the sides of a span.
fn sees_to_of_count(reader: Reader) -> Bool {
  if not reader.sees(:to) { return false }
  if reader.sees(:last, 1) { return true }

  // "The second to previous day of March" is a count too, and its fault is "previous".
  (reader.sees(:previous, 1) or reader.sees(:next, 1))
    and reader.peek_unit(2) is not none
    and sees_of_or_in(reader, 3 + u8(reader.sees(:business, 2)))
}

// Reads the "10 days of March" of "the first 10 days of March".
fn run_clause(edit reader: Reader, edge: Edge) -> Expression {
  amount = count(edit reader)
  measure = peek_measure(reader) else fail reader.refusal()
  _ = reader.unit()
  if not eat_of_or_in(edit reader) { fail reader.refusal() }

  // "The first 1 week" is the first week, and so names the same place in a span.
  unit: Unit = if amount == 1 and measure == :weeks { :period(:week) } else { :run(measure) }
  selected(amount, unit, edge, container(edit reader))
}

// Whether the number after "last" starts a run. With no "of" or "in", it's counted from today.
fn sees_run(reader: Reader) -> Bool {
  peek_measure(reader, 1) is not none and sees_of_or_in(reader, 2 + u8(reader.sees(:business, 1)))
}

fn peek_measure(reader: Reader, ahead: u8 = 0) -> Measure? {
  match try reader.peek_unit(ahead) {
    :day(:calendar) => :days
    :day(:business) => :business_days
    :period(:week) => :weeks
    else => none
  }
}

// Reads the "of next month" of "the 15th of next month". A week's or a quarter's 15th day would
// seldom be a 15th, so it has to be a month. But "the first of" may start any calendar period.
fn month_of_day(edit reader: Reader, day: Count) -> Expression {
  if not eat_link(edit reader) { return unnamed(:month) }
  wrong_range = reader.refusal()
  range = container(edit reader)
  fits = if day == 1 {
    calendar_period(range) is not none
  } else {
    calendar_period(range) == :month
  }

  if not fits { fail wrong_range }
  range
}

// Reads the "day of March" of "the second to last day of March". The range can't be left out, since
// "the second to last month" could be the month before last.
fn from_end_clause(edit reader: Reader, position: Count) -> Expression {
  unit = reader.unit()
  selected(position, unit, :end, stated_range(edit reader, unit) else fail reader.refusal())
}

// Reads what a unit is selected from, or returns none if the phrase doesn't say.
fn stated_range(edit reader: Reader, unit: Unit) -> Expression? {
  if eat_link(edit reader) { return container(edit reader) }
  if usual_period(unit) == :year { year_number(edit reader) } else { none }
}

// The period that a unit is usually counted in.
fn usual_period(unit: Unit) -> Period {
  match unit {
    :day(_) | :period(:week) | :run(_) => :month
    :period(:month | :quarter | :year) => :year
  }
}

// Reads the "next week" of "Friday of next week". A longer range has several Fridays, so the phrase
// would have to say which.
fn weekday_of_week(edit reader: Reader, weekday: Weekday) -> Expression {
  not_a_week = reader.refusal()
  week = container(edit reader)
  if not is_at_most_a_week(week) { fail not_a_week }
  selected(1, :day(:weekday(weekday)), :start, week)
}

// Whether a range is a week, or a run that can't have a weekday twice. Two business days may be a
// week apart.
fn is_at_most_a_week(range: Expression) -> Bool {
  :selection(Selection { position, unit, .. }, _) =
    range else return calendar_period(range) == :week
  match unit {
    :period(period) => period == :week
    :run(:days) => position <= 7
    :run(:business_days | :weeks) => position == 1
    :day(_) => false
  }
}

// Whether an expression is the last day or the last business day of a range.
fn is_an_end(expression: Expression) -> Bool {
  expression is :selection(Selection { position: 1, unit, counted_from: :end }, _)
    and unit is :day(:calendar | :business)
}

// Reads the "of" or "in" before a range. It may be left out of "the first Friday next month".
fn eat_link(edit reader: Reader) -> Bool { eat_of_or_in(edit reader) or ends_with_period(reader) }

// "Last month last year" could be a year before last month, so a last period needs its link.
fn eat_link_after_last(edit reader: Reader, unit: Unit) -> Bool {
  if unit is :period(_) { eat_of_or_in(edit reader) } else { eat_link(edit reader) }
}

fn eat_of_or_in(edit reader: Reader) -> Bool { reader.eat(:of) or reader.eat(:inside) }

fn sees_of_or_in(reader: Reader, ahead: u8) -> Bool {
  reader.sees(:of, ahead) or reader.sees(:inside, ahead)
}

// Whether all that's left of a side is two words such as "next month" or "last March".
fn ends_with_period(reader: Reader) -> Bool {
  reader.side_ends_after(2)
    and reader.peek_relation() is not none
    and reader.peek(1) is some(:period(_) | :name(:month(_) | :quarter(_)))
}

// Reads a range to select from. Only here may a period stand alone, as in "the end of the month".
fn container(edit reader: Reader) -> Expression {
  period_at = u8(reader.sees(:the))
  if reader.side_ends_after(period_at + 1) and reader.peek(period_at) is some(:period(period)) {
    _ = reader.eat(:the)
    return one_word(edit reader, unnamed(period))
  }

  // "2 months ago" is one day, so "the start of 2 months ago" would seldom be a month's start.
  not_a_range = reader.refusal()
  range = clause(edit reader)
  if range is :offset(:by(Distance { unit: :period(_), .. }), _) { fail not_a_range }
  range
}

fn unnamed(period: Period) -> Expression { :anchor(:open(:any(period))) }

fn selected(position: Count, unit: Unit, counted_from: Edge, take range: Expression) -> Expression {
  :selection(Selection { position, unit, counted_from }, range)
}

fn nth_day_of(position: Count, take range: Expression) -> Expression {
  selected(position, :day(:calendar), :start, range)
}

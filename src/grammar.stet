// Reads a phrase into an expression.
//
// A phrase is a run of clauses, each of which applies to all that follows it, and the last of which
// is an anchor: "3 days before | the end of | next month". A clause's first words decide its kind,
// so nothing is read twice. A span has such a run on each side.

part grammar/dates, grammar/ordinals, grammar/selecting, grammar/spanning

import time
import ./context { Direction }
import ./counting { Count, Edge }
import ./expression { Expression, max_clauses, calendar_period }
import ./names { Quarter }
import ./offsets { Amount, Distance, Relation }
import ./parse_error { ParseError }
import ./periods { Period, Weekday }
import ./reader { Reader, unit_named }
import ./selections { Measure, Selection, Step, Unit }
import ./tokens { check_plurals, first_unknown, join_numbers, look_up, words_of }
import ./vocabulary { Meaning }

pub fn parse(phrase: Str) -> Expression fails ParseError {
  spec words = words_of(phrase)

  claim terminates
  claim if first_unknown(words) is some(index) {
    fails ParseError { reason: :unknown_word, word, at }
      and word == words[index].text
      and at == words[index].at
  }

  tokens = join_numbers(look_up(words_of(phrase)))
  check_plurals(tokens)
  var reader = Reader(tokens, phrase.size)
  expression = whole_phrase(edit reader) catch TooDeep(_) { fail reader.error(:too_many_clauses) }
  if reader.remaining() > 0 { fail reader.refusal() }
  expression
}

// Reads a phrase that isn't a span, or one side of a span. "In 3 days" is an offset. Any other "in"
// or "on" at the start adds nothing.
fn side(edit reader: Reader) -> Expression {
  if not reader.eat(:on) and reader.eat(:inside) and peek_amount(reader) is some(amount) {
    reader.count_clause()
    reader.advance()
    return from_today(amount, reader.unit(), :future)
  }

  clause(edit reader)
}

fn clause(edit reader: Reader) -> Expression {
  // `max_depth` shows that the recursion ends, but it only sees one side of a span.
  max_depth max_clauses

  reader.count_clause()
  has_article = reader.eat(:the)
  if peek_amount(reader) is some(amount) {
    // "The 3 days before Friday" are a range, so they mustn't be read as the one day.
    if has_article { fail reader.refusal() }
    return distance_clause(edit reader, amount)
  }

  if reader.peek_unit() is not none { return unit_clause(edit reader) }
  match reader.peek() else fail reader.refusal() {
    :keyword(:today) => one_word(edit reader, :anchor(:today))
    :keyword(:tomorrow) => one_word(edit reader, from_today(1, :day(:calendar), :future))
    :keyword(:yesterday) => one_word(edit reader, from_today(1, :day(:calendar), :past))
    :date(date) => one_word(edit reader, :anchor(:date(date)))
    :keyword(:this) => this_clause(edit reader)
    :keyword(:next) => next_or_last_clause(edit reader, :future)
    :keyword(:last | :previous) => next_or_last_clause(edit reader, :past)
    :keyword(:past) => past_clause(edit reader)
    :keyword(:start) => edge_clause(edit reader, :start)
    :keyword(:end) => edge_clause(edit reader, :end)
    :ordinal(position) => ordinal_clause(edit reader, position)
    :ordinal_from_end(position) => {
      reader.advance()
      from_end_clause(edit reader, position)
    }
    :name(:month(month)) => month_clause(edit reader, month)
    :name(:quarter(quarter)) => quarter_clause(edit reader, quarter)
    :number(_) => number_clause(edit reader)
    else => fail reader.refusal()
  }
}

fn one_word(edit reader: Reader, take meaning: Expression) -> Expression {
  reader.advance()
  meaning
}

// Looks for a number, or "a", that has a unit after it.
fn peek_amount(reader: Reader) -> Amount? {
  _ = try reader.peek_unit(1)
  match try reader.peek() {
    :number(n) => n
    :keyword(:a) => 1
    else => none
  }
}

// "3 days ago", "a week from Friday" or "two business days before …".
fn distance_clause(edit reader: Reader, amount: Amount) -> Expression {
  reader.advance()
  unit = reader.unit()
  if reader.eat(:ago) { return from_today(amount, unit, :past) }
  if reader.sees(:from) { return moved(amount, unit, :future, origin(edit reader)) }
  direction = before_or_after(edit reader) else fail reader.refusal()
  moved(amount, unit, direction, clause(edit reader))
}

// Reads the "from Friday" of "a week from Friday". "From the end of …" counts back for a deadline
// and forward on an invoice, so the phrase would have to say which.
fn origin(edit reader: Reader) -> Expression {
  no_direction = reader.refusal()
  reader.advance()
  base = clause(edit reader)
  if is_an_end(base) { fail no_direction }
  base
}

fn before_or_after(edit reader: Reader) -> Direction? {
  if reader.eat(:before) { :past } else if reader.eat(:after) { :future } else { none }
}

// Reads what follows "the Friday before" or "the week after". In "the week after next", the unit
// is understood a second time.
fn neighbor(edit reader: Reader, unit: Step, direction: Direction) -> Expression {
  relation = relation_to(direction)
  is_elided = reader.side_ends_after(1) and reader.peek_relation() == relation
  base = match unit {
    :period(period) if is_elided => one_word(edit reader, period_from_today(relation, period))
    :day(:weekday(weekday)) if is_elided =>
      one_word(edit reader, :anchor(:named(relation, :weekday(weekday))))
    else => clause(edit reader)
  }

  if unit is :period(period) {
    :offset(:to_period(relation, period), base)
  } else {
    moved(1, unit, direction, base)
  }
}

// "Friday", "the day after …", "the week of …", "month end" or "month to date".
fn unit_clause(edit reader: Reader) -> Expression {
  unit = reader.unit()
  if before_or_after(edit reader) is some(direction) {
    return neighbor(edit reader, unit, direction)
  }

  match unit {
    :day(:weekday(weekday)) => {
      if eat_link(edit reader) { return weekday_of_week(edit reader, weekday) }
      :anchor(:open(:weekday(weekday)))
    }
    :day(:calendar | :business) => fail reader.refusal()
    :period(period) => {
      if reader.eat(:of) { return period_holding(period, clause(edit reader)) }
      if reader.eat(:end) { return selected(1, :day(:calendar), :end, unnamed(period)) }
      reader.demand(:to)
      reader.demand(:date)
      :anchor(:to_date(period))
    }
    :run(_) => never
  }
}

// "This month", "this Friday", "this coming Friday" or "this past week".
fn this_clause(edit reader: Reader) -> Expression {
  reader.advance()
  if reader.sees(:next) { return next_or_last_clause(edit reader, :future) }
  if reader.sees(:past) { return past_clause(edit reader) }
  period_or_name(edit reader, :this)
}

// "The past 30 days", "the past week" or "this past Friday".
fn past_clause(edit reader: Reader) -> Expression {
  reader.advance()
  match reader.peek() {
    some(:number(_)) => rolling_range(edit reader, :past)
    some(:period(period)) => one_word(edit reader, :anchor(:rolling(:past, 1, :period(period))))
    else => period_or_name(edit reader, :last)
  }
}

// "Next month", "the last 30 days", "the last Friday of …" or "the last business day before …".
fn next_or_last_clause(edit reader: Reader, direction: Direction) -> Expression {
  may_mean_final = reader.sees(:last)
  reader.advance()
  if reader.peek() is some(:number(_)) {
    if may_mean_final and sees_run(reader) { return run_clause(edit reader, :end) }
    return rolling_range(edit reader, direction)
  }

  relation = relation_to(direction)
  if reader.peek_unit() is none { return period_or_name(edit reader, relation) }

  unit = reader.unit()
  if unit is :day(_) and reader.eat(if direction == :past { :before } else { :after }) {
    return moved(1, unit, direction, clause(edit reader))
  }

  if may_mean_final and eat_link_after_last(edit reader, unit) {
    return selected(1, unit, :end, container(edit reader))
  }

  match unit {
    :period(period) => period_from_today(relation, period)
    :day(:weekday(weekday)) => :anchor(:named(relation, :weekday(weekday)))
    :day(:business) => from_today(1, :day(:business), direction)
    // "The last day" is seldom yesterday, so it has to say what it's the last day of.
    :day(:calendar) => fail reader.refusal()
    :run(_) => never
  }
}

fn period_or_name(edit reader: Reader, relation: Relation) -> Expression {
  match reader.peek() {
    some(:period(period)) => one_word(edit reader, period_from_today(relation, period))
    some(:name(name)) => one_word(edit reader, :anchor(:named(relation, name)))
    else => fail reader.refusal()
  }
}

// Reads the "30 days" of "the last 30 days".
fn rolling_range(edit reader: Reader, direction: Direction) -> Expression {
  amount = count(edit reader)

  // "The last 3 Fridays" are three dates, and not the range that spans them.
  if reader.peek() is some(:name(_)) { fail reader.refusal() }
  :anchor(:rolling(direction, amount, reader.unit()))
}

// Reads a number other than zero, such as "5" or "five".
fn count(edit reader: Reader) -> Count {
  some(:number(n)) = reader.peek() else fail reader.refusal()
  if n == 0 { fail reader.refusal() }
  reader.advance()
  n
}

fn relation_to(direction: Direction) -> Relation {
  if direction == :past { :last } else { :next }
}

fn moved(amount: Amount, unit: Step, direction: Direction, take base: Expression) -> Expression {
  :offset(:by(Distance { amount, unit, direction }), base)
}

fn from_today(amount: Amount, unit: Step, direction: Direction) -> Expression {
  moved(amount, unit, direction, :anchor(:today))
}

fn period_from_today(relation: Relation, period: Period) -> Expression {
  :offset(:to_period(relation, period), :anchor(:today))
}

// "The month of March" is just March. As an offset, it would hide what's selected from it from the
// preference. "The week of" is always an offset, since no week has a name.
fn period_holding(period: Period, take inner: Expression) -> Expression {
  if period != :week and calendar_period(inner) == period { return inner }
  :offset(:to_period(:this, period), inner)
}

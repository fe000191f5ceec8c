// Reads a phrase into an expression.
//
// A phrase is a run of clauses, each of which applies to all that follows it, and the last of which
// is an anchor: "3 days before | the end of | next month". A clause's first words decide its kind,
// so nothing is read twice.

import time
import ./context { Direction }
import ./counting { Count }
import ./expression { Expression }
import ./offsets { Amount, Distance, Relation }
import ./parse_error { ParseError }
import ./periods { Period }
import ./reader { Reader }
import ./selections { Unit }
import ./tokens { first_unknown, join_numbers, look_up, words_of }

pub fn parse(phrase: Str) -> Expression fails ParseError {
  spec words = words_of(phrase)
  claim if first_unknown(words) is some(index) {
    fails ParseError { reason: :unknown_word, word, at }
      and word == words[index].text
      and at == words[index].at
  }

  var reader = Reader(join_numbers(look_up(words_of(phrase))), phrase.size)
  _ = reader.eat(:on) or reader.eat(:inside)
  expression = clause(edit reader)
  if reader.remaining() > 0 { fail reader.refusal() }
  expression
}

fn clause(edit reader: Reader) -> Expression {
  _ = reader.eat(:the)
  if reader.peek_unit() is not none { return unit_clause(edit reader) }
  match reader.peek() else fail reader.refusal() {
    :keyword(:today) => one_word(edit reader, :anchor(:today))
    :keyword(:tomorrow) => one_word(edit reader, from_today(1, :day(:calendar), :future))
    :keyword(:yesterday) => one_word(edit reader, from_today(1, :day(:calendar), :past))
    :date(date) => one_word(edit reader, :anchor(:date(date)))
    :keyword(:this) => this_clause(edit reader)
    :keyword(:next) => next_or_last_clause(edit reader, :future)
    :keyword(:last) => next_or_last_clause(edit reader, :past)
    :keyword(:past) => past_clause(edit reader)
    :name(name) => one_word(edit reader, :anchor(:open(name)))
    :number(_) => year(edit reader)
    else => fail reader.refusal()
  }
}

fn one_word(edit reader: Reader, take meaning: Expression) -> Expression {
  reader.advance()
  meaning
}

// "Friday" or "month to date".
fn unit_clause(edit reader: Reader) -> Expression {
  match reader.unit() {
    :day(:weekday(weekday)) => :anchor(:open(:weekday(weekday)))
    :day(:calendar | :business) => fail reader.refusal()
    :period(period) => {
      reader.demand(:to)
      reader.demand(:date)
      :anchor(:to_date(period))
    }
  }
}

// "This month", "this Friday", "this coming Friday" or "this past week".
fn this_clause(edit reader: Reader) -> Expression {
  reader.advance()
  if reader.sees(:next) { return next_or_last_clause(edit reader, :future) }
  if reader.sees(:past) { return past_clause(edit reader) }
  period_or_name(edit reader, :this)
}

// "The past 30 days", "the past week" or "this past Friday".
fn past_clause(edit reader: Reader) -> Expression {
  reader.advance()
  match reader.peek() {
    some(:number(_)) => rolling_range(edit reader, :past)
    some(:period(period)) => one_word(edit reader, :anchor(:rolling(:past, 1, :period(period))))
    else => period_or_name(edit reader, :last)
  }
}

// "Next month", "last Friday", "the next business day" or "the last 30 days".
fn next_or_last_clause(edit reader: Reader, direction: Direction) -> Expression {
  reader.advance()
  if reader.peek() is some(:number(_)) { return rolling_range(edit reader, direction) }
  relation: Relation = if direction == :past { :last } else { :next }
  if reader.peek_unit() is none { return period_or_name(edit reader, relation) }

  match reader.unit() {
    :period(period) => period_from_today(relation, period)
    :day(:weekday(weekday)) => :anchor(:named(relation, :weekday(weekday)))
    :day(:business) => from_today(1, :day(:business), direction)
    // "The last day" is seldom yesterday, so it has to say what it's the last day of.
    :day(:calendar) => fail reader.refusal()
  }
}

fn period_or_name(edit reader: Reader, relation: Relation) -> Expression {
  match reader.peek() {
    some(:period(period)) => one_word(edit reader, period_from_today(relation, period))
    some(:name(name)) => one_word(edit reader, :anchor(:named(relation, name)))
    else => fail reader.refusal()
  }
}

// Reads the "30 days" of "the last 30 days".
fn rolling_range(edit reader: Reader, direction: Direction) -> Expression {
  amount = count(edit reader)

  // "The last 3 Fridays" are three dates, and not the range that spans them.
  if reader.peek() is some(:name(_)) { fail reader.refusal() }
  :anchor(:rolling(direction, amount, reader.unit()))
}

// Reads a number other than zero, such as "5" or "five".
fn count(edit reader: Reader) -> Count {
  some(:number(n)) = reader.peek() else fail reader.refusal()
  if n == 0 { fail reader.refusal() }
  reader.advance()
  n
}

// A year needs four digits, so that "March 27" is a day and nobody has to guess a century.
fn peek_year(reader: Reader, ahead: u8 = 0) -> time.Year? {
  if reader.peek(ahead) is some(:number(n)) and 1000 <= n <= 9999 { n } else { none }
}

fn year(edit reader: Reader) -> Expression {
  number = peek_year(reader) else fail reader.refusal()
  one_word(edit reader, :anchor(:year(number)))
}

fn from_today(amount: Amount, unit: Unit, direction: Direction) -> Expression {
  :offset(:by(Distance { amount, unit, direction }), :anchor(:today))
}

fn period_from_today(relation: Relation, period: Period) -> Expression {
  :offset(:to_period(relation, period), :anchor(:today))
}

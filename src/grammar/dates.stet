// The clauses that name a date, a month, a quarter or a year on the calendar.

part of grammar

// "March", "March 5", "March the 5th, 2027" or "March next year".
fn month_clause(edit reader: Reader, month: time.Month) -> Expression {
  reader.advance()
  has_article = reader.eat(:the)
  day = match reader.peek() {
    some(:ordinal(n)) => n
    some(:number(n)) if n > 0 and peek_year(reader) is none => n
    else => {
      if has_article { fail reader.refusal() }
      return month_in_year(edit reader, month)
    }
  }

  reader.advance()
  nth_day_of(day, month_in_year(edit reader, month))
}

// "Q3" or "Q3 2027".
fn quarter_clause(edit reader: Reader, quarter: Quarter) -> Expression {
  reader.advance()
  year = year_of_date(edit reader) else return :anchor(:open(:quarter(quarter)))
  selected(quarter, :period(:quarter), :start, year)
}

// "2027" or "5 March".
fn number_clause(edit reader: Reader) -> Expression {
  if year_number(edit reader) is some(year) { return year }
  day = count(edit reader)
  nth_day_of(day, month_after_day(edit reader) else fail reader.refusal())
}

// Reads the "March 2027" of "5th March 2027", if a month is next.
fn month_after_day(edit reader: Reader) -> Expression? {
  some(:name(:month(month))) = reader.peek() else return none
  reader.advance()
  month_in_year(edit reader, month)
}

fn month_in_year(edit reader: Reader, month: time.Month) -> Expression {
  year = year_of_date(edit reader) else return :anchor(:open(:month(month)))
  selected(month, :period(:month), :start, year)
}

// Reads "2027", "of 2027" or "next year", or returns none if the phrase gives no year.
fn year_of_date(edit reader: Reader) -> Expression? {
  has_link = eat_link(edit reader)
  if year_number(edit reader) is some(year) { return year }
  if not has_link { return none }

  relation = reader.peek_relation() else fail reader.refusal()
  reader.advance()
  if reader.peek() != :period(:year) { fail reader.refusal() }
  one_word(edit reader, period_from_today(relation, :year))
}

fn year_number(edit reader: Reader) -> Expression? {
  year = try peek_year(reader)
  one_word(edit reader, :anchor(:year(year)))
}

// A year needs four digits, so that "March 27" is a day and nobody has to guess a century.
fn peek_year(reader: Reader) -> time.Year? {
  if reader.peek() is some(:number(n)) and 1000 <= n <= 9999 { n } else { none }
}

// The phrases that tests generate, and how each is worded.

import datephrase { Direction, Period, Weekday }
import time

type Small = Int where 1 <= it <= 6
type Amount = Int where 0 <= it <= 32
pub type Kind = day | business_day | weekday(Weekday)
pub type Name = weekday(Weekday) | month(time.Month)

pub type Base =
  | today
  | this(Period)
  | beside(Direction, Period)
  | name(Name)
  | name_beside(Direction, Name)
  | rolling(Direction, Small)

pub type Clause =
  | days_away(Amount, Kind, Direction)
  | periods_away(Small, Period, Direction)
  | period_beside(Period, Direction)
  | nth_day(Small, Kind, Direction)
  | nth_period(Small, Period, Direction)

// The clauses are listed from the base outward.
pub data Phrase { base: Base, clauses: List<Clause> } where clauses.size <= 3

fn Kind.words(self) -> Text {
  match self {
    :day => "day"
    :business_day => "business day"
    :weekday(weekday) => weekday.name
  }
}

fn Name.words(self) -> Text {
  match self {
    :weekday(weekday) => weekday.name
    :month(month) => time.month_names[month - 1]
  }
}

fn next_or_last(direction: Direction) -> Str {
  if direction == :past { "last" } else { "next" }
}

fn side(direction: Direction) -> Str {
  if direction == :past { "before" } else { "after" }
}

fn place(n: Small, direction: Direction) -> Text {
  ordinal = ["first", "2nd", "third", "4th", "fifth", "6th"][n - 1]
  if direction == :future { ordinal } else if n == 1 { "last" } else { "{ordinal} to last" }
}

pub fn Phrase.words(self) -> Text {
  var text: Text = match @base {
    :today => "today"
    :this(period) => "this {period}"
    :beside(direction, period) => "{next_or_last(direction)} {period}"
    :name(name) => name.words()
    :name_beside(direction, name) => "{next_or_last(direction)} {name.words()}"
    :rolling(direction, n) => "the {next_or_last(direction)} {n} days"
  }

  for clause in @clauses {
    text = match clause {
      :days_away(n, kind, direction) => "{n} {kind.words()}s {side(direction)} {text}"
      :periods_away(n, period, direction) => "{n} {period}s {side(direction)} {text}"
      :period_beside(period, direction) => "the {period} {side(direction)} {text}"
      :nth_day(n, kind, direction) => "the {place(n, direction)} {kind.words()} of {text}"
      :nth_period(n, period, direction) => "the {place(n, direction)} {period} of {text}"
    }
  }

  text
}

// The phrases that tests generate, and how each is worded.

import datephrase { Direction, Period, Quarter, Weekday }
import time
import ./calendar { Day, Year }

pub type Position = Int where 1 <= it <= 32
type Amount = Int where 0 <= it <= 32
pub type Kind = day | business_day | weekday(Weekday)
pub type Name = weekday(Weekday) | month(time.Month) | quarter(Quarter)

// What a range that runs from today can be measured in.
pub type Measure = days | business_days | periods(Period)

pub type Base =
  | today
  | day_beside(Direction)
  | from_today(Distance)
  | iso_date(Year, time.Month, time.Day)
  | year(Year)
  | month_of_year(time.Month, Year)
  | quarter_of_year(Quarter, Year)
  | day_of_month(Position, time.Month, Year?)
  | day_alone(Position)
  | part_of_unnamed(Pick, Period)
  | this(Period)
  | beside(Direction, Period)
  | name(Name)
  | this_name(Name)
  | name_beside(Direction, Name)
  | rolling(Direction, Position, Measure)
  | to_date(Period)

pub type Distance = days(Amount, Kind, Direction) | periods(Amount, Period, Direction)

// The direction is the one that it counts in, so :past starts at the range's end.
pub type Pick =
  | edge(Direction)
  | nth_day(Position, Kind, Direction)
  | nth_period(Position, Period, Direction)
  | run(Position, RunUnit, Direction)

pub type RunUnit = day | business_day | week

pub type Clause =
  | away(Distance)
  | period_beside(Period, Direction)
  | period_of(Period)
  | select(Pick)

// The clauses are listed from the base outward.
pub data Phrase { base: Base, clauses: List<Clause> = [] } where clauses.size <= 3

pub fn Kind.words(self) -> Text {
  match self {
    :day => "day"
    :business_day => "business day"
    :weekday(weekday) => weekday.name
  }
}

fn Name.words(self) -> Text {
  match self {
    :weekday(weekday) => weekday.name
    :month(month) => time.month_names[month - 1]
    :quarter(quarter) => "Q{quarter}"
  }
}

fn Measure.words(self) -> Text {
  match self {
    :days => "days"
    :business_days => "business days"
    :periods(period) => "{period}s"
  }
}

pub fn Distance.words(self) -> Text {
  match self {
    :days(n, kind, _) => "{n} {kind.words()}s"
    :periods(n, period, _) => "{n} {period}s"
  }
}

pub fn Distance.direction(self) -> Direction {
  match self {
    :days(_, _, direction) | :periods(_, _, direction) => direction
  }
}

fn next_or_last(direction: Direction) -> Str {
  if direction == :past { "last" } else { "next" }
}

fn side(direction: Direction) -> Str {
  if direction == :past { "before" } else { "after" }
}

pub table ordinal(n: Position) -> Text {
  1             => "first"
  3             => "third"
  5             => "fifth"
  12            => "twelfth"
  21            => "twenty first"
  23            => "23rd"
  29            => "twenty-ninth"
  31            => "31st"
  2 or 22 or 32 => "{n}nd"
  else          => "{n}th"
}

fn place(n: Position, direction: Direction) -> Text {
  if direction == :future { ordinal(n) } else if n == 1 { "last" } else { "{ordinal(n)} to last" }
}

pub fn Pick.words(self) -> Text {
  match self {
    :edge(:future) => "the start"
    :edge(:past) => "the end"
    :nth_day(n, kind, direction) => "the {place(n, direction)} {kind.words()}"
    :nth_period(n, period, direction) => "the {place(n, direction)} {period}"
    :run(n, unit, direction) => "the {place(1, direction)} {n} {unit.name.replace("_", " ")}s"
  }
}

// The kind of period that a pick gives. A run is treated as "the first week of March" is.
pub fn Pick.whole(self) -> Period? {
  match self {
    :nth_period(_, period, _) => period
    :run(_, _, _) => :week
    :edge(_) | :nth_day(_, _, _) => none
  }
}

pub fn Base.words(self) -> Text {
  match self {
    :today => "today"
    :day_beside(:past) => "yesterday"
    :day_beside(:future) => "tomorrow"
    :from_today(distance) => distance.words()
      + if distance.direction() == :past { " ago" } else { " from now" }
    :iso_date(year, month, day) => "{Day.within_month(year, month, day).date()}"
    :year(year) => "{year}"
    :month_of_year(month, year) => "{Name.month(month).words()} {year}"
    :quarter_of_year(quarter, year) => "Q{quarter} {year}"
    :day_of_month(n, month, none) => "{Name.month(month).words()} {n}"
    :day_of_month(n, month, some(year)) => "{Name.month(month).words()} {n}, {year}"
    :day_alone(n) => "the {ordinal(n)}"
    :part_of_unnamed(pick, period) => "{pick.words()} of the {period}"
    :this(period) => "this {period}"
    :beside(direction, period) => "{next_or_last(direction)} {period}"
    :name(name) => name.words()
    :this_name(name) => "this {name.words()}"
    :name_beside(direction, name) => "{next_or_last(direction)} {name.words()}"
    :rolling(direction, n, measure) => "the {next_or_last(direction)} {n} {measure.words()}"
    :to_date(period) => "{period} to date"
  }
}

pub fn Phrase.words(self) -> Text { @words_around(@base.words()) }

// The phrase with other words in place of its base.
pub fn Phrase.words_around(self, base: Str) -> Text {
  var text: Text = base
  for clause in @clauses {
    text = match clause {
      :away(distance) => "{distance.words()} {side(distance.direction())} {text}"
      :period_beside(period, direction) => "the {period} {side(direction)} {text}"
      :period_of(period) => "the {period} of {text}"
      :select(pick) => "{pick.words()} of {text}"
    }
  }

  text
}

// The clauses, with any selection that the base implies.
pub fn Phrase.all_clauses(self) -> List<Clause> {
  match @base {
    :day_of_month(n, _, _) | :day_alone(n) => [:select(:nth_day(n, :day, :future))] + @clauses
    :part_of_unnamed(pick, _) => [:select(pick)] + @clauses
    else => @clauses
  }
}

// The kind of period that it stands for on any day, if it stands for one.
pub fn Phrase.whole(self) -> Period? {
  match (@all_clauses().last(), @base) {
    (some(:select(pick)), _) => pick.whole()
    (some(:period_of(period) | :period_beside(period, _)), _) => period
    (some(:away(_)), _) => none
    (none, :this(period) | :beside(_, period)) => period
    (none, :year(_)) => :year
    (none, :month_of_year(_, _)) => :month
    (none, :quarter_of_year(_, _)) => :quarter
    (none, :name(name) | :this_name(name) | :name_beside(_, name)) => match name {
      :weekday(_) => none
      :month(_) => :month
      :quarter(_) => :quarter
    }
    else => none
  }
}

// The phrases that tests generate, and how each is worded.

import datephrase { Direction, Period, Quarter, Weekday }
import time
import ./calendar { Day, Year }

pub type Position = Int where 1 <= it <= 32
type Amount = Int where 0 <= it <= 32
pub type Kind = day | business_day | weekday(Weekday)
pub type Name = weekday(Weekday) | month(time.Month) | quarter(Quarter)

// What a range that runs from today can be measured in.
pub type Measure = days | business_days | periods(Period)

pub type Base =
  | today
  | day_beside(Direction)
  | from_today(Distance)
  | iso_date(Year, time.Month, time.Day)
  | year(Year)
  | month_of_year(time.Month, Year)
  | quarter_of_year(Quarter, Year)
  | day_of_month(Position, time.Month, Year?)
  | day_alone(Position)
  | part_of_unnamed(Pick, Period)
  | this(Period)
  | beside(Direction, Period)
  | name(Name)
  | this_name(Name)
  | name_beside(Direction, Name)
  | rolling(Direction, Position, Measure)
  | to_date(Period)

pub type Distance = days(Amount, Kind, Direction) | periods(Amount, Period, Direction)

// The direction is the one that it counts in, so :past starts at the range's end.
pub type Pick =
  | edge(Direction)
  | nth_day(Position, Kind, Direction)
  | nth_period(Position, Period, Direction)
  | run(Position, RunUnit, Direction)

pub type RunUnit = day | business_day | week

pub type Clause =
  | away(Distance)
  | period_beside(Period, Direction)
  | period_of(Period)
  | select(Pick)

// The clauses are listed from the base outward.
pub data Phrase { base: Base, clauses: List<Clause> = [] } where clauses.size <= 3

pub fn Kind.words(self) -> Text {
  match self {
    :day => "day"
    :business_day => "business day"
    :weekday(weekday) => weekday.name
  }
}

fn Name.words(self) -> Text {
  match self {
    :weekday(weekday) => weekday.name
    :month(month) => time.month_names[month - 1]
    :quarter(quarter) => "Q{quarter}"
  }
}

fn Measure.words(self) -> Text {
  match self {
    :days => "days"
    :business_days => "business days"
    :periods(period) => "{period}s"
  }
}

pub fn Distance.words(self) -> Text {
  match self {
    :days(n, kind, _) => "{n} {kind.words()}s"
    :periods(n, period, _) => "{n} {period}s"
  }
}

pub fn Distance.direction(self) -> Direction {
  match self {
    :days(_, _, direction) | :periods(_, _, direction) => direction
  }
}

fn next_or_last(direction: Direction) -> Str {
  if direction == :past { "last" } else { "next" }
}

fn side(direction: Direction) -> Str {
  if direction == :past { "before" } else { "after" }
}

pub table ordinal(n: Position) -> Text {
  1             => "first"
  3             => "third"
  5             => "fifth"
  12            => "twelfth"
  21            => "twenty first"
  23            => "23rd"
  29            => "twenty-ninth"
  31            => "31st"
  2 or 22 or 32 => "{n}nd"
  else          => "{n}th"
}

fn place(n: Position, direction: Direction) -> Text {
  if direction == :future { ordinal(n) } else if n == 1 { "last" } else { "{ordinal(n)} to last" }
}

pub fn Pick.words(self) -> Text {
  match self {
    :edge(:future) => "the start"
    :edge(:past) => "the end"
    :nth_day(n, kind, direction) => "the {place(n, direction)} {kind.words()}"
    :nth_period(n, period, direction) => "the {place(n, direction)} {period}"
    :run(n, unit, direction) => "the {place(1, direction)} {n} {unit.name.replace("_", " ")}s"
  }
}

// The kind of period that a pick gives. A run is treated as "the first week of March" is.
pub fn Pick.whole(self) -> Period? {
  match self {
    :nth_period(_, period, _) => period
    :run(_, _, _) => :week
    :edge(_) | :nth_day(_, _, _) => none
  }
}

pub fn Base.words(self) -> Text {
  match self {
    :today => "today"
    :day_beside(:past) => "yesterday"
    :day_beside(:future) => "tomorrow"
    :from_today(distance) => distance.words()
      + if distance.direction() == :past { " ago" } else { " from now" }
    :iso_date(year, month, day) => "{Day.within_month(year, month, day).date()}"
    :year(year) => "{year}"
    :month_of_year(month, year) => "{Name.month(month).words()} {year}"
    :quarter_of_year(quarter, year) => "Q{quarter} {year}"
    :day_of_month(n, month, none) => "{Name.month(month).words()} {n}"
    :day_of_month(n, month, some(year)) => "{Name.month(month).words()} {n}, {year}"
    :day_alone(n) => "the {ordinal(n)}"
    :part_of_unnamed(pick, period) => "{pick.words()} of the {period}"
    :this(period) => "this {period}"
    :beside(direction, period) => "{next_or_last(direction)} {period}"
    :name(name) => name.words()
    :this_name(name) => "this {name.words()}"
    :name_beside(direction, name) => "{next_or_last(direction)} {name.words()}"
    :rolling(direction, n, measure) => "the {next_or_last(direction)} {n} {measure.words()}"
    :to_date(period) => "{period} to date"
  }
}

pub fn Phrase.words(self) -> Text { @words_around(@base.words()) }

// The phrase with other words in place of its base.
pub fn Phrase.words_around(self, base: Str) -> Text {
  var text: Text = base
  for clause in @clauses {
    text = match clause {
      :away(distance) => "{distance.words()} {side(distance.direction())} {text}"
      :period_beside(period, direction) => "the {period} {side(direction)} {text}"
      :period_of(period) => "the {period} of {text}"
      :select(pick) => "{pick.words()} of {text}"
    }
  }

  text
}

// Whether it selects from a distance in periods, as "the start of 2 months ago" does.
pub fn Phrase.is_refused(self) -> Bool {
  var follows_distance = @base is :from_today(:periods(_, _, _))
  for clause in @clauses {
    if follows_distance and clause is :select(_) { return true }
    follows_distance = clause is :away(:periods(_, _, _))
  }

  false
}

// The clauses, with any selection that the base implies.
pub fn Phrase.all_clauses(self) -> List<Clause> {
  match @base {
    :day_of_month(n, _, _) | :day_alone(n) => [:select(:nth_day(n, :day, :future))] + @clauses
    :part_of_unnamed(pick, _) => [:select(pick)] + @clauses
    else => @clauses
  }
}

pub fn Phrase.is_bare_ordinal(self) -> Bool { @base is :day_alone(_) and @clauses.is_empty() }

// Whether it starts by selecting a numbered or last unit other than "day".
pub fn Phrase.selects_other_unit(self) -> Bool {
  pick = match (@clauses.last(), @base) {
    (some(:select(pick)), _) | (none, :part_of_unnamed(pick, _)) => pick
    else => return false
  }

  pick is not :edge(_) | :nth_day(_, :day, _)
}

// The kind of period that it stands for on any day, if it stands for one.
pub fn Phrase.whole(self) -> Period? {
  match (@all_clauses().last(), @base) {
    (some(:select(pick)), _) => pick.whole()
    (some(:period_of(period) | :period_beside(period, _)), _) => period
    (some(:away(_)), _) => none
    (none, :this(period) | :beside(_, period)) => period
    (none, :year(_)) => :year
    (none, :month_of_year(_, _)) => :month
    (none, :quarter_of_year(_, _)) => :quarter
    (none, :name(name) | :this_name(name) | :name_beside(_, name)) => match name {
      :weekday(_) => none
      :month(_) => :month
      :quarter(_) => :quarter
    }
    else => none
  }
}

// Whether it starts by selecting a numbered or last unit, or a run, from none of these periods.
pub fn Phrase.counts_outside(self, periods: [Period]) -> Bool {
  (pick, range): (Pick, Period?) = match (@clauses.last(), @base) {
    (some(:select(pick)), _) =>
      (pick, Phrase { ..self, clauses: @clauses[..@clauses.size - 1] }.whole())
    (none, :part_of_unnamed(pick, period)) => (pick, period)
    else => return false
  }

  pick is not :edge(_) and not periods.any(period => range == period)
}

// Whether no word may join two sides, because the first seems to share the second's unit or range.
pub fn are_kept_apart(start: Phrase, end: Phrase) -> Bool {
  start.is_bare_ordinal() and end.selects_other_unit()
    or start.base is :day_alone(_) and end.counts_outside([:month])
}

// Phrases that leave their period to the preference, and select near its ends or just past them.
pub fn borderline_phrases() -> List<Phrase> {
  var bases: List<Base> = [:day_of_month(29, 2, none), :day_of_month(31, 4, none)]
  for n in 28..=32 { bases.push(:day_alone(n)) }
  for direction in Direction.all {
    picks: List<(Pick, Period)> = [
      (:edge(direction), :week),
      (:nth_day(1, :business_day, direction), :week),
      (:nth_day(5, :business_day, direction), :week),
      (:nth_day(31, :day, direction), :month),
      (:nth_day(5, :weekday(:friday), direction), :month),
      (:nth_day(1, :business_day, direction), :month),
      (:nth_day(20, :business_day, direction), :month),
      (:nth_day(22, :business_day, direction), :month),
      (:nth_period(4, :week, direction), :month),
      (:nth_period(5, :week, direction), :month),
      (:nth_period(4, :month, direction), :quarter),
      (:nth_period(2, :month, direction), :quarter),
      (:run(10, :day, direction), :month),
      (:run(30, :day, direction), :month),
      (:run(5, :business_day, direction), :week),
      (:run(3, :business_day, direction), :month),
      (:run(22, :business_day, direction), :month),
      (:run(5, :week, direction), :month),
    ]

    for (pick, period) in picks { bases.push(:part_of_unnamed(pick, period)) }
  }

  var phrases = bases.map(base => Phrase { base })
  for direction in Direction.all {
    phrases.push(Phrase {
      base: :name(:month(2)),
      clauses: [:period_of(:month), :select(:nth_day(2, :weekday(:friday), direction))],
    })

    phrases.push(Phrase {
      base: :part_of_unnamed(:nth_period(2, :week, :future), :month),
      clauses: [:select(:nth_day(5, :business_day, direction))],
    })

    // Holidays move this run one way, and the day that's selected from it the other.
    opposite: Direction = if direction == :past { :future } else { :past }
    phrases.push(Phrase {
      base: :part_of_unnamed(:run(10, :business_day, direction), :month),
      clauses: [:select(:run(12, :day, direction)), :select(:nth_day(3, :business_day, opposite))],
    })
  }

  phrases
}

// "The week of" each of those, and of days whose quarter or year is left to the preference.
pub fn borderline_weeks() -> List<Phrase> {
  bases: List<Base> = [
    :day_of_month(12, 5, none),
    :day_of_month(31, 5, none),
    :part_of_unnamed(:edge(:future), :quarter),
    :part_of_unnamed(:nth_day(30, :business_day, :future), :quarter),
  ]

  (borderline_phrases() + bases.map(base => Phrase { base })).map(day => {
    Phrase { ..day, clauses: day.clauses + [:period_of(:week)] }
  })
}

// Sides that leave each kind of period open or are placed in it, many of them at the same place in
// May 2027. Two generated phrases seldom follow each other, and hardly ever meet.
pub fn related_sides() -> List<Phrase> {
  last_workday = Pick.nth_day(1, :business_day, :past)
  bases: List<Base> = [
    :today,
    :day_beside(:past),
    :day_beside(:future),
    :name(:weekday(:monday)),
    :name(:weekday(:sunday)),
    :name_beside(:future, :weekday(:monday)),
    :name(:month(5)),
    :name(:quarter(2)),
    :month_of_year(5, 2027),
    :quarter_of_year(2, 2027),
    :beside(:future, :month),
    :iso_date(2027, 5, 31),
    :day_of_month(3, 5, none),
    :day_of_month(31, 5, none),
    :day_of_month(29, 2, none),
    :day_alone(10),
    :day_alone(31),
    :part_of_unnamed(:edge(:past), :week),
    :part_of_unnamed(:edge(:past), :month),
    :part_of_unnamed(:edge(:past), :quarter),
    :part_of_unnamed(last_workday, :month),
    :part_of_unnamed(:nth_period(2, :week, :future), :month),
    :part_of_unnamed(:nth_period(5, :month, :future), :year),
    :part_of_unnamed(:run(10, :day, :future), :month),
    :part_of_unnamed(:run(3, :business_day, :past), :month),
  ]

  bases.map(base => Phrase { base }) + [
    Phrase { base: :this(:week), clauses: [:select(:nth_day(1, :weekday(:monday), :future))] },
    Phrase { base: :this(:month), clauses: [:select(last_workday)] },
    Phrase {
      base: :this(:month),
      clauses: [:select(:run(10, :day, :future)), :select(:edge(:past))],
    },
    Phrase { base: :name(:quarter(2)), clauses: [:period_of(:quarter), :select(:edge(:past))] },
    Phrase { base: :name(:weekday(:monday)), clauses: [:away(:days(2, :business_day, :past))] },
    Phrase { base: :day_alone(10), clauses: [:period_of(:week), :select(:edge(:past))] },
  ]
}

// Spans in which only one side can follow, and which a holiday may move onto today in May 2027.
pub fn borderline_spans() -> List<(Phrase, Phrase)> {
  picks: List<Pick> = [
    :nth_day(1, :business_day, :future),
    :nth_day(8, :business_day, :future),
    :nth_day(21, :business_day, :future),
    :nth_day(1, :business_day, :past),
    :run(10, :business_day, :future),
  ]

  picks.flat_map(pick => {
    in_any_month = Phrase { base: :part_of_unnamed(pick, :month) }
    in_may = Phrase { base: :name(:month(5)), clauses: [:select(pick)] }
    in_its_week = Phrase { ..in_any_month, clauses: [:period_of(:week), :select(:edge(:past))] }
    [
      (Phrase { base: :day_of_month(4, 5, none) }, in_any_month),
      (in_any_month, Phrase { base: :day_of_month(20, 5, none) }),
      (in_may, Phrase { base: :day_alone(15) }),
      (in_its_week, Phrase { base: :name(:weekday(:friday)) }),
    ]
  })
}

// Words a span with "between", which is never taken for part of "the 2nd to last". Returns none if
// the span is refused.
pub fn span_words(start: Phrase, end: Phrase) -> Text? {
  if start.is_refused() or end.is_refused() or are_kept_apart(start, end) { return none }
  "between {start.words()} and {end.words()}"
}

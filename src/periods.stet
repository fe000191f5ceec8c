// Ranges of days, and the weeks, months, quarters and years that they make up.
//
// A function here returns none if its answer would reach outside the years 0 to 9999.

import time { Date }

// The day numbers of the calendar's ends, which are 0000-01-01 and 9999-12-31.
pub const first_day_number = -719_528
pub const last_day_number = 2_932_896

pub type Weekday = monday | tuesday | wednesday | thursday | friday | saturday | sunday
pub type Period = week | month | quarter | year

// A run of days, which includes both of its ends.
pub data Range { first: Date, last: Date } where first.day_number() <= last.day_number()

Range is Shown {
  fn text(self) -> Text { "{@first} to {@last}" }
}

pub fn Range.has(self, date: Date) -> Bool {
  claim result == (@first.day_number() <= date.day_number() <= @last.day_number())

  @first <= date <= @last
}

pub fn Range.covers(self, other: Range) -> Bool { @has(other.first) and @has(other.last) }

pub fn Weekday.title(self) -> Text { @name[..1].upper_ascii() + @name[1..] }

pub fn weekday_of(date: Date) -> Weekday {
  // Day number 0 is January 1, 1970, which was a Thursday.
  claim Int(result) == (date.day_number() + Int(Weekday.thursday)).floor_mod(7)

  Weekday.all[date.weekday() - 1]
}

// Counts the months from January of the year 0.
pub fn month_index(date: Date) -> Int { date.year * 12 + date.month - 1 }

// Returns `count` whole months, starting with the one at `index`.
pub fn months(index: Int, count: Int) -> Range? {
  require 1 <= count <= 12
  claim (result is not none) == (0 <= index and index + count <= 120_000)
  claim if result is some(range) {
    every date: Date {
      range.has(date) == (index <= month_index(date) < index + count)
    }
  }

  if index < 0 or index > 120_000 - count { return none }
  end = index + count - 1
  first = Date { year: index / 12, month: index % 12 + 1, day: 1 }
  last = Date { year: end / 12, month: end % 12 + 1, day: 1 }.with_day(31)
  Range { first, last }
}

// Returns the seven days that start `days_ahead` days after `date`.
pub fn seven_days(date: Date, days_ahead: Int) -> Range? {
  first = try date.plus_days(days_ahead)
  Range { first, last: try first.plus_days(6) }
}

// Returns the period that holds `date` if `ahead` is 0, the one after that if it's 1, and so on.
pub fn Period.around(self, date: Date, ahead: i8, week_start: Weekday) -> Range? {
  spec wanted = @number_of(date, week_start) + ahead

  claim (result is not none) == @is_in_calendar(wanted, week_start)
  claim if result is some(range) { @is_numbered(range, wanted, week_start) }

  claim if self == :week and result is some(range) {
    weekday_of(range.first) == week_start
      and range.last.day_number() == range.first.day_number() + 6
  }

  if @length_in_months() is some(length) {
    return months((month_index(date) / length + ahead) * length, length)
  }

  days_into_week = (Int(weekday_of(date)) - Int(week_start)).floor_mod(7)
  seven_days(date, 7 * Int(ahead) - days_into_week)
}

pub fn Period.length_in_months(self) -> Int? {
  match self {
    :week => none
    :month => 1
    :quarter => 3
    :year => 12
  }
}

// Numbers the periods of a kind in order, and returns the number of the one that holds `date`.
pub spec fn Period.number_of(self, date: Date, week_start: Weekday) -> Int {
  match self {
    :week => (date.day_number() - start_of_week_zero(week_start)).floor_div(7)
    :month => date.year * 12 + date.month - 1
    :quarter => date.year * 4 + (date.month - 1) / 3
    :year => date.year
  }
}

// Whether a range has all the days of the period with this number, and no others.
pub spec fn Period.is_numbered(self, range: Range, number: Int, week_start: Weekday) -> Bool {
  every day: Date { range.has(day) == (@number_of(day, week_start) == number) }
}

// Whether all of the period with this number is in the years 0 to 9999.
pub spec fn Period.is_in_calendar(self, number: Int, week_start: Weekday) -> Bool {
  match self {
    :week => first_day_number <= start_of_week_zero(week_start) + 7 * number <= last_day_number - 6
    :month => 0 <= number < 120_000
    :quarter => 0 <= number < 40_000
    :year => 0 <= number < 10_000
  }
}

spec fn start_of_week_zero(week_start: Weekday) -> Int { Int(week_start) - Int(Weekday.thursday) }

// Reports on one period and the next never miss a day, or count one twice.
pub proof fn periods_meet(period: Period, date: Date, ahead: i8, week_start: Weekday, day: Date) {
  require ahead is -1..=0
  claim if period.around(date, ahead, week_start) is some(earlier)
      and period.around(date, ahead + 1, week_start) is some(later)
      and earlier.first <= day <= later.last {
    earlier.has(day) != later.has(day)
  }
}

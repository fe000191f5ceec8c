// Names that come round again, such as Friday, March or Q3, and how to find the nearest one.

import time { Date }
import ./answer { When }
import ./context { Direction }
import ./periods { Period, Range, Weekday, month_index, months, weekday_of }

pub type Quarter = Int where 1 <= it <= 4

// `any` is a period that a phrase leaves unnamed, as in "the 15th" or "the end of the quarter".
pub type Name = weekday(Weekday) | month(time.Month) | quarter(Quarter) | any(Period)

// The period in which a name occurs once.
pub fn Name.cycle(self) -> Period {
  match self {
    :weekday(_) => :week
    :month(_) | :quarter(_) => :year
    :any(period) => period
  }
}

// Returns the occurrence that holds `date`, or else the first one in that direction. Returns none
// if the calendar ends first.
pub fn Name.nearest(self, date: Date, direction: Direction, week_start: Weekday) -> When? {
  claim if result is some(found) { is_occurrence(found, self, week_start) }
  claim if result is some(found) { not is_behind(found, date, direction) }
  claim if result is some(found) { @steps_between(date, found, week_start) < @cycle_length() }

  // None is nearer, and none is overlooked.
  claim every other: When {
    if is_occurrence(other, self, week_start) and not is_behind(other, date, direction) {
      match result {
        some(found) => comes_no_later(found, other, direction)
        none => is_cut_off_week(self, date, week_start)
      }
    }
  }

  match self {
    :weekday(weekday) => {
      gap = steps_to(Int(weekday), Int(weekday_of(date)), 7, direction)
      :date(try date.plus_days(gap))
    }
    :month(month) => {
      gap = steps_to(month, date.month, 12, direction)
      :range(try months(month_index(date) + gap, 1))
    }
    :quarter(quarter) => {
      current = month_index(date) / 3
      gap = steps_to(quarter - 1, current % 4, 4, direction)
      :range(try months((current + gap) * 3, 3))
    }
    :any(period) => :range(try period.around(date, 0, week_start))
  }
}

// Like `nearest`, but passes over an occurrence that holds `date`.
pub fn Name.beyond(self, date: Date, direction: Direction, week_start: Weekday) -> When? {
  claim if result is some(found) { is_occurrence(found, self, week_start) }
  claim if result is some(found) {
    not is_behind(found, date, direction) and not found.days().has(date)
  }

  claim every other: When {
    if is_occurrence(other, self, week_start)
        and not is_behind(other, date, direction)
        and not other.days().has(date) {
      match result {
        some(found) => comes_no_later(found, other, direction)
        none => is_cut_off_week(self, date, week_start)
      }
    }
  }

  // "Next Friday" is at most a week away, and "next March" a year.
  claim if result is some(found) {
    1 <= @steps_between(date, found, week_start) <= @cycle_length()
  }

  nearest = try @nearest(date, direction, week_start)
  if not nearest.days().has(date) { return nearest }
  proof neighbors_are_one_step_away(self, nearest, date, week_start)
  match direction {
    :past => @nearest(try nearest.days().first.plus_days(-1), :past, week_start)
    :future => @nearest(try nearest.days().last.plus_days(1), :future, week_start)
  }
}

// Whether all of `when` is at the back of someone who stands on `date` and faces that direction.
pub fn is_behind(when: When, date: Date, direction: Direction) -> Bool {
  claim result == match direction {
    :past => when.days().first.day_number() > date.day_number()
    :future => when.days().last.day_number() < date.day_number()
  }

  match direction {
    :past => when.days().first > date
    :future => when.days().last < date
  }
}

// How far it is round a cycle to `goal`, which is negative if the direction is the past.
fn steps_to(goal: Size, current: Size, cycle: Size, direction: Direction) -> Int {
  require cycle > 0

  match direction {
    :past => -(current - goal).floor_mod(cycle)
    :future => (goal - current).floor_mod(cycle)
  }
}

// How far `when` is from `date`, in days for a weekday, in months for a month, and so on.
spec fn Name.steps_between(self, date: Date, when: When, week_start: Weekday) -> Int {
  (@step_of(when.days().first, week_start) - @step_of(date, week_start)).abs()
}

spec fn Name.step_of(self, date: Date, week_start: Weekday) -> Int {
  match self {
    :weekday(_) => date.day_number()
    :month(_) => Period.month.number_of(date, week_start)
    :quarter(_) => Period.quarter.number_of(date, week_start)
    :any(period) => period.number_of(date, week_start)
  }
}

// How many of those steps it takes for a name to come round again.
spec fn Name.cycle_length(self) -> Int {
  match self {
    :weekday(_) => 7
    :month(_) => 12
    :quarter(_) => 4
    :any(_) => 1
  }
}

// Whether someone who goes in that direction reaches `when` no later than `other`.
spec fn comes_no_later(when: When, other: When, direction: Direction) -> Bool {
  match direction {
    :past => when.days().first >= other.days().first
    :future => when.days().first <= other.days().first
  }
}

// Whether the name is any week, and the one that holds `date` reaches outside the calendar.
spec fn is_cut_off_week(name: Name, date: Date, week_start: Weekday) -> Bool {
  name == :any(:week)
    and not Period.week.is_in_calendar(Period.week.number_of(date, week_start), week_start)
}

// Whether `when` is one whole Friday, March or whatever else is named.
spec fn is_occurrence(when: When, name: Name, week_start: Weekday) -> Bool {
  first = when.days().first
  match name {
    :weekday(weekday) => when == :date(first) and weekday_of(first) == weekday
    :month(month) => first.month == month and is_whole_months(when.days(), 1)
    :quarter(quarter) => first.month == 3 * quarter - 2 and is_whole_months(when.days(), 3)
    :any(:week) =>
      weekday_of(first) == week_start and when.days().last.day_number() == first.day_number() + 6
    :any(:month) => is_whole_months(when.days(), 1)
    :any(:quarter) => first.month % 3 == 1 and is_whole_months(when.days(), 3)
    :any(:year) => first.month == 1 and is_whole_months(when.days(), 12)
  }
}

spec fn is_whole_months(range: Range, count: Int) -> Bool {
  range.first.day == 1
    and month_index(range.last) == month_index(range.first) + count - 1
    and range.last.day == time.days_in_month(range.last.year, range.last.month)
}

proof fn neighbors_are_one_step_away(name: Name, when: When, date: Date, week_start: Weekday) {
  require is_occurrence(when, name, week_start) and when.days().has(date)

  spec step = name.step_of(date, week_start)

  claim if when.days().first.plus_days(-1) is some(day) {
    name.step_of(day, week_start) == step - 1
  }

  claim if when.days().last.plus_days(1) is some(day) { name.step_of(day, week_start) == step + 1 }
}

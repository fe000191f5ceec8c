// The model's own calendar, and the settings that tests generate.

import datephrase { Context, Direction, Weekday }
import time

pub data Day { year: Int, month: Int, day: Int }

fn month_length(year: Int, month: Int) -> Int {
  is_leap = year % 4 == 0 and year % 100 != 0 or year % 400 == 0
  [31, 28 + Int(is_leap), 31, 30, 31, 30, 31, 31, 30, 31, 30, 31][month - 1]
}

// Returns the month's last day if `day` is past it.
pub fn Day.within_month(year: Int, month: Int, day: Int) -> Day {
  Day { year, month, day: min(day, month_length(year, month)) }
}

pub fn Day.step(self, direction: Direction) -> Day {
  if direction == :future {
    if @day < month_length(@year, @month) { return Day { ..self, day: @day + 1 } }
    return Day { year: @year + @month / 12, month: @month % 12 + 1, day: 1 }
  }

  if @day > 1 { return Day { ..self, day: @day - 1 } }
  if @month == 1 { return Day { year: @year - 1, month: 12, day: 31 } }
  Day { year: @year, month: @month - 1, day: month_length(@year, @month - 1) }
}

// Sakamoto's method.
pub fn Day.weekday(self) -> Weekday {
  year = @year - Int(@month < 3)
  shift = [0, 3, 2, 5, 0, 3, 5, 1, 4, 6, 2, 4][@month - 1]
  Weekday.all[(year + year / 4 - year / 100 + year / 400 + shift + @day + 6) % 7]
}

pub fn Day.date(self) -> time.Date { time.Date.of(@year, @month, @day) else panic("not a date") }

// The years include 2000, which is a leap year, and 2100, which isn't.
pub type Year = Int where 1995 <= it <= 2105
type Nearby = Int where -45 <= it <= 45

pub data Office {
  year: Year,
  month: time.Month,
  day: time.Day,
  week_start: Weekday,
  weekend: List<Weekday>,
  holidays: List<Nearby>,
  preference: Direction,
} where weekend.size <= 4

pub fn Office.today(self) -> Day { Day.within_month(@year, @month, @day) }

pub fn Office.holiday_list(self) -> List<Day> {
  @holidays.map(gap => {
    var day = @today()
    for _ in 0..gap.abs() {
      day = day.step(if gap < 0 { :past } else { :future })
    }

    day
  })
}

pub fn Office.context(self) -> Context {
  Context {
    today: @today().date(),
    week_start: @week_start,
    weekend: Set.of(@weekend),
    holidays: Set.of(@holiday_list().map(day => day.date())),
    preference: @preference,
  }
}

// An office for each day of a month and each preference, with no holidays and with some around
// today. A generated office seldom stands right on the day that a phrase selects.
pub fn offices_throughout(year: Year, month: time.Month) -> List<Office> {
  holiday_lists: List<List<Nearby>> = [[], [0], [-9, -1, 1, 24]]
  var offices = List<Office>()
  for day in 1..=month_length(year, month) {
    for preference in Direction.all {
      for holidays in holiday_lists {
        weekend: List<Weekday> = [:saturday, :sunday]
        offices.push(Office {
          year,
          month,
          day,
          week_start: :monday,
          weekend,
          holidays,
          preference,
        })
      }
    }
  }

  offices
}

// What an evaluation gives back: a date or a range, and the assumptions behind it.

import time { Date }
import ./context { Context, Direction }
import ./counting { Edge }
import ./periods { Period, Range, Weekday, weekday_of }

pub data Answer { when: When, assumptions: List<Assumption> }

// A phrase's form decides which case it gives, so "month to date" is a range even on the 1st.
pub type When = date(Date) | range(Range)

When is Shown {
  fn text(self) -> Text {
    match self {
      :date(date) => "{date}"
      :range(range) => "{range}"
    }
  }
}

// Returns the days as a range, which for a date has just that day.
pub fn When.days(self) -> Range {
  claim if self is :date(date) { result.first == date and result.last == date }
  claim if self is :range(range) { result == range }

  match self {
    :date(date) => Range { first: date, last: date }
    :range(range) => range
  }
}

pub type Assumption =
  | preferred(Direction)
  | took_nearest(Direction)
  | took_from_current(Period)
  | rolling_range_omits_today
  | week_starts_on(Weekday)
  | weekend_is(List<Weekday>)
  | skipped_holiday(Date)
  | weeks_are_seven_day_blocks
  | quarters_start_in_january
  | counted_from(Date)
  | used_end_of_short_month(Date)
  | span_includes_both_ends
  // This side of a span is opposite today, yesterday or tomorrow, which chose its direction.
  | side_looked_from_today(Edge)
  // This side of a span was looked for from the other one, and not from today.
  | side_followed(Edge)
  // A selection passed over part of a month, quarter or year at the edge that it counts from.
  | only_whole_counted(Period)

Assumption is Shown {
  fn text(self) -> Text {
    match self {
      :preferred(direction) => "the {direction} is preferred, and includes today"
      :took_nearest(:future) => "\"next\" is the first one that starts after today"
      :took_nearest(:past) => "\"last\" is the latest one that ended before today"
      :took_from_current(period) => "\"this\" is the one in the current {period}"
      :rolling_range_omits_today => "the range is counted from today, and leaves today out"
      :week_starts_on(weekday) => "weeks start on {weekday.title()}"
      :weekend_is(weekdays) => if weekdays.is_empty() {
        "there is no weekend"
      } else {
        "the weekend is {weekdays.map(weekday => weekday.title()).join(" and ")}"
      }
      :skipped_holiday(date) => "the holiday on {date} was skipped"
      :weeks_are_seven_day_blocks =>
        "weeks are counted as blocks of seven days from the range's edge"
      :quarters_start_in_january => "quarters start in January, April, July and October"
      :counted_from(date) => "the offset is counted from {date}, at the edge of its range"
      :used_end_of_short_month(date) => "the month is too short, so its last day, {date}, was used"
      :span_includes_both_ends => "both ends are included"
      :side_looked_from_today(:start) => "the start was found by looking back from today"
      :side_looked_from_today(:end) => "the end was found by looking ahead from today"
      :side_followed(:start) => "the start followed the end, and was found by looking back from it"
      :side_followed(:end) => "the end followed the start, and was found by looking ahead from it"
      :only_whole_counted(period) => "only whole calendar {period}s were counted"
    }
  }
}

// Records what decided where a period begins.
pub fn note_period(edit assumed: Set<Assumption>, period: Period, context: Context) {
  match period {
    :week => assumed.add(:week_starts_on(context.week_start))
    :quarter => assumed.add(:quarters_start_in_january)
    :month | :year => {}
  }
}

// Records what was left out when the business days in `counted` were counted.
pub fn note_days_off(edit assumed: Set<Assumption>, counted: Range, context: Context) {
  assumed.add(:weekend_is(Weekday.all.filter(weekday => context.weekend.has(weekday))))

  // A holiday on a weekend made no difference.
  skipped = context.holidays.keys().filter(holiday => {
    counted.has(holiday) and not context.weekend.has(weekday_of(holiday))
  })

  for holiday in skipped.sorted() { assumed.add(:skipped_holiday(holiday)) }
}

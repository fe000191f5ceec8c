// Which days a span has, and what it says that it assumed.

import datephrase { Assumption, Direction, Expression, evaluate, parse }
import ./asking { answer_to, closed_on, preferring, told }
import /src/helpers { days }

// What a phrase gives if the preference makes no difference, even to its assumptions.
fn answer_regardless(phrase: Str) -> Text {
  expect told(phrase, preferring(:past)) == told(phrase, preferring(:future))
  answer_to(phrase, preferring(:future))
}

fn assumed_regardless(phrase: Str) -> List<Assumption> {
  expect told(phrase, preferring(:past)) == told(phrase, preferring(:future))
  evaluate(parse(phrase), preferring(:future)).assumptions
}

test "a span lists the calendar's settings that a side used" {
  context = closed_on(["2027-05-13"])
  expect told("from the end of last month until 3 business days from today", context) == [
    "2027-04-30 to 2027-05-18",
    "the weekend is Saturday and Sunday",
    "the holiday on 2027-05-13 was skipped",
    "both ends are included",
  ]
}

test "what both sides assumed is listed once" {
  expect assumed_regardless("last week to next week")
    == [:week_starts_on(:monday), :span_includes_both_ends]
}

// Opposite today, yesterday or tomorrow, the start prefers the past and the end the future.
test answer_regardless {
  "since March 1"                            => "2027-03-01 to 2027-05-12"
  "until Friday"                             => "2027-05-12 to 2027-05-14"
  "from the start of the month to yesterday" => "2027-05-01 to 2027-05-11"
  "the rest of the quarter"                  => "2027-05-12 to 2027-06-30"
  "tomorrow to Monday"                       => "2027-05-13 to 2027-05-17"
  "Friday to 1 day ago"                      => "2027-05-07 to 2027-05-11"
  "since Wednesday"                          => "2027-05-12 to 2027-05-12"
  "since 2 days before Friday"               => "2027-05-05 to 2027-05-12"
}

test assumed_regardless {
  "since March 1"                            => [:side_looked_from_today(:start), :span_includes_both_ends]
  "until Friday"                             => [:side_looked_from_today(:end), :span_includes_both_ends]
  "from the start of the month to yesterday" => [:side_looked_from_today(:start), :span_includes_both_ends]
  "since 2 days before Friday"               => [:side_looked_from_today(:start), :span_includes_both_ends]
  "the rest of the quarter"                  => [:quarters_start_in_january, :span_includes_both_ends]
  "since last month"                         => [:span_includes_both_ends]
}

test "a side that looked from today says so" {
  expect told("since Monday", preferring(:future))[1]
    == "the start was found by looking back from today"
  expect told("until Monday", preferring(:past))[1]
    == "the end was found by looking ahead from today"
}

test answer_regardless {
  "since the 31st"                => "there is no 31st day in 2027-04-01 to 2027-04-30"
  "from next month to last month" => "the span would run backward, from 2027-06-01 to 2027-04-30"
  "since tomorrow"                => "the span would run backward, from 2027-05-13 to 2027-05-12"
  "tomorrow to Wednesday"         => "the span would run backward, from 2027-05-13 to 2027-05-12"
}

test "a stored span is evaluated on whatever day it's read back" {
  stored = parse("since March 1").to_json()
  context = preferring(each(Direction.all), "2028-01-10")
  expect evaluate(Expression.from_json(stored), context).when
    == :range(days("2027-03-01", "2028-01-10"))
}

test "the rest of a period is one day on its last day" {
  context = preferring(each(Direction.all), "2028-12-31")
  expect answer_to("the rest of the {each("week", "month", "quarter", "year")}", context)
    == "2028-12-31 to 2028-12-31"
}

// An open side follows one that's placed in the kind of period that it leaves open.
test answer_regardless {
  "December 20 to January 5, 2026"             => "2025-12-20 to 2026-01-05"
  "Monday next week to Friday"                 => "2027-05-17 to 2027-05-21"
  "the 1st to the 15th of next month"          => "2027-06-01 to 2027-06-15"
  "last Friday to Monday"                      => "2027-05-07 to 2027-05-10"
  "2030-03-05 to the 4th"                      => "2030-03-05 to 2030-04-04"
  "Q4 to 2030-03-05"                           => "2029-10-01 to 2030-03-05"
  "the first Monday of Q3 2030 to quarter end" => "2030-07-01 to 2030-09-30"
  "March 2030 to March 5"                      => "2030-03-01 to 2030-03-05"
  "March 5 to March 2030"                      => "2030-03-05 to 2030-03-31"
  "June 10, 2030 to the 31st"                  => "there is no 31st day in 2030-06-01 to 2030-06-30"
}

test assumed_regardless {
  "December 20 to January 5, 2026"    => [:side_followed(:start), :span_includes_both_ends]
  "Monday next week to Friday"        => [:week_starts_on(:monday), :side_followed(:end), :span_includes_both_ends]
  "the 1st to the 15th of next month" => [:side_followed(:start), :span_includes_both_ends]
}

fn both_ways(phrase: Str) -> (Text, Text) {
  (answer_to(phrase, preferring(:future)), answer_to(phrase, preferring(:past)))
}

// With the future preferred, and then with the past.
test both_ways {
  "Monday to Friday"                                 => ("2027-05-10 to 2027-05-14", "2027-05-10 to 2027-05-14")
  "November through February"                        => ("2027-11-01 to 2028-02-29", "2026-11-01 to 2027-02-28")
  "from the first Monday to the last Friday of June" => ("2027-06-07 to 2027-06-25", "2026-06-01 to 2026-06-26")
  "from March 1 to March 15"                         => ("2028-03-01 to 2028-03-15", "2027-03-01 to 2027-03-15")
}

// Neither side follows the other.
test both_ways {
  "last month to Friday"              => ("2027-04-01 to 2027-05-14", "2027-04-01 to 2027-05-07")
  "last month to the 15th"            => ("2027-04-01 to 2027-05-15", "2027-04-01 to 2027-04-15")
  "2026 to March"                     => ("2026-01-01 to 2028-03-31", "2026-01-01 to 2027-03-31")
  "2027-01-04 to Friday"              => ("2027-01-04 to 2027-05-14", "2027-01-04 to 2027-05-07")
  "a day after last Monday to Friday" => ("2027-05-11 to 2027-05-14", "the span would run backward, from 2027-05-11 to 2027-05-07")
  "2027-01-04 to the week of March 5" => ("2027-01-04 to 2028-03-05", "2027-01-04 to 2027-03-07")
}

test "until joins a bare ordinal to last Friday" {
  expect answer_to("the 2nd until last Friday", preferring(:past)) == "2027-05-02 to 2027-05-07"
}

test "a span that's over gives way to the next one" {
  expect answer_to("Monday to Friday", preferring(:future, "2027-05-15"))
    == "2027-05-17 to 2027-05-21"
}

test "a following side's missing day is an error" {
  expect evaluate(parse("from June 10 to the 31st"), preferring(:future)) fails :no_such_selection(
    _, range,
  ) and range == days("2027-06-01", "2027-06-30")
}

test "if each side could follow, the preference is named, and so is the side that followed" {
  expect told("Monday to Friday", preferring(:future))[1..] == [
    "the future is preferred, and includes today",
    "the start followed the end, and was found by looking back from it",
    "both ends are included",
  ]

  expect told("Monday to Friday", preferring(:past))[1..] == [
    "the past is preferred, and includes today",
    "the end followed the start, and was found by looking ahead from it",
    "both ends are included",
  ]
}

// A side that names the other's place goes one period further.
test answer_regardless {
  "next Friday to Friday"                              => "2027-05-14 to 2027-05-21"
  "Friday to Friday next week"                         => "2027-05-14 to 2027-05-21"
  "2027-06-15 to the 15th"                             => "2027-06-15 to 2027-07-15"
  "June 15 to 2027-06-15"                              => "2026-06-15 to 2027-06-15"
  "the end of next month to month end"                 => "2027-06-30 to 2027-07-31"
  "the end of this quarter to quarter end"             => "2027-06-30 to 2027-09-30"
  "the third quarter of 2027 to Q3"                    => "2027-07-01 to 2028-09-30"
  "the first Monday of next month to the first Monday" => "2027-06-07 to 2027-07-05"
  "January 31, 2027 to the 31st"                       => "there is no 31st day in 2027-02-01 to 2027-02-28"
  "the 31st to 2027-07-31"                             => "there is no 31st day in 2027-06-01 to 2027-06-30"
  "9999-12-31 to December 31"                          => "the phrase reaches outside the years 0 to 9999"
}

test both_ways {
  "June 15 to the 15th"    => ("2027-06-15 to 2027-07-15", "2026-06-15 to 2026-07-15")
  "Friday to Friday"       => ("2027-05-07 to 2027-05-14", "2027-05-07 to 2027-05-14")
  "Wednesday to Wednesday" => ("2027-05-05 to 2027-05-12", "2027-05-12 to 2027-05-19")
  "March to March"         => ("2027-03-01 to 2028-03-31", "2027-03-01 to 2028-03-31")
}

// Sides that merely coincide stay, and so do sides of which neither follows.
test answer_regardless {
  "February 28, 2027 to month end"     => "2027-02-28 to 2027-02-28"
  "2027-06-07 to the first Monday"     => "2027-06-07 to 2027-06-07"
  "the end of next week to Sunday"     => "2027-05-23 to 2027-05-23"
  "the last month of 2027 to December" => "2027-12-01 to 2027-12-31"
  "next Friday to next Friday"         => "2027-05-14 to 2027-05-14"
  "today to Wednesday"                 => "2027-05-12 to 2027-05-12"
}

// Runs, such as "the first 10 days of March".

import datephrase { Context, Direction, Expression, Refusal, evaluate, parse }
import ./asking { answer_to, closed_on, preferring, refusal_of, told }
import ./phrases { Phrase, Position, RunUnit }
import /src/helpers { day, office }

test answer_to {
  "the first 10 days of March 2027"        => "2027-03-01 to 2027-03-10"
  "the last 10 days of February 2028"      => "2028-02-20 to 2028-02-29"
  "the first 45 days of next quarter"      => "2027-07-01 to 2027-08-14"
  "the first 1 day of next month"          => "2027-06-01 to 2027-06-01"
  "last 2 weeks in December"               => "2027-12-18 to 2027-12-31"
  "the last 5 business days of last month" => "2027-04-26 to 2027-04-30"
  "the first 3 working days of this month" => "2027-05-03 to 2027-05-05"
  "in the 1st twenty one days of June"     => "2027-06-01 to 2027-06-21"
  "the last three workdays in 2027"        => "2027-12-29 to 2027-12-31"
  "the first 2 days of the last 30 days"   => "2027-04-12 to 2027-04-13"
}

test "a run of weeks says that they're blocks of seven days, and a run of days assumes nothing" {
  expect told("the first two weeks of next month") == [
    "2027-06-01 to 2027-06-14",
    "weeks are counted as blocks of seven days from the range's edge",
  ]

  expect told("the first 14 days of next month") == ["2027-06-01 to 2027-06-14"]
}

test "a run of business days lists the weekend and the holidays that it skipped" {
  expect told("the last 5 business days of last month", closed_on(["2027-04-28"])) == [
    "2027-04-23 to 2027-04-30",
    "the weekend is Saturday and Sunday",
    "the holiday on 2027-04-28 was skipped",
  ]

  expect told("the first 3 working days of this month", closed_on(["2027-05-03"])) == [
    "2027-05-04 to 2027-05-06",
    "the weekend is Saturday and Sunday",
    "the holiday on 2027-05-03 was skipped",
  ]

  expect told("the first 3 working days of this month", closed_on(["2027-05-06"]))
    == ["2027-05-03 to 2027-05-05", "the weekend is Saturday and Sunday"]
}

test "a stored run is evaluated on whatever day it's read back" {
  stored = parse("the last 5 business days of last month").to_json()
  expect "{evaluate(Expression.from_json(stored), preferring(:future, "2028-01-10")).when}"
    == "2027-12-27 to 2027-12-31"
}

test "the preference chooses a run's month, and one that's under way counts as both" {
  (phrase, ahead, behind) = each(
    ("the first 10 days of the month", "2027-06-01 to 2027-06-10", "2027-05-01 to 2027-05-10"),
    ("the last 5 days of the month", "2027-05-27 to 2027-05-31", "2027-04-26 to 2027-04-30"),
    ("the first 15 days of the month", "2027-05-01 to 2027-05-15", "2027-05-01 to 2027-05-15"),
  )

  expect told(phrase) == [ahead, "the future is preferred, and includes today"]
  expect told(phrase, preferring(:past)) == [behind, "the past is preferred, and includes today"]
}

// A run is never cut short, and never spills out of its range.
test answer_to {
  "the first 45 days of March 2027"   => "there is no run of 45 days in 2027-03-01 to 2027-03-31"
  "the last 5 weeks of June"          => "there is no run of 5 weeks in 2027-06-01 to 2027-06-30"
  "the last 6 workdays of next week"  => "there is no run of 6 business days in 2027-05-17 to 2027-05-23"
  "the first 1 workday of 2027-05-15" => "there is no run of 1 business day in 2027-05-15 to 2027-05-15"
}

test "a month that's under way isn't passed over for being too short" {
  phrase =
    "the {each("first", "last")} {each("30 days", "21 business days", "5 weeks")} of the month"
  expect evaluate(
    parse(phrase),
    preferring(each(Direction.all), "2027-02-15"),
  ) fails :no_such_selection(_, range) and range.has(day("2027-02-15"))
}

test "a month that's too short is passed over if its business days are all still to come" {
  phrase = "the first 22 business days of the month"
  expect answer_to(phrase, preferring(:past, "2027-05-02")) == "2027-04-01 to 2027-04-30"
  expect told(phrase, preferring(:past, "2027-05-03"))
    == ["there is no run of 22 business days in 2027-05-01 to 2027-05-31"]
}

// A run inside a longer phrase.
test answer_to {
  "2 days before the last 5 business days of next month" => "2027-06-22"
  "the first Friday of the first 10 days of March"       => "2028-03-03"
  "the last Friday of the first 10 days of next month"   => "2027-06-04"
  "a week from the last 1 day of June"                   => "2027-07-07"
  "since the last 3 days of the month"                   => "2027-04-28 to 2027-05-12"
  "the first 3 days of the month to June 20"             => "2027-06-01 to 2027-06-20"
  "the last 3 days of June to the 5th"                   => "2027-06-28 to 2027-07-05"
}

test "a run names the same place only as one that's counted in the same way" {
  expect answer_to("the first 7 days of June to the first 7 days of the month")
    == "2027-06-01 to 2027-07-07"
  expect answer_to("the first 1 week of June to the first week") == "2027-06-01 to 2027-07-07"
  expect answer_to("the first 7 days of June to the first week") == "2027-06-01 to 2027-06-07"
}

// "Friday of" takes a run that can't have two Fridays.
test answer_to {
  "Friday of the first 1 week of June"    => "2027-06-04"
  "Friday of the last 7 days of June"     => "2027-06-25"
  "Friday of the first 6 days of June"    => "2027-06-04"
  "Friday of the last 1 workday of April" => "2028-04-28"
  "Friday of the first 3 days of June"    => "there is no 1st Friday in 2027-06-01 to 2027-06-03"
}

test refusal_of {
  "Friday of the first 8 days of June"          => (:unexpected_word, "the", 10)
  "Friday of the last 2 weeks of June"          => (:unexpected_word, "the", 10)
  "Friday of the first 2 business days of June" => (:unexpected_word, "the", 10)
}

// What's selected from a run is placed in a week, as it is from "the first week of June".
test answer_to {
  "the end of the first week of June to Friday"    => "2027-06-07 to 2027-06-11"
  "the end of the first 10 days of June to Friday" => "2027-06-10 to 2027-06-11"
  "Friday of the first 6 days of June to Friday"   => "2027-06-04 to 2027-06-11"
}

// With no "of" or "in", the days are still counted from today.
test answer_to {
  "the last 30 days"           => "2027-04-12 to 2027-05-11"
  "the last 30 days to Friday" => "2027-04-12 to 2027-05-14"
}

test refusal_of {
  "the previous 5 days of March"                => (:unexpected_word, "of", 20)
  "the past 5 days of March"                    => (:unexpected_word, "of", 16)
  "the next 5 days in March"                    => (:unexpected_word, "in", 16)
  "the last 5 days last month"                  => (:unexpected_word, "last", 16)
  "the first 5 days last month"                 => (:unexpected_word, "last", 17)
  "the first 2 weeks 2027"                      => (:unexpected_word, "2027", 18)
  "the first 10 days"                           => (:incomplete, "", 17)
  "the last 10 days of"                         => (:incomplete, "", 19)
  "the first 3 Fridays of June"                 => (:unexpected_word, "Fridays", 12)
  "the last 3 Fridays of June"                  => (:unexpected_word, "Fridays", 11)
  "the first 3 months of 2027"                  => (:unexpected_word, "months", 12)
  "the last 2 quarters of 2027"                 => (:unexpected_word, "of", 20)
  "the first 0 days of June"                    => (:unexpected_word, "0", 10)
  "the last 0 days of June"                     => (:unexpected_word, "0", 9)
  "the first 2 business weeks of June"          => (:unexpected_word, "weeks", 21)
  "the second 10 days of June"                  => (:unexpected_word, "10", 11)
  "the second to last 10 days of June"          => (:unexpected_word, "10", 19)
  "the first 10 days of 2 months ago"           => (:unexpected_word, "2", 21)
  "the 5th of the first 10 days of June"        => (:unexpected_word, "the", 11)
  "the 2nd to the last 5 days of June"          => (:unexpected_word, "to", 8)
  "the first 10 days of Mrach"                  => (:unknown_word, "Mrach", 21)
  "the first 99999999999999999999 days of June" => (:huge_number, "99999999999999999999", 10)
}

fn is_read(phrase: Str) -> Bool { refusal_of(phrase) is none }

test "a run takes the ranges that the first day does, and stands where the first week does" (
  outer: Phrase,
  n: Position,
  unit: RunUnit,
  inner: Phrase,
) {
  run = phrases.Pick.run(n, unit, each(Direction.all)).words()
  range = inner.words()
  expect is_read("{run} of {range}") == is_read("the first day of {range}")
  for before in [
    "", "on ", "since ", "the 2nd to ", "March 2nd to ", "the 2nd of ", "a day from ",
  ] {
    for after in ["", " to Friday"] {
      expect is_read(before + outer.words_around("{run} in {range}") + after)
        == is_read(before + outer.words_around("the first week in {range}") + after)
    }
  }
}

test "a run is one clause" {
  longest = each("the first 2 days of ", "the last 2 business days of ").repeat(28)
  deepest = parse(longest + "Q3 next year")
  expect Expression.from_json(deepest.to_json()) == deepest
  expect evaluate(deepest, office()).when is :range(_)
  expect refusal_of("a day after {longest}June") == (:too_many_clauses, "June", longest.size + 12)
}

// Unless May 31 is a holiday, the week is May 25 to 31, and its first business day is today. With
// neither holiday, that day is yesterday, so May is passed over just as it is with both.
test "a holiday that moves the answer is listed, even if another one pulls the other way" {
  phrase = "the first business day of the last week of the last 10 business days of the month"
  context = Context { ..closed_on(["2027-05-25"]), today: day("2027-05-26") }
  expect answer_to(phrase, context) == "2027-05-26"

  both = Context { ..context, holidays: Set.of([day("2027-05-25"), day("2027-05-31")]) }
  expect answer_to(phrase, both) == "2027-06-24"
  expect told(phrase, both).has("the holiday on 2027-05-31 was skipped")
}

test "a holiday isn't listed if its month's run would be passed over anyway" {
  phrase = each("", "the last day of ") + "the first 3 business days of the month"
  expect told(phrase, closed_on(["2027-05-04"])) == told(phrase)
}

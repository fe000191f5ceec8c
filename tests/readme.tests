// What README.md shows a newcomer, the wordings that it warns of, and those that it offers instead.

import datephrase { Direction }
import ./asking { answer_to, closed_on, preferring, told }

test "the first example gives what it's shown to" {
  context = closed_on(["2027-05-27"], preferring(:future, "2027-04-06"))
  expect told("3 business days before the end of next month", context)
    == ["2027-05-25", "the weekend is Saturday and Sunday", "the holiday on 2027-05-27 was skipped"]
}

test "the preference chooses which Friday" {
  expect answer_to("Friday", preferring(:future)) == "2027-05-14"
  expect answer_to("Friday", preferring(:past)) == "2027-05-07"
}

test "each kind of range that's under way is the same with either preference" {
  (phrase, answer) = each(
    ("May", "2027-05-01 to 2027-05-31"),
    ("the first 15 days of the month", "2027-05-01 to 2027-05-15"),
    ("Monday to Friday", "2027-05-10 to 2027-05-14"),
    ("May 1 to the 15th", "2027-05-01 to 2027-05-15"),
    ("the week of May 10", "2027-05-10 to 2027-05-16"),
  )

  expect answer_to(phrase, preferring(each(Direction.all))) == answer
}

fn on_friday_may_14(phrase: Str) -> Text { answer_to(phrase, preferring(:future, "2027-05-14")) }

// Each of these is read, but may not be what was meant. The one after it probably is.
test on_friday_may_14 {
  "the start of the year to date"                     => "2027-01-01"
  "year to date"                                      => "2027-01-01 to 2027-05-14"
  "the first to last day of June"                     => "2027-06-30"
  "the first to the last day of June"                 => "2027-06-01 to 2027-06-30"
  "the next 5 business days"                          => "2027-05-15 to 2027-05-21"
  "the next business day to 5 business days from now" => "2027-05-17 to 2027-05-21"
}

test "the spans that are offered in place of those that aren't read" {
  (phrase, ahead, behind) = each(
    ("March 1 to the 15th", "2028-03-01 to 2028-03-15", "2027-03-01 to 2027-03-15"),
    (
      "the second Friday to the fourth Friday",
      "2027-05-14 to 2027-05-28",
      "2027-04-09 to 2027-04-23",
    ),
  )

  expect answer_to(phrase, preferring(:future)) == ahead
  expect answer_to(phrase, preferring(:past)) == behind
}

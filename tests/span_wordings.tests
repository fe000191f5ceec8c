// How spans are worded, and which wordings are refused.

import datephrase { Expression, Period, evaluate, parse }
import time
import ./asking { answer_to, refusal_of }
import ./borderline { related_sides }
import ./phrases { Kind, Phrase, Position, ordinal }
import ./refusal_rules {
  are_kept_apart, counts_outside, is_bare_ordinal, is_refused, selects_other_unit,
  sounds_like_a_count,
}
import /src/helpers { office }

test answer_to {
  "between last month and next month"           => "2027-04-01 to 2027-06-30"
  "year to date through next month"             => "2027-01-01 to 2027-06-30"
  "today to today"                              => "2027-05-12 to 2027-05-12"
  "from the end of last month until next month" => "2027-04-30 to 2027-06-30"
  "the 2nd to last Friday of June"              => "2027-06-18"
}

test refusal_of {
  "between Monday to Friday"          => (:unexpected_word, "to", 15)
  "between Monday through Friday"     => (:unexpected_word, "through", 15)
  "Monday and Friday"                 => (:unexpected_word, "and", 7)
  "from Monday and Friday"            => (:unexpected_word, "and", 12)
  "Monday to Tuesday to Friday"       => (:unexpected_word, "to", 18)
  "a day after from Monday to Friday" => (:unexpected_word, "from", 12)
  "to Friday"                         => (:unexpected_word, "to", 0)
  "through Friday"                    => (:unexpected_word, "through", 0)
  "from Monday"                       => (:incomplete, "", 11)
  "between Monday"                    => (:incomplete, "", 14)
  "Monday until"                      => (:incomplete, "", 12)
  "between Monday to Fridya"          => (:unknown_word, "Fridya", 18)
  "March 1-15"                        => (:unknown_word, "1-15", 6)
  "March 1 to 15"                     => (:incomplete, "", 13)
}

// The "to" of "month to date" and of "the 2nd to last" joins no sides.
test refusal_of {
  "the 2nd to last Friday"                   => (:incomplete, "", 22)
  "from the 2nd to last Friday of June"      => (:incomplete, "", 35)
  "the 2nd to previous business day in June" => (:unexpected_word, "previous", 11)
  "from the start of the year to date"       => (:incomplete, "", 34)
  "next month to date"                       => (:unexpected_word, "to", 11)
  "month through date"                       => (:unexpected_word, "through", 6)
}

// A side that's refused alone is refused in a span.
test refusal_of {
  "last month last year to today"     => (:unexpected_word, "last", 11)
  "today to 3 days from month end"    => (:unexpected_word, "from", 16)
  "the second last month to today"    => (:unexpected_word, "last", 11)
  "the second to last month to today" => (:unexpected_word, "to", 25)
  "3 days to Friday"                  => (:unexpected_word, "to", 7)
}

// "Since", "until" and "the rest of" start a whole phrase.
test refusal_of {
  "the first Monday since March 1"   => (:unexpected_word, "since", 17)
  "since Monday until Friday"        => (:unexpected_word, "until", 13)
  "until Monday to Friday"           => (:unexpected_word, "to", 13)
  "from until Friday"                => (:unexpected_word, "until", 5)
  "since"                            => (:incomplete, "", 5)
  "the rest of"                      => (:incomplete, "", 11)
  "the rest of next month"           => (:unexpected_word, "next", 12)
  "the rest of March"                => (:unexpected_word, "March", 12)
  "the rest of the month to Friday"  => (:unexpected_word, "to", 22)
  "the end of the rest of the month" => (:unexpected_word, "rest", 15)
  "in the rest of the month"         => (:unexpected_word, "rest", 7)
}

test answer_to {
  "the rest of the week"         => "2027-05-12 to 2027-05-16"
  "the rest of the month"        => "2027-05-12 to 2027-05-31"
  "the rest of this month"       => "2027-05-12 to 2027-05-31"
  "rest of quarter"              => "2027-05-12 to 2027-06-30"
  "the rest of the current year" => "2027-05-12 to 2027-12-31"
}

test "since and until are spans with today" (phrase: Phrase) {
  if is_refused(phrase) { return }
  expect parse("since {phrase.words()}") == :span(parse(phrase.words()), parse("today"))
  expect parse("until {phrase.words()}") == parse("today to {phrase.words()}")
}

fn expect_read_as_alone(start: Str, end: Str) {
  span = Expression.span(parse(start), parse(end))
  expect parse("between {start} and {end}") == span
  for joiner in ["to", "through", "until"] {
    expect parse("{start} {joiner} {end}") == span
    expect parse("from {start} {joiner} {end}") == span
  }
}

// Most of these are only read as they are because nothing comes after them.
const delicate_sides: List<Text> = [
  "the week after next",
  "the Friday before last",
  "the end of the month",
  "end of week",
  "Friday next week",
  "the last Friday next month",
  "the 15th last month",
  "March 5 next year",
  "Q1 last year",
  "March 2nd",
  "March the 2nd",
  "the 2nd to last day of June",
  "month to date",
  "the start of the year to date",
  "month end",
  "last Friday",
  "a week from Friday",
  "in 3 days",
  "in March",
  "on Monday",
]

test "a side whose last words decide its meaning is read as it is alone" {
  for start in delicate_sides {
    for end in delicate_sides { expect_read_as_alone(start, end) }
  }
}

test "an ordinal may be joined to a side that starts with next or previous" {
  expect_read_as_alone("the 2nd", each("next Friday", "previous month", "next Friday after June"))
}

test "any two phrases are read as they are alone" (start: Phrase, end: Phrase) {
  // An ordinal with no range has its own tests below, and so does the "to" of "the 2nd to last".
  if is_refused(start) or is_refused(end) or is_bare_ordinal(start) { return }
  if start.base is :day_alone(_) and end.words().starts_with("last") { return }
  if are_kept_apart(start, end) or sounds_like_a_count(start, end) { return }
  expect_read_as_alone(start.words(), end.words())
}

// A bare ordinal could share the other side's unit.
test refusal_of {
  "the second to the fourth Friday"                    => (:unexpected_word, "to", 11)
  "between the second and the fourth Friday"           => (:unexpected_word, "and", 19)
  "from first through third quarter 2027"              => (:unexpected_word, "through", 11)
  "on the 2nd until the last week of June"             => (:unexpected_word, "until", 11)
  "the 2nd through last Friday next month"             => (:unexpected_word, "through", 8)
  "the 1st to the last business day of June"           => (:unexpected_word, "to", 8)
  "the twenty first to the 2nd-to-last Friday of June" => (:unexpected_word, "to", 17)
  "the second to the fourth Friday after June 1"       => (:unexpected_word, "to", 11)
  "the second to the fourth Fridya"                    => (:unknown_word, "Fridya", 25)
}

test "a bare ordinal may be joined to a side that selects no other unit" {
  expect_read_as_alone("the 6th", "the last day of June")
  expect_read_as_alone(
    "the 2nd",
    each(
      "the tenth day of June",
      "the 15th last month",
      "the last Friday",
      "the last business day",
      "Friday next week",
      "June 2027",
      "Q3 2027",
    ),
  )
}

test "an ordinal with a unit, a range or a clause before it may be joined to the fourth Friday" {
  start = each("the second day", "the 2nd of the month", "June 2nd", "the day after the 2nd")
  expect_read_as_alone(start, "the fourth Friday")
}

test "a bare ordinal is refused before just those sides that select another unit or range" (
  n: Position,
  end: Phrase,
) {
  if is_refused(end) { return }
  start = "the {ordinal(n)}"
  for joiner in ["to", "through", "until"] {
    if joiner == "to" and end.words().starts_with("last") { continue }
    phrase = "{start} {joiner} {end.words()}"
    is_a_count = joiner == "to" and sounds_like_a_count(Phrase { base: :day_alone(n) }, end)
    if selects_other_unit(end) or counts_outside(end, [:month]) or is_a_count {
      expect refusal_of(phrase) == (:unexpected_word, joiner, start.size + 1)
    } else {
      expect parse(phrase) == :span(parse(start), parse(end.words()))
    }
  }
}

// An ordinal with no range can't share one that isn't a month.
test refusal_of {
  "from the first business day to the last business day of next quarter" => (:unexpected_word, "to", 28)
  "from the first to the last day of next quarter"                       => (:unexpected_word, "to", 15)
  "between the first week and the last week of 2028"                     => (:unexpected_word, "and", 23)
  "the second Friday to the fourth Friday of next quarter"               => (:unexpected_word, "to", 18)
  "the first month to the second month of Q3"                            => (:unexpected_word, "to", 16)
  "first Monday through last Friday next quarter"                        => (:unexpected_word, "through", 13)
  "the first week until the third quarter 2028"                          => (:unexpected_word, "until", 15)
  "the first day to the last 5 days of the year"                         => (:unexpected_word, "to", 14)
  "the 10th to the second-to-last day of the past month"                 => (:unexpected_word, "to", 9)
  "the 10th to the 1st of next quarter"                                  => (:unexpected_word, "to", 9)
  "the first year to the last day of 2028"                               => (:unexpected_word, "to", 15)
  "2 days before the first workday to the last workday of Q3"            => (:unexpected_word, "to", 32)
}

test answer_to {
  "from the first business day to the last business day of next month" => "2027-06-01 to 2027-06-30"
  "the first quarter to the third quarter of 2028"                     => "2028-01-01 to 2028-09-30"
  "the second month to the last day of 2028"                           => "2028-02-01 to 2028-12-31"
  "the second Friday to the fourth Friday of next month"               => "2027-06-11 to 2027-06-25"
  "the second quarter to the last day of next year"                    => "2028-04-01 to 2028-12-31"
  "the 15th to the end of the year"                                    => "2027-05-15 to 2027-12-31"
  "the 15th to the start of next year"                                 => "2027-05-15 to 2028-01-01"
  "the 15th of the month to the last day of the year"                  => "2027-05-15 to 2027-12-31"
  "the third week to the third quarter"                                => "2027-05-15 to 2027-09-30"
  "the second Friday to the fourth Friday after June 1"                => "2027-05-14 to 2027-06-25"
  "the first business day of next quarter to the last business day of next quarter" => "2027-07-01 to 2027-09-30"
}

test "an ordinal with no range is refused before just those sides whose range it can't share" (
  outer: Phrase,
  n: Position,
  kind: Kind,
  other: Phrase,
) {
  if is_refused(Phrase { ..outer, base: :today }) or is_refused(other) { return }
  for unit in ["", " {kind.words()}", " week", " month", " quarter", " year"] {
    shared: List<Period> = if unit is " month" | " quarter" { [:month, :year] } else { [:month] }
    for start in ["the {ordinal(n)}{unit}", outer.words_around("the {ordinal(n)}{unit}")] {
      for end in [other] + related_sides() {
        lacks_unit = start == "the {ordinal(n)}" and selects_other_unit(end)
        for (opener, joiner) in [("between ", "and"), ("from ", "to"), ("", "through")] {
          if joiner == "to" and end.words().starts_with("last") { continue }
          phrase = "{opener}{start} {joiner} {end.words()}"
          if lacks_unit or counts_outside(end, shared) {
            expect refusal_of(phrase) == (:unexpected_word, joiner, opener.size + start.size + 1)
          } else {
            expect parse(phrase) == :span(parse(start), parse(end.words()))
          }
        }
      }
    }
  }
}

// "The second to the last day" could be "the second to last day".
test refusal_of {
  "the second to the last day of next month"      => (:unexpected_word, "to", 11)
  "2 days before the 3rd to the last day of June" => (:unexpected_word, "to", 22)
  "a week from the fifth to the last day in June" => (:unexpected_word, "to", 22)
  "on 4th to the last day next month"             => (:unexpected_word, "to", 7)
  "the second to the last day before July"        => (:unexpected_word, "to", 11)
  "the second to the last day of Jnue"            => (:unknown_word, "Jnue", 30)
}

test answer_to {
  "from the second to the last day of next month" => "2027-06-02 to 2027-06-30"
  "the second through the last day of next month" => "2027-06-02 to 2027-06-30"
  "the 16th to the last day of next month"        => "2027-06-16 to 2027-06-30"
  "March 2nd to the last day of June"             => "2027-03-02 to 2027-06-30"
  "the second to last day of next month"          => "2027-06-29"
}

test "just the second to the fifth need from or another joining word before the last day" (
  outer: Phrase,
  month: time.Month,
) {
  if is_refused(Phrase { ..outer, base: :today }) { return }
  name = time.month_names[month - 1]
  for n in 1..=32 {
    nth = ordinal(n)
    for end in ["of {name}", "in the month", "next month", "before {name}"].map(
      range => "the last day {range}"
    ) {
      for day in ["the {nth}", "{nth}", "{name} {nth}", "{name} the {nth}", "the {nth} day"] {
        start = outer.words_around(day)
        span = Expression.span(parse(start), parse(end))
        expect parse("from {start} to {end}") == span
        expect parse("{start} through {end}") == span
        expect parse("{start} until {end}") == span
        if 2 <= n <= 5 and day.trim_prefix("the ") == nth {
          expect refusal_of("{start} to {end}") == (:unexpected_word, "to", start.size + 1)
        } else {
          expect parse("{start} to {end}") == span
        }
      }
    }
  }
}

test "the sides share the limit on clauses" {
  start = "a day after ".repeat(each(0, 13, 27)) + "today"
  room = 27 - start.count("after")
  longest = "{start} to {"a day after ".repeat(room)}"
  expect refusal_of(longest + "today") is none
  expect refusal_of(longest + "a week after today")
    == (:too_many_clauses, "today", longest.size + 13)
}

test "a side such as in 3 days is a clause too" {
  longest = "a day after ".repeat(28)
  expect refusal_of("in 3 days to {longest}today")
    == (:too_many_clauses, "today", 13 + longest.size)
  expect refusal_of("{longest}today to in 3 days") == (:too_many_clauses, "3", longest.size + 12)
}

test "the today that since and until leave unsaid is a clause too" {
  longest = each("since ", "until ") + "a day after ".repeat(27)
  expect refusal_of(longest + "today") is none
  expect refusal_of(longest + "a week after today")
    == (:too_many_clauses, "today", longest.size + 13)
}

test "the deepest span can be stored and evaluated" {
  deepest = parse("until " + "a Friday after ".repeat(27) + "March 5 next year")
  expect Expression.from_json(deepest.to_json()) == deepest
  expect "{evaluate(deepest, office()).when}" == "2027-01-06 to 2028-09-08"
}

import json
import ./src/helpers { day, office }
import ./tests/asking { answer_to, refusal_of }

// In office(), today is Wednesday, January 6, 2027. The holidays are December 25, January 1 and
// January 18.
fn on_january_6(phrase: Str) -> Text { answer_to(phrase, office()) }

// Anchors.
test on_january_6 {
  "today"                       => "2027-01-06"
  "  Tomorrow. "                => "2027-01-07"
  "yesterday"                   => "2027-01-05"
  "on 2028-02-29"               => "2028-02-29"
  "in 2030"                     => "2030-01-01 to 2030-12-31"
  "on Monday"                   => "2027-01-11"
  "this Monday"                 => "2027-01-04"
  "this coming Monday"          => "2027-01-11"
  "this past Wednesday"         => "2026-12-30"
  "next Friday"                 => "2027-01-08"
  "last Friday"                 => "2027-01-01"
  "in March"                    => "2027-03-01 to 2027-03-31"
  "last March"                  => "2026-03-01 to 2026-03-31"
  "Q3"                          => "2027-07-01 to 2027-09-30"
  "this week"                   => "2027-01-04 to 2027-01-10"
  "next month"                  => "2027-02-01 to 2027-02-28"
  "last quarter"                => "2026-10-01 to 2026-12-31"
  "the previous year"           => "2026-01-01 to 2026-12-31"
  "the next business day"       => "2027-01-07"
  "in the last 30 days"         => "2026-12-07 to 2027-01-05"
  "the past week"               => "2026-12-30 to 2027-01-05"
  "the next five business days" => "2027-01-07 to 2027-01-13"
  "year to date"                => "2027-01-01 to 2027-01-06"
}

// Offsets.
test on_january_6 {
  "in 3 days"                              => "2027-01-09"
  "in 0 days"                              => "2027-01-06"
  "in a month"                             => "2027-02-06"
  "in 2030 days"                           => "2032-07-28"
  "twenty one days ago"                    => "2026-12-16"
  "two quarters from now"                  => "2027-07-06"
  "a week from Friday"                     => "2027-01-15"
  "3 Fridays ago"                          => "2026-12-18"
  "in 10 business days"                    => "2027-01-21"
  "3 working days ago"                     => "2026-12-31"
  "the day after tomorrow"                 => "2027-01-08"
  "the workday before 2027-01-19"          => "2027-01-15"
  "the last business day before 2027"      => "2026-12-31"
  "the Monday after next month"            => "2027-03-01"
  "the Friday after next"                  => "2027-01-15"
  "the week after next"                    => "2027-01-18 to 2027-01-24"
  "the month before last"                  => "2026-11-01 to 2026-11-30"
  "the week of 2027-03-05"                 => "2027-03-01 to 2027-03-07"
  "the week before 2027-03-05"             => "2027-02-22 to 2027-02-28"
  "a week before 2027-03-05"               => "2027-02-26"
  "2 days before a month after 2027-01-31" => "2027-02-26"
}

// Selections.
test on_january_6 {
  "the second Friday of next month"                => "2027-02-12"
  "three days before the end of next month"        => "2027-02-25"
  "the beginning of last quarter"                  => "2026-10-01"
  "the start of the month of 2 months ago"         => "2026-11-01"
  "the end of the day after tomorrow"              => "2027-01-08"
  "the end of the month"                           => "2027-01-31"
  "end of week"                                    => "2027-01-10"
  "quarter end"                                    => "2027-03-31"
  "the 15th"                                       => "2027-01-15"
  "the 5th"                                        => "2027-02-05"
  "the 15th last month"                            => "2026-12-15"
  "the 2nd of last month"                          => "2026-12-02"
  "the first Friday"                               => "2027-02-05"
  "the first Friday next month"                    => "2027-02-05"
  "the last Friday in May"                         => "2027-05-28"
  "the last business day of last year"             => "2026-12-31"
  "the second to last day of February"             => "2027-02-27"
  "the 2nd last Friday of this month"              => "2027-01-22"
  "the second-to-last month of 2028"               => "2028-11-01 to 2028-11-30"
  "the third quarter"                              => "2027-07-01 to 2027-09-30"
  "the last quarter of next year"                  => "2028-10-01 to 2028-12-31"
  "the last week of March"                         => "2027-03-25 to 2027-03-31"
  "the third Monday after tomorrow"                => "2027-01-25"
  "Friday next week"                               => "2027-01-15"
  "Tuesday of the second week of March"            => "2027-03-09"
  "Monday of the week of 2027-03-05"               => "2027-03-01"
  "the Tuesday after the first Monday of November" => "2027-11-02"
}

// Calendar dates.
test on_january_6 {
  "March 5"                              => "2027-03-05"
  "Jan. 5th"                             => "2028-01-05"
  "March 27"                             => "2027-03-27"
  "March the twenty first"               => "2027-03-21"
  "March 5, 2030"                        => "2030-03-05"
  "5 March 2030"                         => "2030-03-05"
  "5th March last year"                  => "2026-03-05"
  "the twenty-second of March, 2030"     => "2030-03-22"
  "the 9th of the month"                 => "2027-01-09"
  "the 9th of last March"                => "2026-03-09"
  "the 9th of the last month of Q3"      => "2027-09-09"
  "the first of next year"               => "2028-01-01"
  "the first of next week"               => "2027-01-11"
  "March 2030"                           => "2030-03-01 to 2030-03-31"
  "February of next year"                => "2028-02-01 to 2028-02-29"
  "Q4 2026"                              => "2026-10-01 to 2026-12-31"
  "Q1 last year"                         => "2026-01-01 to 2026-03-31"
  "second quarter 2030"                  => "2030-04-01 to 2030-06-30"
  "the fourth Thursday of November 2027" => "2027-11-25"
  "2 business days before January 20"    => "2027-01-15"
}

test "a selection that doesn't exist is an error" {
  phrase = each(
    "the fifth Friday of next month",
    "the fifth to last Friday of February",
    "a day after the 30th of next month",
    "the 20th business day of this month",
    "the fifth week of March",
    "the fifth quarter",
    "February 29",
    "April 31, 2027",
    "the second day of tomorrow",
  )

  expect evaluate(parse(phrase), office()) fails :no_such_selection(_, _)
}

test "a missing day isn't taken from another month once all the others like it have come" {
  (phrase, today, preference) = each(
    ("the fifth Friday of the month", "2027-02-26", Direction.past),
    ("the 31st", "2027-04-30", Direction.past),
    ("the 21st business day", "2027-01-31", Direction.past),
    ("the fifth to last Friday of the month", "2027-03-05", Direction.future),
  )

  context = Context { ..office(today), preference }
  expect evaluate(parse(phrase), context) fails :no_such_selection(_, range)
    and range.has(day(today))
}

test "a day of the month of March follows the preference" {
  phrase = parse("the 5th of the month of March")
  expect evaluate(phrase, office("2027-03-10")).when == :date(day("2028-03-05"))
  looking_back = Context { ..office("2027-03-02"), preference: :past }
  expect evaluate(phrase, looking_back).when == :date(day("2026-03-05"))
}

test "a phrase with too many clauses is refused at the first one that doesn't fit" {
  longest = "a day after ".repeat(expression.max_clauses - 1)
  expect on_january_6(longest + "today") == "2027-02-03"
  expect refusal_of(longest + "a week after today")
    == (:too_many_clauses, "today", longest.size + 13)
}

test refusal_of {
  "the 2nd last month"             => (:unexpected_word, "last", 8)
  "on Fridays"                     => (:unexpected_word, "Fridays", 3)
  "the last days of March"         => (:unexpected_word, "days", 9)
  "the first business days of May" => (:unexpected_word, "days", 19)
  "March the"                      => (:incomplete, "", 9)
  "March 0"                        => (:unexpected_word, "0", 6)
  "March 5 27"                     => (:unexpected_word, "27", 8)
  "March next week"                => (:unexpected_word, "week", 11)
  "1,000 days ago"                 => (:unexpected_word, "000", 2)
  "the end"                        => (:incomplete, "", 7)
  "the second Friday of next moon" => (:unknown_word, "moon", 26)
  "Friday of next month"           => (:unexpected_word, "next", 10)
  "the next Friday of March"       => (:unexpected_word, "of", 16)
  "3 days"                         => (:incomplete, "", 6)
  "the week before next"           => (:incomplete, "", 20)
  "-3 days ago"                    => (:unknown_word, "-3", 0)
  "1.5 weeks ago"                  => (:unknown_word, "1.5", 0)
  "in 3 days ago"                  => (:unexpected_word, "ago", 10)
  "the 3 days before Friday"       => (:unexpected_word, "3", 4)
  "week from Friday"               => (:unexpected_word, "from", 5)
  "the next Friday before March"   => (:unexpected_word, "before", 16)
  ""                               => (:incomplete, "", 0)
  "next"                           => (:incomplete, "", 4)
  "the last day"                   => (:incomplete, "", 12)
  "next blursday"                  => (:unknown_word, "blursday", 5)
  "tomorrow at noon"               => (:unknown_word, "at", 9)
  "ago ago é next"                 => (:unknown_word, "é", 8)
  "today tomorrow"                 => (:unexpected_word, "tomorrow", 6)
  "next business week"             => (:unexpected_word, "week", 14)
  "the last 0 days"                => (:unexpected_word, "0", 9)
  "the last 3 Fridays"             => (:unexpected_word, "Fridays", 11)
  "on 2027-02-30"                  => (:impossible_date, "2027-02-30", 3)
  "last 99999999999999999999 days" => (:huge_number, "99999999999999999999", 5)
}

// "The 7th" is a day of a month, and isn't the seventh day of anything else.
test refusal_of {
  "the 7th this week"                   => (:unexpected_word, "this", 8)
  "the 31st of next quarter"            => (:unexpected_word, "next", 12)
  "the 5th of the second week of March" => (:unexpected_word, "the", 11)
}

// "2 months ago" is one day, but someone who selects from it means that day's month.
test refusal_of {
  "the first day of 2 months ago"          => (:unexpected_word, "2", 17)
  "the end of two weeks from now"          => (:unexpected_word, "two", 11)
  "the last business day of a quarter ago" => (:unexpected_word, "a", 25)
}

// Returns what a person would be told besides the date: the assumptions, or else the error.
fn message_for(phrase: Str) -> Text {
  tree = parse(phrase) catch error { return "{error}" }
  result = evaluate(tree, office()) catch error { return "{error}" }
  result.assumptions.map(assumption => "{assumption}").join("; ")
}

test message_for {
  "3 days ago"               => ""
  "Friday"                   => "the future is preferred, and includes today"
  "next Friday"              => `"next" is the first one that starts after today`
  "last May"                 => `"last" is the latest one that ended before today`
  "this Sunday"              => `"this" is the one in the current week; weeks start on Monday`
  "last quarter"             => "quarters start in January, April, July and October"
  "last 7 days"              => "the range is counted from today, and leaves today out"
  "3 workdays ago"           => "the weekend is Saturday and Sunday; the holiday on 2027-01-01 was skipped"
  "first week of 2028"       => "weeks are counted as blocks of seven days from the range's edge"
  "a day after 2028"         => "the offset is counted from 2028-12-31, at the edge of its range"
  "a month after 2027-01-31" => "the month is too short, so its last day, 2027-02-28, was used"
}

test message_for {
  "next Fridya"                  => `the word "Fridya" isn't recognized`
  "next ago"                     => `the word "ago" doesn't fit here`
  "the end of"                   => "the phrase is incomplete"
  "2027-13-01"                   => `there is no date "2027-13-01"`
  "fifth Friday of February"     => "there is no 5th Friday in 2027-02-01 to 2027-02-28"
  "22nd last workday of May"     => "there is no 22nd to last business day in 2027-05-01 to 2027-05-31"
  "last quarter of May"          => "there is no last whole quarter in 2027-05-01 to 2027-05-31"
  "the week of May"              => "2027-05-01 to 2027-05-31 isn't within one week"
  "February 30"                  => "there is no 30th day in 2027-02-01 to 2027-02-28"
  "in 99999999999999999999 days" => `the number "99999999999999999999" is too large`
  "in 8000 years"                => "the phrase reaches outside the years 0 to 9999"
}

fn holidays_listed(result: Answer) -> List<Assumption> {
  result.assumptions.filter(assumption => assumption is :skipped_holiday(_))
}

test "a holiday that moves the answer into the next month is listed" {
  memorial_day = Context { ..office("2027-05-31"), holidays: Set.of([day("2027-05-31")]) }
  result = evaluate(parse("the last business day of the month"), memorial_day)
  expect result.when == :date(day("2027-06-30"))
  expect holidays_listed(result) == [:skipped_holiday(day("2027-05-31"))]
}

test "holidays that leave this month too few business days are listed" {
  looking_back = Context { ..office("2027-01-28"), preference: :past }
  result = evaluate(parse("the 20th business day"), looking_back)
  expect result.when == :date(day("2026-12-29"))
  expect holidays_listed(result)
    == ["2027-01-01", "2027-01-18", "2026-12-25"].map(text => Assumption.skipped_holiday(day(text)))
}

test "a holiday in a month that would be passed over anyway isn't listed" {
  result = evaluate(parse("the first business day"), office())
  expect result.when == :date(day("2027-02-01"))
  expect holidays_listed(result) == []
}

test "an unusual weekend is put into words" {
  always_open = Context { ..office(), weekend: Set() }
  expect "{evaluate(parse("in 3 workdays"), always_open).assumptions[0]}" == "there is no weekend"
  never_open = Context { ..office("9990-01-01"), weekend: Set.of(Weekday.all) }
  expect evaluate(parse("in 3 workdays"), never_open) fails error
    and "{error}" == "there are no business days, as the weekend is the whole week"
}

test "the limit on clauses is named in its message" {
  expect message_for("a day after ".repeat(29) + "today") == "a phrase may have at most 29 clauses"
}

// Programs keep this text, so a later version has to go on reading it.
const stored = `{"offset":[{"by":{"amount":3,"unit":{"day":"calendar"},"direction":"past"}},`
  + `{"selection":[{"position":1,"unit":{"day":"calendar"},"counted_from":"end"},`
  + `{"offset":[{"to_period":["next","month"]},{"anchor":"today"}]}]}]}`

test "a stored expression is evaluated on whatever day it's read back" {
  expect parse("three days before the end of next month").to_json() == stored
  expect "{evaluate(Expression.from_json(stored), office("2028-01-20")).when}" == "2028-02-26"
}

test "the deepest phrase can be stored and evaluated" {
  deepest = parse("a Friday after ".repeat(expression.max_clauses - 1) + "March 5 next year")
  expect Expression.from_json(deepest.to_json()) == deepest
  expect "{evaluate(deepest, office()).when}" == "2028-09-15"
}

test "a stored expression that's been damaged is refused" {
  damaged = each(
    stored.replace(`"position":1`, `"position":0`),
    stored.replace(`"amount":3`, `"amount":-3`),
    stored.replace("month", "decade"),
    stored[..stored.size - 1],
  )

  expect Expression.from_json(damaged) fails json.Error { .. }
}

test "a stored distance that's counted in runs is refused" {
  damaged = each(
    stored.replace(`"amount":3,"unit":{"day":"calendar"}`, `"amount":3,"unit":{"run":"days"}`),
    `{"anchor":{"rolling":["future",2,{"run":"weeks"}]}}`,
  )

  expect Expression.from_json(damaged) fails json.Error { .. }
}

// Ranges that are under way, which the preference doesn't pass over.

import datephrase { Context, Direction, Expression, evaluate, parse }
import ./asking { answer_to, closed_on, preferring }
import /src/helpers { day }

// What a phrase gives with either preference, which has to be named and make no difference.
fn with_both_preferences(today: Str, phrase: Str) -> Text {
  for preference in Direction.all {
    context = preferring(preference, today)
    named = evaluate(parse(phrase), context).assumptions.filter(used => used is :preferred(_))
    expect named == [:preferred(preference)]
    expect answer_to(phrase, context) == answer_to(phrase, preferring(:future, today))
  }

  answer_to(phrase, preferring(:future, today))
}

// The week of a day.
test with_both_preferences {
  "2027-05-12", "the week of May 10"                   => "2027-05-10 to 2027-05-16"
  "2027-05-12", "the week of May 14"                   => "2027-05-10 to 2027-05-16"
  "2027-05-12", "the week of the 10th"                 => "2027-05-10 to 2027-05-16"
  "2027-05-12", "the week of the second Friday of May" => "2027-05-10 to 2027-05-16"
  "2027-05-12", "Friday of the week of May 10"         => "2027-05-14"
  "2027-05-12", "the week after the week of May 10"    => "2027-05-17 to 2027-05-23"
  "2027-01-01", "the week of December 28"              => "2026-12-28 to 2027-01-03"
  "2027-07-01", "the week of quarter end"              => "2027-06-28 to 2027-07-04"
}

// A span in which only one side can follow the other.
test with_both_preferences {
  "2027-05-12", "May 1 to the 15th"                       => "2027-05-01 to 2027-05-15"
  "2027-05-12", "the 1st to the 15th of May"              => "2027-05-01 to 2027-05-15"
  "2027-05-12", "May 1 to month end"                      => "2027-05-01 to 2027-05-31"
  "2027-05-15", "May 1 to the 15th"                       => "2027-05-01 to 2027-05-15"
  "2027-05-12", "Friday of the week of May 3 to Thursday" => "2027-05-07 to 2027-05-13"
}

fn looking_ahead(today: Str, phrase: Str) -> Text { answer_to(phrase, preferring(:future, today)) }

test looking_ahead {
  "2027-05-12", "the week of May 10 to the week of May 17" => "2027-05-10 to 2027-05-23"
  "2027-05-12", "since the week of May 14"                 => "2027-05-10 to 2027-05-12"
  "9999-12-21", "the week of December 20"                  => "9999-12-20 to 9999-12-26"
}

// The preference still chooses anything else, and a missing day is still an error.
test looking_ahead {
  "2027-05-16", "May 1 to the 15th"                => "2028-05-01 to 2028-05-15"
  "2027-05-17", "the week of May 10"               => "2028-05-08 to 2028-05-14"
  "2027-05-12", "May 10"                           => "2028-05-10"
  "2027-05-12", "the week of Monday"               => "2027-05-17 to 2027-05-23"
  "2027-05-12", "the week of the day after May 10" => "2028-05-08 to 2028-05-14"
  "2027-05-12", "the month of May 10"              => "2028-05-01 to 2028-05-31"
  "2027-06-01", "the week of the 31st"             => "there is no 31st day in 2027-06-01 to 2027-06-30"
  "2028-03-05", "February 29 to the 15th"          => "there is no 29th day in 2029-02-01 to 2029-02-28"
}

test looking_ahead {
  "2027-05-12", "the week of May 3 to the week of May 10" => "the span would run backward, from 2028-05-01 to 2027-05-16"
}

test "the week's start can decide whether a week is under way" {
  context = preferring(:future)
  expect answer_to("the week of the 9th", context) == "2027-06-07 to 2027-06-13"
  expect answer_to("the week of the 9th", Context { ..context, week_start: :sunday })
    == "2027-05-09 to 2027-05-15"
}

test "a week that's under way is missing if the preferred year lacks its day" {
  expect answer_to("the week of February 29", preferring(:future, "2028-03-01"))
    == "there is no 29th day in 2029-02-01 to 2029-02-28"
  expect answer_to("the week of February 29", preferring(:past, "2028-03-01"))
    == "2028-02-28 to 2028-03-05"
}

test "a span that an earlier version stored is kept while it's under way" {
  stored = `{"span":[{"selection":[{"position":1,"unit":{"day":"calendar"},"counted_from":"start"},`
    + `{"anchor":{"open":{"month":5}}}]},`
    + `{"selection":[{"position":15,"unit":{"day":"calendar"},"counted_from":"start"},`
    + `{"anchor":{"open":{"any":"month"}}}]}]}`
  expect "{evaluate(Expression.from_json(stored), preferring(:future)).when}"
    == "2027-05-01 to 2027-05-15"
}

test "a holiday is listed if it's why a range isn't under way" {
  (phrase, preference, today, holiday) = each(
    ("the week of the 5th business day", Direction.past, "2027-05-05", "2027-05-03"),
    ("May 1 to the last business day of the month", Direction.future, "2027-05-31", "2027-05-31"),
    ("May 1 to the 21st business day", Direction.future, "2027-05-12", "2027-05-31"),
  )

  context = preferring(preference, today)
  expect evaluate(parse(phrase), context).when.days().has(day(today))
  answer = evaluate(parse(phrase), closed_on([holiday], context))
  expect not answer.when.days().has(day(today))
  expect answer.assumptions.has(:skipped_holiday(day(holiday)))
}

test "a holiday that keeps a week from being under way is listed last" {
  phrase = "the week of the last business day of the month"
  context = preferring(:future, "2027-06-01")
  expect answer_to(phrase, context) == "2027-05-31 to 2027-06-06"

  closed = closed_on(["2027-05-31"], context)
  expect answer_to(phrase, closed) == "2027-06-28 to 2027-07-04"
  expect evaluate(parse(phrase), closed).assumptions == [
    :preferred(:future),
    :weekend_is([:saturday, :sunday]),
    :week_starts_on(:monday),
    :skipped_holiday(day("2027-05-31")),
  ]
}

// Returns a span's answer and its last two assumptions, if May 31 is a holiday.
fn rest_of_may(today: Str) -> List<Text> {
  context = closed_on(["2027-05-31"], preferring(:future, today))
  answer = evaluate(parse("May 1 to the last business day of the month"), context)
  ["{answer.when}"] + answer.assumptions.last_items(2).map(assumption => "{assumption}")
}

// A holiday of the span that isn't given comes after all that the other one assumed.
test rest_of_may {
  "2027-05-28" => ["2027-05-01 to 2027-05-28", "the holiday on 2027-05-31 was skipped", "both ends are included"]
  "2027-05-29" => ["2028-05-01 to 2028-05-31", "both ends are included", "the holiday on 2027-05-31 was skipped"]
}

// With neither holiday, this year's span ends on June 1, and with both on May 4.
test "a holiday is listed even if another one hides it" {
  phrase = parse("May 4 to the first business day")
  context = preferring(:future, "2027-06-02")
  expect "{evaluate(phrase, closed_on(["2027-06-01"], context)).when}" == "2027-05-04 to 2027-06-02"
  answer = evaluate(phrase, closed_on(["2027-05-03", "2027-06-01"], context))
  expect "{answer.when}" == "2028-05-04 to 2028-06-01"
  expect answer.assumptions.has(:skipped_holiday(day("2027-05-03")))
}

test "a holiday isn't listed if its range would be passed over anyway" {
  phrase = parse(each("the week of the first business day", "May 1 to the third business day"))
  context = preferring(:future)
  expect evaluate(phrase, closed_on(["2027-05-03"], context)) == evaluate(phrase, context)
}

test "a count that's too long to repeat for each holiday lists those of both ranges" {
  (amount, is_listed) = each((366, false), (367, true))
  phrase = parse("the 1st of the month of {amount} business days after May 1 to the 15th")
  answer = evaluate(phrase, closed_on(["2027-05-03"]))
  expect answer.assumptions.has(:skipped_holiday(day("2027-05-03"))) == is_listed
}

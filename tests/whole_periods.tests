// Months, quarters and years only count if they're whole, and an answer says when that mattered.

import datephrase { evaluate, parse }
import ./asking { preferring, told }

// Returns the answer, and then what it says about whole periods.
fn said_of_whole_periods(today: Str, phrase: Str) -> List<Text> {
  said = told(phrase, preferring(:future, today))
  [said[0]] + said[1..].filter(text => text.contains("whole"))
}

test said_of_whole_periods {
  "2027-05-12", "the first month of the next 3 months"   => ["2027-06-01 to 2027-06-30", "only whole calendar months were counted"]
  "2027-05-12", "the last month of year to date"         => ["2027-04-01 to 2027-04-30", "only whole calendar months were counted"]
  "2027-05-12", "the last year of the next 3 years"      => ["2029-01-01 to 2029-12-31", "only whole calendar years were counted"]
  "2027-05-31", "the second quarter of the next 3 years" => ["2027-10-01 to 2027-12-31", "only whole calendar quarters were counted"]
}

test "that only whole periods were counted is said after where they start" {
  answer = evaluate(parse("the last quarter of the past year"), preferring(:future))
  expect "{answer.when}" == "2027-01-01 to 2027-03-31"
  expect answer.assumptions
    == [:rolling_range_omits_today, :quarters_start_in_january, :only_whole_counted(:quarter)]
}

test "nothing is assumed if no part is passed over at the edge that's counted from" {
  (today, phrase, answer) = each(
    ("2027-05-12", "the first month of year to date", "2027-01-01 to 2027-01-31"),
    ("2027-05-31", "the last month of year to date", "2027-05-01 to 2027-05-31"),
  )

  expect "{evaluate(parse(phrase), preferring(:future, today)).when}" == answer
  expect evaluate(parse(phrase), preferring(:future, today)).assumptions == []
}

// This quarter's last 61 days start on January 30, and the next one's on May 1.
test "a part of a month isn't mentioned if the preference passed over its range" {
  expect said_of_whole_periods("2027-03-15", "the first month of the last 61 days of the quarter")
    == ["2027-05-01 to 2027-05-31"]
}

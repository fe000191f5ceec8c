import ./src/helpers { office }

// Today is Wednesday, January 6, 2027. The holidays are December 25, January 1 and January 18.
fn answer_to(phrase: Str) -> Text { "{evaluate(parse(phrase), office()).when}" }

// Returns why a phrase is refused, and the rest of it from that place on.
fn refusal_of(phrase: Str) -> (Refusal, Text) {
  _ = parse(phrase) catch error {
    expect phrase[error.at..].starts_with(error.word)
    return (error.reason, phrase[error.at..])
  }

  panic("the phrase was accepted")
}

// Anchors.
test answer_to {
  "today"                       => "2027-01-06"
  "  Tomorrow. "                => "2027-01-07"
  "yesterday"                   => "2027-01-05"
  "on 2028-02-29"               => "2028-02-29"
  "in 2030"                     => "2030-01-01 to 2030-12-31"
  "on Monday"                   => "2027-01-11"
  "this Monday"                 => "2027-01-04"
  "this coming Monday"          => "2027-01-11"
  "this past Wednesday"         => "2026-12-30"
  "next Friday"                 => "2027-01-08"
  "last Friday"                 => "2027-01-01"
  "in March"                    => "2027-03-01 to 2027-03-31"
  "last March"                  => "2026-03-01 to 2026-03-31"
  "Q3"                          => "2027-07-01 to 2027-09-30"
  "this week"                   => "2027-01-04 to 2027-01-10"
  "next month"                  => "2027-02-01 to 2027-02-28"
  "last quarter"                => "2026-10-01 to 2026-12-31"
  "the previous year"           => "2026-01-01 to 2026-12-31"
  "the next business day"       => "2027-01-07"
  "in the last 30 days"         => "2026-12-07 to 2027-01-05"
  "the past week"               => "2026-12-30 to 2027-01-05"
  "the next five business days" => "2027-01-07 to 2027-01-13"
  "year to date"                => "2027-01-01 to 2027-01-06"
}

test refusal_of {
  ""                               => (:incomplete, "")
  "next"                           => (:incomplete, "")
  "the last day"                   => (:incomplete, "")
  "next blursday"                  => (:unknown_word, "blursday")
  "tomorrow at noon"               => (:unknown_word, "at noon")
  "ago ago é next"                 => (:unknown_word, "é next")
  "today tomorrow"                 => (:unexpected_word, "tomorrow")
  "next business week"             => (:unexpected_word, "week")
  "the last 0 days"                => (:unexpected_word, "0 days")
  "the last 3 Fridays"             => (:unexpected_word, "Fridays")
  "on 2027-02-30"                  => (:impossible_date, "2027-02-30")
  "last 99999999999999999999 days" => (:huge_number, "99999999999999999999 days")
}

// Wordings that are refused because they have two meanings, and those beside them that are read.

import datephrase { Direction, Expression, Period, Refusal, parse }
import ./asking { answer_to, refusal_of }
import ./phrases { Distance, Kind, Phrase, Pick, Position, ordinal }
import ./refusal_rules { is_an_end, is_calendar_period, is_refused, needs_link, starts_with_an_end }

// A refusal has the number of words before the one that's at fault.
type Outcome = tree(Expression) | refused(Refusal, Int)

fn outcome_of(phrase: Str) -> Outcome {
  :tree(parse(phrase) catch error {
    return :refused(error.reason, phrase[..error.at].words().count())
  })
}

// The refusal of whatever word comes after `start`.
fn refused_after(start: Str) -> Outcome { :refused(:unexpected_word, start.words().count()) }

// Every kind of range that can follow a selection with no "of".
const short_ranges: List<Text> = ["this", "next", "last", "previous"].flat_map(relation => {
  ["week", "month", "quarter", "year", "March", "Q3"].map(name => "{relation} {name}")
})

// Every kind of pick, from both edges, in the first position and in the nth.
fn picks_like(n: Position, kind: Kind, period: Period) -> List<Pick> {
  var picks = List<Pick>()
  for direction in Direction.all {
    picks.push(:edge(direction))
    for position in [1, n] {
      picks += [:nth_day(position, kind, direction), :nth_period(position, period, direction)]
    }
  }

  picks
}

// A last week, month, quarter or year needs "of" or "in".
test refusal_of {
  "last month last year"           => (:unexpected_word, "last", 11)
  "the last quarter this year"     => (:unexpected_word, "this", 17)
  "the end of last week last year" => (:unexpected_word, "last", 21)
  "last month last yaer"           => (:unknown_word, "yaer", 16)
}

test answer_to {
  "last quarter of last year"   => "2026-10-01 to 2026-12-31"
  "the last week in June"       => "2027-06-24 to 2027-06-30"
  "the first quarter last year" => "2026-01-01 to 2026-03-31"
  "the last Friday next month"  => "2027-06-25"
  "the last month of last year" => "2026-12-01 to 2026-12-31"
  "the month of 13 months ago"  => "2026-04-01 to 2026-04-30"
}

test "a selection is the same without its link, unless it's of a last period" (
  outer: Phrase,
  n: Position,
  kind: Kind,
  period: Period,
) {
  if is_refused(outer) { return }
  for pick in picks_like(n, kind, period) {
    words = pick.words()
    for start in [outer.words_around(words), outer.words_around(words.trim_prefix("the "))] {
      for range in short_ranges {
        in_full = Outcome.tree(parse("{start} of {range}"))
        expect outcome_of("{start} in {range}") == in_full
        expect outcome_of("{start} {range}")
          == if needs_link(pick) { refused_after(start) } else { in_full }
      }
    }
  }
}

// "Previous" never means "final".
test refusal_of {
  "the previous quarter of this year"   => (:unexpected_word, "of", 21)
  "the previous Friday this month"      => (:unexpected_word, "this", 20)
  "the second to previous day of March" => (:unexpected_word, "previous", 14)
  "the second previous Friday"          => (:unexpected_word, "previous", 11)
  "the second previous month"           => (:unexpected_word, "previous", 11)
  "the previous quarter of this yaer"   => (:unknown_word, "yaer", 29)
}

test answer_to {
  "the previous quarter"            => "2027-01-01 to 2027-03-31"
  "the 5th of the previous month"   => "2027-04-05"
  "the 15th previous month"         => "2027-04-15"
  "the previous business day"       => "2027-05-11"
  "the previous Friday before June" => "2027-05-28"
  "the month before previous"       => "2027-03-01 to 2027-03-31"
  "March 5 previous year"           => "2026-03-05"
}

test "previous selects from no range, and is refused where next is" (
  outer: Phrase,
  n: Position,
  kind: Kind,
  period: Period,
  inner: Phrase,
) {
  for number in ["", "the ", "the {ordinal(n)} ", "the {ordinal(n)} to "] {
    for unit in [kind.words(), "{period}"] {
      for range in short_ranges + ["of {inner.words()}", "in the {period}", "2026"] {
        outcome = outcome_of(outer.words_around("{number}previous {unit} {range}"))
        expect outcome is :refused(:unexpected_word, _)
        expect outcome == outcome_of(outer.words_around("{number}next {unit} {range}"))
      }
    }
  }
}

test "previous is the same as last when it looks back from today" (phrase: Phrase) {
  if phrase.base is :part_of_unnamed(_, _) { return }
  expect outcome_of(phrase.words_around(phrase.base.words().replace("last", "previous")))
    == outcome_of(phrase.words())
}

// "From" doesn't fit before an end.
test refusal_of {
  "3 days from the end of next month"         => (:unexpected_word, "from", 7)
  "30 days from month end"                    => (:unexpected_word, "from", 8)
  "a week from the last business day of June" => (:unexpected_word, "from", 7)
  "3 days from the end of next mnoth"         => (:unknown_word, "mnoth", 28)
}

test answer_to {
  "30 days after month end"             => "2027-06-30"
  "3 days before the end of next month" => "2027-06-27"
  "a week from Friday"                  => "2027-05-21"
  "3 days from the start of next month" => "2027-06-04"
  "a week from the last Friday of June" => "2027-07-02"
  "a week from the last business day"   => "2027-05-18"
}

test "from is refused before an end, and is the same as after before anything else" (
  outer: Phrase,
  distance: Distance,
  n: Position,
  kind: Kind,
  period: Period,
  inner: Phrase,
) {
  start = outer.words_around(distance.words())
  if is_refused(inner) or is_refused(Phrase { ..outer, base: :from_today(distance) }) { return }

  var rests: List<(Text, Bool)> = [
    (inner.words(), starts_with_an_end(inner)),
    ("{period} end", true),
    ("end of {period}", true),
    ("the last workday in June", true),
    ("the first to last day of June", true),
  ]

  for pick in picks_like(n, kind, period) {
    rests.push(("{pick.words()} of the {period}", is_an_end(pick)))
    if not needs_link(pick) {
      rests.push(("{pick.words()} next {period}", is_an_end(pick)))
    }
  }

  for (rest, is_end) in rests {
    with_after = Outcome.tree(parse("{start} after {rest}"))
    expect outcome_of("{start} from {rest}")
      == if is_end { refused_after(start) } else { with_after }
  }
}

// A numbered count from the end has to say what it's counted in.
test refusal_of {
  "the second to last month"          => (:incomplete, "", 24)
  "the second-to-last quarter"        => (:incomplete, "", 26)
  "the second last Friday"            => (:incomplete, "", 22)
  "the end of the third to last week" => (:incomplete, "", 33)
  "the second last month"             => (:unexpected_word, "last", 11)
  "the second to last day before May" => (:unexpected_word, "before", 23)
  "teh second to last month"          => (:unknown_word, "teh", 0)
}

test answer_to {
  "the second to last month of the year" => "2027-11-01 to 2027-11-30"
  "the second to last quarter 2026"      => "2026-07-01 to 2026-09-30"
  "the second to last Friday next month" => "2027-06-18"
  "the fourth last month"                => "2027-04-04"
}

test "a numbered count from the end is in the range that's named, or else is incomplete" (
  outer: Phrase,
  n: Position,
  kind: Kind,
  period: Period,
) {
  if is_refused(outer) { return }
  for spelling in [" to last", "-to-last", " last", "-last"] {
    for (unit, is_period) in [(kind.words(), false), ("{period}", true)] {
      start = outer.words_around("the {ordinal(n)}{spelling} {unit}")
      usual = outer.words_around("the {ordinal(n)} to last {unit}")
      for range in short_ranges + ["of the {period}", "in 2026"] {
        expect parse("{start} {range}") == parse("{usual} {range}")
      }

      // "The 15th last month" isn't a count from the end, but a day of last month.
      if spelling != " last" or not is_period {
        expect outcome_of(start) == :refused(:incomplete, start.words().count())
      } else if n == 1 or n > 3 and period == :month {
        expect parse(start) == parse(outer.words_around("the {ordinal(n)} of last {unit}"))
      } else {
        expect outcome_of(start) == refused_after(outer.words_around("the {ordinal(n)}"))
      }
    }
  }
}

// "The 1st of" needs a whole week, month, quarter or year on the calendar.
test refusal_of {
  "the 1st of the past month"                       => (:unexpected_word, "the", 11)
  "the 1st of the last week of June"                => (:unexpected_word, "the", 11)
  "the first of tomorrow"                           => (:unexpected_word, "tomorrow", 13)
  "the first in year to date"                       => (:unexpected_word, "year", 13)
  "a day after the 1st of the last 10 days of June" => (:unexpected_word, "the", 23)
  "since the 1st of the past month"                 => (:unexpected_word, "the", 17)
  "the 1st of the past mnoth"                       => (:unknown_word, "mnoth", 20)
}

test answer_to {
  "the 1st of last month"                          => "2027-04-01"
  "the 1st of next quarter"                        => "2027-07-01"
  "the first of next week"                         => "2027-05-17"
  "the first of the week of June 2"                => "2027-05-31"
  "the 1st of the last month of the next 3 months" => "2027-07-01"
  "the first day of the past month"                => "2027-04-12"
  "the start of the past month"                    => "2027-04-12"
}

test "the first of a calendar period is its first day, and of anything else is refused" (
  outer: Phrase,
  inner: Phrase,
) {
  if is_refused(Phrase { ..outer, base: :today }) or is_refused(inner) { return }
  for size in 0..=inner.clauses.size {
    range = Phrase { ..inner, clauses: inner.clauses[..size] }
    for (opener, link) in [("", "of"), ("since ", "in"), ("Friday to ", "of")] {
      start = opener + outer.words_around("the first")
      outcome = outcome_of("{start} {link} {range.words()}")
      if is_calendar_period(range) {
        expect outcome == :tree(parse("{start} day {link} {range.words()}"))
      } else {
        expect outcome == refused_after("{start} {link}")
        expect outcome == outcome_of(opener + outer.words_around("the 2nd {link} {range.words()}"))
      }
    }
  }
}

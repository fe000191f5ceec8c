// Rules that hold for any phrase, tried on generated ones.

import datephrase { Answer, Context, Expression, evaluate, parse }
import time
import /src/helpers
import ./borderline { borderline_phrases, borderline_spans, borderline_weeks, related_sides }
import ./calendar { Office, offices_throughout }
import ./phrases { Phrase, ordinal }
import ./refusal_rules { is_refused, span_words }

// Whether the answer is different, or an error, under other settings.
fn changes(answer: Answer, expression: Expression, other: Context) -> Bool {
  (evaluate(expression, other) catch _ { return true }).when != answer.when
}

// Changes one setting at a time, so it needs no idea of how the answer was worked out.
fn expect_settings_listed(words: Str, context: Context, other: Context) {
  expression = parse(words)
  answer = evaluate(expression, context) catch :no_such_selection(_, _)
      | :not_within_one(_, _)
      | :runs_backward(_, _) {
    return
  }

  if changes(answer, expression, Context { ..context, week_start: other.week_start }) {
    expect answer.assumptions.has(:week_starts_on(context.week_start))
  }

  for preference in datephrase.Direction.all {
    if changes(answer, expression, Context { ..context, preference }) {
      expect answer.assumptions.has(:preferred(context.preference))
    }
  }

  if changes(answer, expression, Context { ..context, weekend: other.weekend }) {
    expect answer.assumptions.any(assumption => {
      assumption is :weekend_is(weekdays) and Set.of(weekdays) == context.weekend
    })
  }

  if changes(answer, expression, Context { ..context, holidays: Set() }) {
    expect answer.assumptions.any(assumption => assumption is :skipped_holiday(_))
  }

  for holiday in context.holidays {
    holidays = context.holidays.difference(Set.of([holiday]))
    if changes(answer, expression, Context { ..context, holidays }) {
      expect answer.assumptions.has(:skipped_holiday(holiday))
    }
  }
}

test "a setting that affects the answer is among its assumptions" (
  phrase: Phrase,
  office: Office,
  other_office: Office,
) {
  if is_refused(phrase) { return }
  expect_settings_listed(phrase.words(), office.context(), other_office.context())
}

test "a setting that affects a span is among its assumptions" (
  start: Phrase,
  end: Phrase,
  office: Office,
  other_office: Office,
) {
  // Few generated pairs follow each other, so each side meets the related ones too.
  var pairs: List<(Phrase, Phrase)> = [(start, end), (start, start)]
  for side in related_sides() { pairs += [(start, side), (side, end), (side, side)] }
  for (first, second) in pairs {
    words = span_words(first, second) else continue
    expect_settings_listed(words, office.context(), other_office.context())
  }
}

test "a holiday that affects a borderline selection is listed, on every day of a month" {
  for phrase in borderline_phrases() {
    for office in offices_throughout(2027, 5) {
      context = office.context()
      expect_settings_listed(phrase.words(), context, Context {
        ..context,
        week_start: :sunday,
        weekend: Set(),
      })
    }
  }
}

test "a holiday that decides whether a range is under way is listed, on every day of a month" {
  spans = borderline_spans().filter_map(((start, end)) => span_words(start, end))
  for words in spans + borderline_weeks().map(week => week.words()) {
    for office in offices_throughout(2027, 5) {
      context = office.context()
      expect_settings_listed(words, context, Context { ..context, week_start: :sunday })
    }
  }
}

// Returns the date or range for some words, or none if they're refused or have no answer.
fn answer_if_any(words: Str, context: Context) -> datephrase.When? {
  (evaluate(parse(words), context) catch _ { return none }).when
}

test "the 1st of anything is a 1st, or else starts a week" (phrase: Phrase, office: Office) {
  context = office.context()
  for size in 0..=phrase.clauses.size {
    range = Phrase { ..phrase, clauses: phrase.clauses[..size] }.words()
    if answer_if_any("the 1st of {range}", context) is some(when) {
      expect when is :date(date)
        and (date.day == 1 or date.weekday() == Int(context.week_start) + 1)
    }
  }
}

test "the 15th of anything is never another day of the month" (phrase: Phrase, office: Office) {
  for n in 2..=32 {
    if answer_if_any("the {ordinal(n)} of {phrase.words()}", office.context()) is some(when) {
      expect when is :date(date) and date.day == n
    }
  }
}

test "the start or end of some months ago is never in the middle of a month" (
  amount: u8,
  period: datephrase.Period,
  phrase: Phrase,
  office: Office,
) {
  for edge in ["the start", "the end", "the first", "the first day", "the last day"] {
    for side in ["ago", "from now", "before {phrase.words()}", "after {phrase.words()}"] {
      distance = "{amount} {period}s {side}"
      when = answer_if_any("{edge} of {distance}", office.context())
      expect when is none
        or when == answer_if_any("{edge} of the {period} of {distance}", office.context())
    }
  }
}

test "calling a month or a quarter what it is changes no selection from it" {
  (period, name) = each(
    ("month", "May"),
    ("month", "next May"),
    ("month", "the month of May"),
    ("month", "the second month of the quarter"),
    ("quarter", "Q2"),
    ("quarter", "the second quarter"),
    ("year", "the first year"),
  )

  for office in offices_throughout(2027, 5) {
    for part in ["the start", "the end", "the second Friday", "the last week", "the 45th day"] {
      expect answer_if_any("{part} of the {period} of {name}", office.context())
        == answer_if_any("{part} of {name}", office.context())
    }
  }
}

test "a parsed phrase is the same after it's stored" (phrase: Phrase) {
  if is_refused(phrase) { return }
  expression = parse(phrase.words())
  expect Expression.from_json(expression.to_json()) == expression
}

test "an unknown word is refused wherever it's put" (phrase: Phrase, place: u8) {
  text = phrase.words()
  words = text.words().list()
  index = Int(place) % (words.size + 1)
  before = words[..index].join(" ") + " "
  expect parse("{before}roughly {words[index..].join(" ")}") fails datephrase.ParseError {
    reason: :unknown_word,
    word: "roughly",
    at,
  } and at == before.size
}

test "a slip in any word is refused at that word" (phrase: Phrase) {
  text = phrase.words()
  var start = 0
  for piece in text.words() {
    right = piece.trim_suffix(",")
    end = start + right.size
    for wrong in ["{right}x", "x{right}", "{right}?", "-{right}"] {
      expect parse("{text[..start]}{wrong}{text[end..]}") fails error
        and error == datephrase.ParseError { reason: :unknown_word, word: wrong, at: start }
    }

    start += piece.size + 1
  }
}

const known_words: List<Text> = (
  "the a on of in to date today tomorrow this next last previous past before "
    + "through until between and since rest "
    + "after from ago start end day business workday week month quarter year friday march q3 0 2 31 "
    + "twenty first 5th second-to-last 2027 9999 9999-12-31 0000-01-01 2027-02-30 "
    + "9223372036854775807 99999999999999999999"
).words().map(word => copy word)

// Fails the test by panicking, or if a refusal points at anything but one of the phrase's words.
fn try_phrase(text: Str, context: Context) {
  expression = parse(text) catch error {
    expect error.reason != :unknown_word
    expect text[error.at..].cut(' ').0 == error.word
    return
  }

  _ = evaluate(expression, context) catch _ { return }
}

test "known words in any order are answered or refused" (picks: List<u8>, office: Office) {
  words = picks.map(pick => known_words[Int(pick) % known_words.size])
  for start in 0..words.size { try_phrase(words[start..].join(" "), office.context()) }
}

test "every three known words are answered or refused, even at the calendar's ends" {
  context = Context {
    today: time.Date.parse(each("0000-01-01", "9999-12-31")) else panic("that's a date"),
    week_start: :monday,
    weekend: Set.of([:saturday, :sunday]),
    holidays: Set(),
    preference: each(datephrase.Direction.all),
  }

  for a in known_words {
    for b in known_words {
      for c in known_words { try_phrase("{a} {b} {c}", context) }
    }
  }
}

test "any two known words are answered or refused in a run, even at the calendar's ends" {
  context = helpers.office(each("0000-01-01", "9999-12-31"))
  edge = each("first", "last")
  for a in known_words {
    for b in known_words {
      try_phrase("{edge} 2 {a} {b}", context)
      try_phrase("{edge} {a} {b} of the year", context)
      try_phrase("{edge} 2 business days of {a} {b}", context)
    }
  }
}

test "any two known words are answered or refused in a span, even at the calendar's ends" {
  context = Context {
    ..helpers.office(each("0000-01-01", "9999-12-31")),
    preference: each(datephrase.Direction.all),
  }

  for a in known_words {
    for b in known_words {
      for other in ["today", "friday", "the 31st", "year end", "9999-12-31", "0000-01-01"] {
        try_phrase("{a} {b} to {other}", context)
        try_phrase("{other} to {a} {b}", context)
      }
    }
  }
}

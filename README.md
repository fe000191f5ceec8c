# datephrase

This package is for reminder and reporting tools that let people type a date in English, such as
"three days before the end of next month" or "last quarter". It reads the phrase into a small tree,
which you can store. You can then evaluate that tree on any day, and get a date or a range, along
with the assumptions that were used. You supply today's date and your calendar, so the package never
reads the clock.

## Getting started

Add the package to a program with `stet add DIR you/datephrase`, where DIR is this folder. This
program parses a phrase, stores it as text, and evaluates it on April 6, 2027.

```stet
import time
import you/datephrase { Context, Expression }

fn main() {
  // Parse the phrase when it's typed, and keep the text wherever you like.
  expression = datephrase.parse("3 business days before the end of next month")
  stored = expression.to_json()

  // Later, read it back and evaluate it with that day's date and your calendar.
  context = Context {
    today: time.Date { year: 2027, month: 4, day: 6 },
    week_start: :monday,
    weekend: Set.of([:saturday, :sunday]),
    holidays: Set.of([time.Date { year: 2027, month: 5, day: 27 }]),
    preference: :future,
  }

  answer = datephrase.evaluate(Expression.from_json(stored), context)
  Console.print("{answer.when}")
  for assumption in answer.assumptions { Console.print("({assumption})") }
}
```

It prints this:

```
2027-05-25
(the weekend is Saturday and Sunday)
(the holiday on 2027-05-27 was skipped)
```

These are the four calls that you need.

| Call | Gives | Fails with |
|-|-|-|
| `parse(phrase)` | An `Expression`, which is a tree of anchors, offsets and selections, or a span of two such trees | `ParseError`, with a `reason`, the `word` as it was typed, and the byte that it's `at` |
| `evaluate(expression, context)` | An `Answer`. Its `when` is `:date(date)` or `:range(range)`, and `when.days()` gives either as a range with an inclusive `first` and `last` | `EvaluationError`, such as `:no_such_selection` for a missing fifth Friday |
| `expression.to_json()` | Text to store. An `Expression` can also be a field of a type that you write with `json.encode_deep` | `TooDeep`, though never for a tree from `parse` |
| `Expression.from_json(text)` | The expression again | `json.Error` |

Errors and assumptions are variants and records that you can match on, and they print as English.
Show them to the person who typed the phrase, since they say what went wrong and what was guessed.

### Your calendar and your preference

A `Context` has today's date, the day that your weeks start on, your weekend, your holidays and your
preference. None of them has a default. A business day is any day that's in neither your weekend nor
your holidays.

The preference is `:future` or `:past`, and it chooses what a phrase leaves open: which Friday,
which March 5, which 15th. On Wednesday, May 12, 2027, "Friday" is May 14 if you prefer the future,
as a reminder would, and May 7 if you prefer the past, as a report would. Today counts as both past
and future. The preference makes no difference to a phrase that says which it means, such as "next
Friday" or "March 5, 2027".

### Trying phrases out

Build the demo, and give it today's date and some phrases:

    stet build demo/main.stet -o tmp/demo
    tmp/demo 2027-01-06 "last quarter" "the fifth Friday of next month" "next Fridya"

In the demo, weeks start on Monday, the weekend is Saturday and Sunday, and the future is preferred.
January 1 and December 25 are its holidays, but only from last year through next year. So given
2027-01-06, it says that "the first business day of 2029" is January 1.

## Phrases

A phrase is an anchor with any offsets and selections in front of it, as in "the Tuesday after the
first Monday of November". Case, commas and a full stop after a word don't matter. Numbers may be
digits, or words up to ninety-nine.

| Kind | Examples |
|-|-|
| Days | today, tomorrow, yesterday, Friday, this Friday, next Fri, last Friday, the next business day |
| Dates | 2027-03-05, March 5, 5 March 2027, the 5th of March next year, the 15th |
| Periods | this week, next month, last quarter, March, last March, Q3 2027, the third quarter, 2027 |
| Ranges from today | the last 30 days, the next 2 weeks, the past month, year to date |
| Offsets | 3 days ago, in 10 business days, a week from Friday, 2 months before March 5, the Monday after next month |
| Periods nearby | the week of March 5, the month after next, the quarter before Q3 |
| Selections | the start of next year, month end, the second Friday of May, the last business day of the quarter, the second to last day of March, the first week of June, Friday next week |
| Runs | the first 10 days of March, the last 5 business days of last month, the first two weeks in June |

A selection that doesn't exist, such as a missing fifth Friday, is an error, and never spills into
another month. NOTES.md says how each ambiguous phrase is taken.

### Runs

"The first N days of R" counts forward from R's first day, and "the last N days of R" back from its
last. A run may also be of business days, or of weeks, which are blocks of seven days. It always
gives a range, from the earliest day counted through the latest, so a run of business days starts
and ends on one. If R has fewer than N, as in "the first 45 days of March", it fails with
`:no_such_selection`.

A run is a `Selection` whose `unit` is `:run(measure)`, and whose `position` is N, though "the first
1 week" is simply the first week. A run is treated as "the first week of March" is, except that
"Friday of" doesn't take one that could have two Fridays. Say "the first Friday of the first 10 days
of March" instead.

A run needs "of" or "in". Without it, "the last 30 days" is counted from today. Runs of months,
quarters, years or named weekdays aren't read.

### Spans

A span gives a range from A's first day through B's last. A and B are any of the phrases above, and
they share the limit of 29 clauses. A span is a whole phrase, and never part of one.

| Form | Examples |
|-|-|
| From A to B | from March 1 to March 15, November through February, from the end of last month until Friday |
| Between A and B | between last month and next month |
| Since A, which is "A to today" | since March 1 |
| Until B, which is "today to B" | until Friday |
| The rest of a week, month, quarter or year | the rest of the month, the rest of this year |

Each side means what it means alone, except as follows. The dates are for Wednesday, May 12, 2027.

1. Opposite today, yesterday or tomorrow, A prefers the past and B the future, whatever you prefer.
   "Since March 1" starts on March 1, 2027.
2. Otherwise, a side that leaves its week, month, quarter or year open *follows* the other, if that
   one is placed in such a period. A following B is looked for ahead from A's first day, and a
   following A back from B's last. "The 1st to the 15th of next month" is June 1 to 15, but in "last
   month to Friday" neither side follows. NOTES.md says which sides are open and placed.
3. If each could follow the other, A does when you prefer the future, and B when you prefer the
   past. So "November through February" starts in 2027 with the first, and in 2026 with the second.
4. If following gives the other side again, and both name the same place, the side goes one period
   further. "Next Friday to Friday" is May 14 to 21, but "February 28, 2027 to month end" is one day.

A missing day on either side is an error. So is a span that would run backward, which fails with
`:runs_backward(first, last)`. The assumptions are those of both sides. They also say that both ends
are included, and when a side followed the other or rule 1 chose for it. They name your preference
only if it was used.

### Ranges that are under way

A range that has today in it counts as both past and future, so the preference doesn't pass over
these. On Wednesday, May 12, 2027, each example is the same with either preference.

- A period or a run that's under way is kept. "May" is this month, and "the first 15 days of the
  month" is May 1 to 15.
- A span in which each side could follow the other is kept by rule 3 above. "Monday to Friday" is
  May 10 to 14.
- If only one side could follow, and the span includes today with only one preference, you get that
  span with both. So "May 1 to the 15th" is this year's until May 15 is over.
- "The week of May 10" is this week if either preference puts May 10 in it. That goes for any day
  whose month or year the preference chooses, wherever the week stands in a phrase.

But if your own preference comes to a month that lacks the day, that's still an error.

## Limits and warnings

Dates run from the year 0 to 9999, and a phrase has at most 29 clauses. A count has no limit of its
own, and business days are counted one at a time. So a count that crosses the whole calendar takes
about 0.1 s, and the worst phrase that can be written takes about 4 s, or twice that in a span where
only one side can follow the other.

Times of day, "weekend", "weekday", named holidays and dates such as 3/5/2027 aren't read.

"March 1-15" and "March 1 to 15" aren't read, so say "March 1 to March 15" or "March 1 to the 15th".
"The second to the fourth Friday" is refused, so say "the second Friday to the fourth Friday". The
"to" of "month to date" or "the 2nd to last" never joins sides, so say "the 2nd until last Friday".

These seven wordings have two meanings, so they're refused wherever they stand in a phrase. An
expression that an earlier version stored from one of them keeps its answer.

| Limit | Refused | Say instead |
|-|-|-|
| Selecting a last week, month, quarter or year takes "of" or "in" | last month last year | "the last month of last year", or "the month of 13 months ago" |
| "Previous" never means "final" | the previous quarter of this year | "the last quarter of this year", or "the previous quarter" |
| An offset's "from" doesn't fit directly before an end, a last day or a last business day of something | 3 days from the end of next month | "3 days before the end of next month", or "3 days after the end of next month" |
| A numbered count from the end has to say what it's counted in | the second to last month | "the second to last month of the year", or "the month before last" |
| An ordinal with no range can't be joined to a count or a run in anything but a month, though months and quarters may share a year | the first business day to the last business day of next quarter | "the first business day of next quarter to the last business day of next quarter" |
| "To" doesn't fit between a bare ordinal from second to fifth and "the last day", unless the phrase starts with "from" | the second to the last day of next month | "the second to last day of next month" for one day, or "from the second to the last day of next month" for a span |
| With no unit, "the 1st of" needs one whole calendar week, month, quarter or year | the 1st of the past month | "the 1st of last month", or "the first day of the past month" |

These three are read, but may not be what was meant.

| Phrase | What it is | You may want |
|-|-|-|
| the start of the year to date | A single day, January 1, which is the start of "year to date" | "year to date" |
| the first to last day of June | A single day, June 30, which is counted as "the second to last day" is | "the first to the last day of June" |
| the next 5 business days | A range from tomorrow, so it may start on a day off | "the next business day to 5 business days from now" |

## What's proved

The proofs about dates start from a tree, and cover every tree, date and calendar. The phrases below
stand for their trees, since which tree a phrase gives is only tested. src/meaning.stet and
src/span_rules.stet define what a tree stands for, in terms from src/shapes.stet. The files in
proved/ have the laws on missing days, selections, runs, business days, spans and ranges under way,
as a caller sees them.

- `evaluate` returns the date, range or error that the tree stands for. Each node works on what the
  node inside it gave, with your calendar. A tree is refused as too deep only if it has more than 32
  levels.
- A selection never reaches outside the range that it's taken from, so what's selected from "next
  month", "March" or "March 2027" is in that month.
- Selecting the nth day, Friday, business day, week, month, quarter or year gives exactly that one,
  and is missing only if the range has fewer. Weeks are blocks of seven days from the range's edge.
  Months, quarters and years are the calendar's, and count only if they're wholly in the range. So
  on May 12, "the first month of the next 3 months" is June. That the answer then says so is only
  tested.
- A run has exactly as many days, business days or weeks as were asked for. They're the range's very
  first or very last, and the run starts and ends on one of them. It's missing only if the range
  has fewer.
- An offset of one or more business days skips exactly your weekend and holidays, and never lands on
  one. It's counted from a range's last day for "after", and from its first for "before". "The last
  5 business days" has exactly five.
- An offset of days, weeks, months, quarters or years goes exactly that far. If the month that it
  lands in is too short, it gives that month's last day.
- "Next month", "last quarter" and "this week" have all the days of that period and no others, and
  weeks start on the day that you supply.
- "Friday", "next March" and "last Q3" are the nearest one in their direction. "This Friday" is in
  this week, and "this March" in this year.
- Counting a distance such as "3 days", or finding "next month" or "Friday", fails only if it would
  reach outside the years 0 to 9999, or if you count business days when your weekend is the whole
  week.
- Outside a span, the preference works as follows.
  - "Friday", "March 5" and "the first Monday" are never wholly on the wrong side of today. That's
    before it if you prefer the future, and after it if you prefer the past.
  - The nearest month is tried first, which is the nearest March for "March 5", and this month for
    "the 31st". If it has the day, and that isn't on the wrong side of today, that's the answer.
  - If you prefer the future, and that month lacks the fifth Friday or the 31st that you asked for,
    you get an error, and no later month is tried.
  - With either preference, a month that lacks the Friday that you asked for is passed over only if
    one of its Fridays is on the wrong side of today. Likewise for days and business days.
  - "The 31st" is in this month, or the next one in the preferred direction.
- A span runs from its first side's first day through its second side's last, with the sides chosen
  as "Spans" and "Ranges that are under way" say. If that would be backward, it fails with both
  days. Whether a side follows depends on what the other is placed in, as "the 5th of next month" is
  in a month, and working that out is only tested.
- If each side could follow the other, the span is never wholly on the wrong side of today. "Monday
  to Friday" starts on a Monday and ends on the first Friday after it, and likewise for any two
  weekdays.
- If only one side could follow, and the span includes today with either preference, it does with
  yours, unless a day is missing with yours.
- If either preference puts a day such as "May 10" or "the 10th" in this week, "the week of" it is
  this week, unless the day is missing with yours. The same goes inside a longer phrase.
- If any of a phrase's words isn't in the vocabulary, `parse` fails at the first such word.
- An expression that's stored as JSON reads back the same in this version.
- `parse` and `evaluate` always end. `evaluate` never panics, given enough stack for 32 levels.
- The package's code has no overflow or bad index. For `parse`, it takes `stet release` to prove
  that, and not just `stet prove`.

## What's only tested

- Splitting a phrase into words, what each word means, and which tree a phrase gives. Generated
  phrases and calendars are compared with a slow model that has its own calendar (tests/model.tests).
  Other wordings, such as "5 March", "month end" and "Friday next week", only have examples.
- That the seven wordings above are refused, and that those beside them are still read. Each is
  tried inside generated phrases (tests/wordings.tests and tests/span_wordings.tests).
- How runs are worded, and where they may stand (tests/runs.tests). The slow models count them too.
- How spans are worded, and that each side is read as it is alone (tests/span_wordings.tests). Their
  days and assumptions are also compared with a slow model that goes by the words of each side
  (tests/span_model.tests).
- Whether the preference passes over a period that lacks the week, month or quarter asked for, as
  with "the 13th week of the quarter", or that's too short for a run.
- The assumptions. They have to be exactly the model's: each guess, the weekend, and each holiday
  that was skipped. Separately, if changing one setting or removing one holiday changes an answer,
  it has to be listed (tests/properties.tests). Their order only has examples.
- That JSON from an earlier version still reads, and means the same. tests/stored.txt pins a text
  for every kind of node, and tests/stored_from_refused.txt one for each of the seven wordings.
- That a tree from `parse` is never too deep to evaluate or store, and has no span inside it.
- That the wordings which this page warns of give the dates that it says (tests/readme.tests).
- The English of errors and assumptions.

## What's checked at run time

- `parse` panics if the grammar reads past a phrase's last word, which should be impossible. Tests
  try known words in many orders, and none gets there.
- `evaluate` is proved to recurse only over trees of at most 32 levels, but that the stack has room
  for those is checked as it runs. These are the 7 guards that `stet add` reports.
- A value that you build yourself is checked against its type, such as a position of at least 1.
  `from_json` refuses a text that breaks those rules.

## Where things are

datephrase.stet is what callers import. src/grammar.stet reads a phrase, and src/evaluator.stet
starts with a map of the files that evaluate one. Most tests are in tests/, where asking.tests has
their shared helpers and default calendar, and phrases.tests generates their phrases. NOTES.md has
the rules that must always hold.

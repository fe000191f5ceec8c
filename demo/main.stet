// Prints what some phrases mean on a given day, as in: demo 2027-01-06 "last quarter"
//
// Its calendar is fixed. Weeks start on Monday, the weekend is Saturday and Sunday, and the future
// is preferred. January 1 and December 25 are holidays, but only from the year before the given
// day's through the year after it.

import datephrase { Context }
import time

const january_1 = (1, 1)
const december_25 = (12, 25)

// Any year but last year, this year and next year has no holidays.
fn holidays_around(today: time.Date) -> Set<time.Date> {
  var holidays = Set<time.Date>()
  for year in today.year - 1..=today.year + 1 {
    for (month, day) in [january_1, december_25] {
      if time.Date.of(year, month, day) is some(holiday) { holidays.add(holiday) }
    }
  }

  holidays
}

fn context_on(today: time.Date) -> Context {
  Context {
    today,
    week_start: :monday,
    weekend: Set.of([:saturday, :sunday]),
    holidays: holidays_around(today),
    preference: :future,
  }
}

// Returns whether the phrase had an answer.
fn explain(phrase: Str, context: Context) -> Bool {
  Console.print(phrase)
  expression = datephrase.parse(phrase) catch error {
    Console.print("{" ".repeat(phrase[..error.at].char_count())}^ {error}")
    return false
  }

  answer = datephrase.evaluate(expression, context) catch error {
    Console.print("  {error}")
    return false
  }

  Console.print("  {answer.when}")
  for assumption in answer.assumptions { Console.print("  ({assumption})") }
  true
}

fn main() -> u8 {
  arguments = Env.args()
  if arguments.size < 2 {
    Log.line("usage: demo YYYY-MM-DD PHRASE...")
    return 2
  }

  today = time.Date.parse(arguments[0]) else {
    Log.line("today's date has to be written as YYYY-MM-DD")
    return 2
  }

  context = context_on(today)
  var code: u8 = 0
  for argument in arguments[1..] {
    if not explain(argument, context) { code = 1 }
  }

  code
}

import ./helpers { day, days, office }
import ./offsets { Distance }
import ./selections { Selection }

fn nth_day_of(position: Int, take inner: Expression) -> Expression {
  :selection(Selection { position, unit: :day(:calendar), counted_from: :start }, inner)
}

fn days_before(amount: Int, take inner: Expression) -> Expression {
  :offset(:by(Distance { amount, unit: :day(:calendar), direction: :past }), inner)
}

fn looking_back(today: Str) -> Context { Context { ..office(today), preference: :past } }

test "a tree is evaluated from its anchor outward" {
  next_week = Expression.offset(:to_period(:next, :week), :anchor(:today))
  expect evaluate(days_before(3, nth_day_of(2, next_week)), office())
    == Answer { when: :date(day("2027-01-09")), assumptions: [:week_starts_on(:monday)] }
}

test "the preference applies to the day that's selected, and not just to its month" {
  march_5 = nth_day_of(5, :anchor(:open(:month(3))))
  expect evaluate(march_5, office("2027-03-05")).when == :date(day("2027-03-05"))
  expect evaluate(march_5, office("2027-03-06")).when == :date(day("2028-03-05"))
  expect evaluate(march_5, looking_back("2027-03-04")).when == :date(day("2026-03-05"))
}

test "the preference chooses a period that isn't named" {
  start_of_the_week = nth_day_of(1, :anchor(:open(:any(:week))))
  expect evaluate(start_of_the_week, looking_back("2027-01-06")).when == :date(day("2027-01-04"))
  expect evaluate(start_of_the_week, office("2027-01-06")) == Answer {
    when: :date(day("2027-01-11")),
    assumptions: [:week_starts_on(:monday), :preferred(:future)],
  }
}

test "an offset is counted from the preferred day, wherever that lands" {
  expect evaluate(days_before(2, :anchor(:open(:weekday(:friday)))), office("2027-01-07")).when
    == :date(day("2027-01-06"))
}

test "a day that the preferred month lacks is an error" {
  the_31st = nth_day_of(31, :anchor(:open(:any(:month))))
  april = days("2027-04-01", "2027-04-30")
  expect evaluate(the_31st, office("2027-04-15")) fails :no_such_selection(_, range)
    and range == april
  expect evaluate(the_31st, looking_back("2027-05-15")) fails :no_such_selection(_, _)
}

test "a day that this month lacks doesn't hide the one in the preferred month" {
  the_31st = nth_day_of(31, :anchor(:open(:any(:month))))
  expect evaluate(the_31st, looking_back("2027-04-15")).when == :date(day("2027-03-31"))
}

test "a day that's missing from a week gone by doesn't hide next year's" {
  second_week = Selection { position: 2, unit: :period(:week), counted_from: :start }
  fifth_to_last = Selection { position: 5, unit: :day(:business), counted_from: :end }
  tree = Expression.selection(fifth_to_last, :selection(second_week, :anchor(:open(:month(2)))))
  context = Context {
    ..office("1995-02-15"),
    weekend: Set.of([:monday, :sunday]),
    holidays: Set.of([day("1995-02-14")]),
  }

  expect evaluate(tree, context).when == :date(day("1996-02-08"))
}

test "a tree that's built too deep is refused" {
  var tree = Expression.anchor(:today)
  for _ in 1..max_levels { tree = days_before(1, tree) }
  expect evaluate(tree, office()).when == :date(day("2026-12-06"))
  expect evaluate(days_before(1, tree), office()) fails :too_deep
}

test "a tree that's deep enough to overflow the stack is refused" {
  var tree = Expression.anchor(:open(:month(3)))
  for _ in 0..200_000 { tree = nth_day_of(1, tree) }
  expect evaluate(tree, office()) fails :too_deep
}

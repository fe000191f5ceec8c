import ./helpers { day, days, office }

test "days are counted from either edge of a range, and never past the other" {
  february = days("2027-02-01", "2027-02-28")
  expect nth_day(:weekday(:friday), 2, :start, february, office()) == day("2027-02-12")
  expect nth_day(:weekday(:friday), 1, :end, february, office()) == day("2027-02-26")
  expect nth_day(:calendar, 28, :end, february, office()) == day("2027-02-01")
  expect nth_day(:weekday(:friday), 5, each(Edge.all), february, office()) is none
}

test "business days skip weekends and holidays, in both directions" {
  expect nth_day_from(day("2027-01-15"), :business, 1, :future, office()) == day("2027-01-19")
  expect nth_day_from(day("2027-01-19"), :business, 1, :past, office()) == day("2027-01-15")
  expect nth_day_from(day("2027-01-09"), :business, 1, :future, office()) == day("2027-01-11")
}

test "only the supplied days are the weekend" {
  thursday = day("2027-01-07")
  gulf = Context { ..office(), weekend: Set.of([:friday, :saturday]) }
  expect nth_day_from(thursday, :business, 1, :future, gulf) == day("2027-01-10")
  always_open = Context { ..office(), weekend: Set() }
  expect nth_day_from(thursday, :business, 2, :future, always_open) == day("2027-01-09")
}

test "a holiday on a weekend isn't skipped twice, and a holiday is still a Monday" {
  context = Context { ..office(), holidays: Set.of([day("2027-01-09"), day("2027-01-18")]) }
  expect nth_day_from(day("2027-01-08"), :business, 1, :future, context) == day("2027-01-11")
  expect nth_day_from(day("2027-01-15"), :weekday(:monday), 1, :future, context)
    == day("2027-01-18")
}

test "counting stops where the calendar does" {
  expect nth_day_from(day("9999-12-30"), :business, 1, :future, office()) == day("9999-12-31")
  expect nth_day_from(day("9999-12-30"), :business, 2, :future, office()) is none
  expect nth_day_from(day("0000-01-01"), :calendar, 1, :past, office()) is none
}

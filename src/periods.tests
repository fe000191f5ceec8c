import ./helpers { day, days }

test "a week begins on the day that the caller names" {
  wednesday = day("2027-01-06")
  expect weekday_of(wednesday) == :wednesday
  expect Period.week.around(wednesday, 0, :monday) == days("2027-01-04", "2027-01-10")
  expect Period.week.around(wednesday, 0, :sunday) == days("2027-01-03", "2027-01-09")
  expect Period.week.around(wednesday, 0, :wednesday) == days("2027-01-06", "2027-01-12")
  expect Period.week.around(wednesday, 0, :thursday) == days("2026-12-31", "2027-01-06")
  expect Period.week.around(wednesday, -1, :monday) == days("2026-12-28", "2027-01-03")
}

test "months, quarters and years have their calendar's ends" {
  expect Period.month.around(day("2028-01-31"), 1, :monday) == days("2028-02-01", "2028-02-29")
  expect Period.month.around(day("2100-03-31"), -1, :monday) == days("2100-02-01", "2100-02-28")
  expect Period.quarter.around(day("2027-03-31"), -1, :monday) == days("2026-10-01", "2026-12-31")
  expect Period.year.around(day("2027-12-31"), 1, :monday) == days("2028-01-01", "2028-12-31")
}

test "the calendar's ends have the day numbers that the claims use" {
  expect day("0000-01-01").day_number() == first_day_number
  expect day("9999-12-31").day_number() == last_day_number
}

test "no period reaches outside the calendar" {
  period = each(Period.all)
  expect period.around(day("9999-12-31"), 1, :monday) is none
  expect period.around(day("0000-01-01"), -1, :monday) is none
}

test "a period holds its date, and the next one follows with no gap" (
  date: Date,
  period: Period,
  week_start: Weekday,
) {
  current = period.around(date, 0, week_start) else return
  expect current.has(date)
  next = period.around(date, 1, week_start) else return
  expect current.last.plus_days(1) == next.first
}

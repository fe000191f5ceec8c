import ./helpers { day, days, office }

fn located(anchor: Anchor, context: Context = office()) -> (When, List<Assumption>) {
  var assumed = Set<Assumption>()
  when = anchor.locate(context, skips_current: false, edit assumed)
  (when, assumed.keys())
}

// In office(), today is Wednesday, January 6, 2027.

test "next and last are the nearest one that isn't today" {
  expect located(:named(:next, :weekday(:friday)))
    == (:date(day("2027-01-08")), [:took_nearest(:future)])
  expect located(:named(:next, :weekday(:wednesday))).0 == :date(day("2027-01-13"))
  expect located(:named(:last, :weekday(:wednesday))).0 == :date(day("2026-12-30"))
  expect located(:named(:next, :month(1))).0 == :range(days("2028-01-01", "2028-01-31"))
  expect located(:named(:last, :quarter(1))).0 == :range(days("2026-01-01", "2026-03-31"))
}

test "this Sunday depends on when the week starts" {
  sunday = Anchor.named(:this, :weekday(:sunday))
  expect located(sunday)
    == (:date(day("2027-01-10")), [:took_from_current(:week), :week_starts_on(:monday)])
  expect located(sunday, Context { ..office(), week_start: :sunday }).0 == :date(day("2027-01-03"))
}

test "a name alone follows the preference, and may be today" {
  looking_back = Context { ..office(), preference: :past }
  expect located(:open(:weekday(:monday))) == (:date(day("2027-01-11")), [:preferred(:future)])
  expect located(:open(:weekday(:monday)), looking_back).0 == :date(day("2027-01-04"))
  expect located(:open(:month(3)), looking_back).0 == :range(days("2026-03-01", "2026-03-31"))
  expect located(:open(:weekday(:wednesday)), each(office(), looking_back)).0
    == :date(day("2027-01-06"))
}

test "a rolling range leaves today out, and a range to date keeps it" {
  expect located(:rolling(:past, 7, :day(:calendar)))
    == (:range(days("2026-12-30", "2027-01-05")), [:rolling_range_omits_today])
  expect located(:rolling(:future, 1, :period(:month))).0
    == :range(days("2027-01-07", "2027-02-06"))
  expect located(:to_date(:week)).0 == :range(days("2027-01-04", "2027-01-06"))
}

test "an anchor past the end of the calendar is refused" {
  expect located(:open(:month(1)), office("9999-12-31")) fails :outside_calendar
}

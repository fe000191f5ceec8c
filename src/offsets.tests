import ./helpers { day, days, office }
import ./selections { Unit }

fn moved(offset: Offset, base: When, context: Context = office()) -> (When, List<Assumption>) {
  var assumed = Set<Assumption>()
  when = offset.apply(base, context, edit assumed)
  (when, assumed.keys())
}

fn by(amount: Amount, unit: Step, direction: Direction = :future) -> Offset {
  :by(Distance { amount, unit, direction })
}

fn on(text: Str) -> When { :date(day(text)) }

test "days and weeks need no assumptions" {
  expect moved(by(3, :day(:calendar), :past), on("2027-03-01")) == (on("2027-02-26"), [])
  expect moved(by(2, :period(:week)), on("2026-12-25")) == (on("2027-01-08"), [])
}

test "a month that's too short gives its last day, and says so" {
  expect moved(by(1, :period(:month)), on("2027-01-31"))
    == (on("2027-02-28"), [:used_end_of_short_month(day("2027-02-28"))])
  expect moved(by(2, :period(:month)), on("2027-01-31")) == (on("2027-03-31"), [])
  expect moved(by(1, :period(:year), :past), on("2028-02-29")).0 == on("2027-02-28")
}

test "business days list the holidays that they skipped, but not one that they started on" {
  expect moved(by(3, :day(:business), :past), on("2027-01-04")).0 == on("2026-12-29")
  expect moved(by(5, :day(:business)), on("2026-12-25"))
    == (on("2027-01-04"), [:weekend_is([:saturday, :sunday]), :skipped_holiday(day("2027-01-01"))])
}

test "an offset of zero stays where it is, even on a day off" {
  expect moved(by(0, :day(:business)), on("2027-01-09")) == (on("2027-01-09"), [])
}

test "an offset from a range starts at the edge that it's leaving by" {
  february = When.range(days("2027-02-01", "2027-02-28"))
  expect moved(by(3, :day(:calendar), :past), february)
    == (on("2027-01-29"), [:counted_from(day("2027-02-01"))])
  expect moved(by(3, :day(:calendar)), february)
    == (on("2027-03-03"), [:counted_from(day("2027-02-28"))])
  expect moved(:to_period(:next, :month), february).0 == :range(days("2027-03-01", "2027-03-31"))
}

test "a range is only in a period that holds all of it" {
  february = When.range(days("2027-02-01", "2027-02-28"))
  expect moved(:to_period(:this, :quarter), february)
    == (:range(days("2027-01-01", "2027-03-31")), [:quarters_start_in_january])
  expect moved(:to_period(:this, :week), february) fails :not_within_one(:week, _)
}

test "a huge offset is refused" {
  unit = each(Unit.day(:calendar), Unit.period(:week), Unit.period(:year))
  huge = by(Int.max_value(), unit, each(Direction.all))
  expect moved(huge, on("2027-01-06")) fails :outside_calendar
}

test "a calendar with no business days is named as the cause" {
  closed = Context { ..office(), weekend: Set.of(Weekday.all) }
  expect moved(by(1, :day(:business)), on("9990-01-06"), closed) fails :no_business_days
}

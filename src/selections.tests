import ./helpers { day, days, office }

fn nth(position: Count, unit: Unit, counted_from: Edge = :start) -> Selection {
  Selection { position, unit, counted_from }
}

test "a fifth Friday is found only in a month that has one" {
  fifth_friday = nth(5, :day(:weekday(:friday)))
  expect fifth_friday.pick(days("2027-01-01", "2027-01-31"), office()) == :date(day("2027-01-29"))
  expect fifth_friday.pick(days("2027-02-01", "2027-02-28"), office()) is none
}

test "weeks are blocks of seven days from the edge, and a part of one doesn't count" {
  january = days("2027-01-01", "2027-01-31")
  week = Unit.period(:week)
  expect nth(2, week).pick(january, office()) == :range(days("2027-01-08", "2027-01-14"))
  expect nth(1, week, :end).pick(january, office()) == :range(days("2027-01-25", "2027-01-31"))
  expect nth(5, week, each(Edge.all)).pick(january, office()) is none
}

test "only whole months and quarters are counted" {
  ragged = days("2027-01-02", "2027-12-30")
  month = Unit.period(:month)
  quarter = Unit.period(:quarter)
  expect nth(1, month).pick(ragged, office()) == :range(days("2027-02-01", "2027-02-28"))
  expect nth(1, month, :end).pick(ragged, office()) == :range(days("2027-11-01", "2027-11-30"))
  expect nth(2, quarter).pick(ragged, office()) == :range(days("2027-07-01", "2027-09-30"))
  expect nth(2, quarter, :end).pick(ragged, office()) == :range(days("2027-04-01", "2027-06-30"))
  expect nth(3, quarter, each(Edge.all)).pick(ragged, office()) is none
}

test "a huge position is just missing" {
  unit = each(Unit.day(:calendar), Unit.period(:week), Unit.period(:year))
  huge = nth(Int.max_value(), unit, each(Edge.all))
  expect huge.pick(days("2027-01-01", "2027-12-31"), office()) is none
}

test "a business day comes with the weekend and the holidays that were passed over" {
  january = days("2027-01-01", "2027-01-31")
  first_business_day = nth(1, :day(:business))
  expect first_business_day.pick(january, office()) == :date(day("2027-01-04"))

  var assumed = Set<Assumption>()
  first_business_day.explain(january, :date(day("2027-01-04")), office(), edit assumed)
  expect assumed.keys() == [:weekend_is([:saturday, :sunday]), :skipped_holiday(day("2027-01-01"))]
}

test "a run keeps all that it counts, from either edge" {
  may = days("2027-05-01", "2027-05-31")
  expect nth(10, :run(:days)).pick(may, office()) == :range(days("2027-05-01", "2027-05-10"))
  expect nth(1, :run(:days), :end).pick(may, office()) == :range(days("2027-05-31", "2027-05-31"))
  expect nth(2, :run(:weeks), :end).pick(may, office()) == :range(days("2027-05-18", "2027-05-31"))
}

test "a run of business days starts and ends on one, and lists the holidays on its way" {
  january = days("2027-01-01", "2027-01-31")
  first_five = nth(5, :run(:business_days))
  expect first_five.pick(january, office()) == :range(days("2027-01-04", "2027-01-08"))
  expect nth(10, :run(:business_days), :end).pick(january, office())
    == :range(days("2027-01-15", "2027-01-29"))

  var assumed = Set<Assumption>()
  first_five.explain(january, first_five.pick(january, office()), office(), edit assumed)
  expect assumed.keys() == [:weekend_is([:saturday, :sunday]), :skipped_holiday(day("2027-01-01"))]
}

test "a run may fill its range, but a longer one is missing" {
  february = days("2027-02-01", "2027-02-28")
  edge = each(Edge.all)
  (most, measure) = each((28, Measure.days), (20, Measure.business_days), (4, Measure.weeks))
  expect nth(most, :run(measure), edge).pick(february, office()) is some(run)
    and run.days().first == february.first
  expect nth(each(most + 1, Int.max_value()), :run(measure), edge).pick(february, office()) is none
}

// Compares the package with a slow model, on generated phrases and calendars. The model has its own
// calendar, holds a range as a list of days, and only ever moves one day at a time.

import datephrase { Direction, Period, Range }
import ./calendar { Day, Office, offices_throughout }
import ./phrases { Base, Clause, Distance, Kind, Name, Phrase, Pick, borderline_phrases }

// Each case has the days that couldn't be used.
type NoAnswer = missing_from(List<Day>) | spans_several(Period, List<Day>)

fn edge(days: [Day], direction: Direction) -> Day {
  if direction == :past { days[0] } else { days[days.size - 1] }
}

fn range_of(days: [Day]) -> Range {
  Range { first: days[0].date(), last: edge(days, :future).date() }
}

fn in_order<T: Copy + Owned>(items: [T], direction: Direction) -> List<T> {
  if direction == :past { items.reversed() } else { copy items }
}

fn Office.counts(self, kind: Kind, day: Day, holidays: [Day]) -> Bool {
  match kind {
    :day => true
    :business_day => not @weekend.has(day.weekday()) and not holidays.has(day)
    :weekday(weekday) => day.weekday() == weekday
  }
}

fn Office.starts(self, period: Period, day: Day) -> Bool {
  match period {
    :week => day.weekday() == @week_start
    :month => day.day == 1
    :quarter => day.day == 1 and [1, 4, 7, 10].has(day.month)
    :year => day.day == 1 and day.month == 1
  }
}

fn Office.period_of(self, period: Period, inside: Day) -> List<Day> {
  var day = inside, days = List<Day>()
  while not @starts(period, day) { day = day.step(:past) }
  while days.is_empty() or not @starts(period, day) {
    days.push(day)
    day = day.step(:future)
  }

  days
}

fn Office.period_beside(self, period: Period, days: [Day], direction: Direction) -> List<Day> {
  @period_of(period, edge(@period_of(period, edge(days, direction)), direction).step(direction))
}

fn Name.fits(self, day: Day) -> Bool {
  match self {
    :weekday(weekday) => day.weekday() == weekday
    :month(month) => day.month == month
    :quarter(quarter) => (day.month + 2) / 3 == quarter
  }
}

// The first `name` in that direction, which may hold today only if `allows_today`.
fn Office.find(self, name: Name, direction: Direction, allows_today: Bool) -> List<Day> {
  var day = @today()
  while name.fits(day) and not allows_today { day = day.step(direction) }
  while not name.fits(day) { day = day.step(direction) }
  match name {
    :weekday(_) => [day]
    :month(_) => @period_of(:month, day)
    :quarter(_) => @period_of(:quarter, day)
  }
}

fn Office.travel(self, distance: Distance, start: Day) -> Day {
  match distance {
    :days(n, kind, direction) => {
      holidays = @holiday_list()
      var day = start, left: Int = n
      while left > 0 {
        day = day.step(direction)
        if @counts(kind, day, holidays) { left -= 1 }
      }

      day
    }
    :periods(n, :week, direction) => {
      var day = start
      for _ in 0..7 * n { day = day.step(direction) }
      day
    }
    :periods(n, period, direction) => {
      var month = @period_of(:month, start)
      months = n * if period == :year { 12 } else if period == :quarter { 3 } else { 1 }
      for _ in 0..months { month = @period_beside(:month, month, direction) }
      month.get(start.day - 1) else edge(month, :future)
    }
  }
}

// Returns none if what's picked isn't there.
fn Office.select(self, pick: Pick, days: [Day]) -> List<Day>? {
  match pick {
    :edge(direction) => [in_order(days, direction)[0]]
    :nth_day(n, kind, direction) => {
      holidays = @holiday_list()
      candidates = in_order(days.filter(day => @counts(kind, day, holidays)), direction)
      [try candidates.get(n - 1)]
    }
    :nth_period(n, :week, direction) => {
      ordered = in_order(days, direction)
      if ordered.size < 7 * n { return none }
      in_order(ordered[7 * n - 7..7 * n], direction)
    }
    :nth_period(n, period, direction) => {
      begun = days.filter(day => @starts(period, day)).map(day => @period_of(period, day))
      whole = begun.filter(part => edge(part, :future).date() <= edge(days, :future).date())
      try in_order(whole, direction).get(n - 1)
    }
  }
}

fn Pick.direction(self) -> Direction {
  match self {
    :edge(direction) | :nth_day(_, _, direction) | :nth_period(_, _, direction) => direction
  }
}

fn Office.apply(self, clause: Clause, days: [Day]) -> List<Day> fails NoAnswer {
  match clause {
    :away(distance) => [@travel(distance, edge(days, distance.direction()))]
    :period_beside(period, direction) => @period_beside(period, days, direction)
    :period_of(period) => {
      whole = @period_of(period, days[0])
      if not whole.has(edge(days, :future)) { fail :spans_several(period, days) }
      whole
    }
    :select(pick) => @select(pick, days) else fail :missing_from(days)
  }
}

// The days that a base stands for, before any selection that it implies.
fn Office.locate(self, base: Base, allows_today: Bool) -> List<Day> {
  today = @today()
  match base {
    :today => [today]
    :day_beside(direction) => [today.step(direction)]
    :from_today(distance) => [@travel(distance, today)]
    :iso_date(year, month, day) => [Day.within_month(year, month, day)]
    :year(year) => @period_of(:year, Day { year, month: 1, day: 1 })
    :month_of_year(month, year) | :day_of_month(_, month, some(year)) =>
      @period_of(:month, Day { year, month, day: 1 })
    :quarter_of_year(quarter, year) =>
      @period_of(:quarter, Day { year, month: 3 * quarter, day: 1 })
    :day_of_month(_, month, none) => @locate(:name(:month(month)), allows_today)
    :day_alone(_) => @unnamed(:month, allows_today)
    :part_of_unnamed(_, period) => @unnamed(period, allows_today)
    :this(period) => @period_of(period, today)
    :beside(direction, period) => @period_beside(period, [today], direction)
    :name(name) => @find(name, @preference, allows_today)
    :this_name(name) => {
      period: Period = if name is :weekday(_) { :week } else { :year }
      @period_of(period, today).filter(day => name.fits(day))
    }
    :name_beside(direction, name) => @find(name, direction, allows_today: false)
    :rolling(direction, n, measure) => {
      distance: Distance = match measure {
        :days => :days(n, :day, direction)
        :business_days => :days(n, :business_day, direction)
        :periods(period) => :periods(n, period, direction)
      }

      end = @travel(distance, today)
      var run: List<Day> = [today]
      while edge(run, :future) != end { run.push(edge(run, :future).step(direction)) }
      in_order(run[1..], direction)
    }
    :to_date(period) => @period_of(period, today).filter(day => day.date() <= today.date())
  }
}

fn Office.unnamed(self, period: Period, allows_today: Bool) -> List<Day> {
  current = @period_of(period, @today())
  if allows_today { current } else { @period_beside(period, current, @preference) }
}

fn Phrase.all_clauses(self) -> List<Clause> {
  match @base {
    :day_of_month(n, _, _) | :day_alone(n) => [:select(:nth_day(n, :day, :future))] + @clauses
    :part_of_unnamed(pick, _) => [:select(pick)] + @clauses
    else => @clauses
  }
}

// Whether a selection would be on the wrong side of today, whether or not it exists.
fn Office.misses(self, pick: Pick, days: [Day]) -> Bool {
  found = @select(pick, days) else return days.has(@today()) and pick.direction() != @preference
  match @preference {
    :past => found[0].date() > @today().date()
    :future => edge(found, :future).date() < @today().date()
  }
}

fn Office.meaning(self, phrase: Phrase, allows_today: Bool = true) -> List<Day> fails NoAnswer {
  var days = @locate(phrase.base, allows_today)

  // A name that holds today gives way to the next one if a selection from it would miss.
  var may_give_way = allows_today
    and phrase.base is :name(_) | :day_of_month(_, _, none) | :day_alone(_) | :part_of_unnamed(_, _)
  for clause in phrase.all_clauses() {
    if clause is not :select(_) { may_give_way = false }
    if may_give_way and clause is :select(pick) and @misses(pick, days) {
      return @meaning(phrase, allows_today: false)
    }

    days = @apply(clause, days)
  }

  days
}

fn expect_agreement(phrase: Phrase, office: Office) {
  expression = datephrase.parse(phrase.words())
  context = office.context()
  days = office.meaning(phrase) catch reason {
    match reason {
      :missing_from(searched) => {
        expect datephrase.evaluate(expression, context) fails :no_such_selection(_, range)
          and range == range_of(searched)
      }
      :spans_several(period, spanned) => {
        expect datephrase.evaluate(expression, context) fails error
          and error == :not_within_one(period, range_of(spanned))
      }
    }

    return
  }

  expect datephrase.evaluate(expression, context).when.days() == range_of(days)
}

test "the package agrees with the model" (phrase: Phrase, office: Office) {
  // Each shorter phrase is tried too, so that an outer clause can't hide an inner one's mistake.
  for size in 0..=phrase.clauses.size {
    expect_agreement(Phrase { ..phrase, clauses: phrase.clauses[..size] }, office)
  }
}

test "the preference picks the model's month on every day of months of each length" {
  (year, month) = each((2027, 2), (2028, 2), (2027, 4), (2027, 12))
  for phrase in borderline_phrases() {
    for office in offices_throughout(year, month) { expect_agreement(phrase, office) }
  }
}

// Compares the package with a slow model, on generated phrases and calendars. The model has its own
// calendar, holds a range as a list of days, and only ever moves one day at a time.

import datephrase { Direction, Period }
import ./calendar { Day, Office }
import ./phrases { Clause, Kind, Name, Phrase }

fn Office.counts(self, kind: Kind, day: Day, holidays: [Day]) -> Bool {
  match kind {
    :day => true
    :business_day => not @weekend.has(day.weekday()) and not holidays.has(day)
    :weekday(weekday) => day.weekday() == weekday
  }
}

fn Office.starts(self, period: Period, day: Day) -> Bool {
  match period {
    :week => day.weekday() == @week_start
    :month => day.day == 1
    :quarter => day.day == 1 and [1, 4, 7, 10].has(day.month)
    :year => day.day == 1 and day.month == 1
  }
}

fn Office.period_of(self, period: Period, inside: Day) -> List<Day> {
  var day = inside, days = List<Day>()
  while not @starts(period, day) { day = day.step(:past) }
  while days.is_empty() or not @starts(period, day) {
    days.push(day)
    day = day.step(:future)
  }

  days
}

fn edge(days: [Day], direction: Direction) -> Day {
  if direction == :past { days[0] } else { days[days.size - 1] }
}

fn Office.period_beside(self, period: Period, days: [Day], direction: Direction) -> List<Day> {
  @period_of(period, edge(@period_of(period, edge(days, direction)), direction).step(direction))
}

// The first `name` in that direction, which may hold today only if `allows_today`.
fn Office.find(self, name: Name, direction: Direction, allows_today: Bool) -> List<Day> {
  var day = @today()
  loop {
    days: List<Day> = match name {
      :weekday(weekday) => if day.weekday() == weekday { [day] } else { [] }
      :month(month) => if day.month == month { @period_of(:month, day) } else { [] }
    }

    if not days.is_empty() and (allows_today or not days.has(@today())) { return days }
    day = day.step(direction)
  }
}

// Returns none if the clause selects something that isn't there.
fn Office.apply(self, clause: Clause, days: [Day]) -> List<Day>? {
  holidays = @holiday_list()
  match clause {
    :days_away(n, kind, direction) => {
      var day = edge(days, direction), left: Int = n
      while left > 0 {
        day = day.step(direction)
        if @counts(kind, day, holidays) { left -= 1 }
      }

      [day]
    }
    :periods_away(n, :week, direction) => {
      var day = edge(days, direction)
      for _ in 0..7 * n { day = day.step(direction) }
      [day]
    }
    :periods_away(n, period, direction) => {
      var month = @period_of(:month, edge(days, direction))
      months = n * if period == :year { 12 } else if period == :quarter { 3 } else { 1 }
      for _ in 0..months { month = @period_beside(:month, month, direction) }
      [month.get(edge(days, direction).day - 1) else edge(month, :future)]
    }
    :period_beside(period, direction) => @period_beside(period, days, direction)
    :nth_day(n, kind, direction) => {
      candidates = in_order(days.filter(day => @counts(kind, day, holidays)), direction)
      [try candidates.get(n - 1)]
    }
    :nth_period(n, :week, direction) => {
      ordered = in_order(days, direction)
      if ordered.size < 7 * n { return none }
      in_order(ordered[7 * n - 7..7 * n], direction)
    }
    :nth_period(n, period, direction) => {
      begun = days.filter(day => @starts(period, day)).map(day => @period_of(period, day))
      whole = begun.filter(part => days.has(edge(part, :future)))
      try in_order(whole, direction).get(n - 1)
    }
  }
}

fn in_order<T: Copy + Owned>(items: [T], direction: Direction) -> List<T> {
  if direction == :past { items.reversed() } else { copy items }
}

fn Office.meaning(self, phrase: Phrase, allows_today: Bool = true) -> List<Day>? {
  var days: List<Day> = match phrase.base {
    :today => [@today()]
    :this(period) => @period_of(period, @today())
    :beside(direction, period) => @period_beside(period, [@today()], direction)
    :name(name) => @find(name, @preference, allows_today)
    :name_beside(direction, name) => @find(name, direction, allows_today: false)
    :rolling(direction, n) => {
      var run: List<Day> = [@today()]
      for _ in 0..n { run.push(edge(run, :future).step(direction)) }
      in_order(run[1..], direction)
    }
  }

  // A name that holds today gives way to the next one if a selection from it would miss the
  // preferred side of today, whether or not that selection exists.
  var may_give_way = phrase.base is :name(_) and allows_today
  for clause in phrase.clauses {
    (:nth_day(_, _, direction) | :nth_period(_, _, direction)) = clause else {
      may_give_way = false
      days = try @apply(clause, days)
      continue
    }

    selected = @apply(clause, days)
    misses = match selected {
      none => days.has(@today()) and direction != @preference
      some(found) => if @preference == :past {
        found[0].date() > @today().date()
      } else {
        edge(found, :future).date() < @today().date()
      }
    }

    if may_give_way and misses { return @meaning(phrase, allows_today: false) }
    days = try selected
  }

  days
}

test "the package agrees with the model" (phrase: Phrase, office: Office) {
  expression = datephrase.parse(phrase.words())
  days = office.meaning(phrase) else {
    expect datephrase.evaluate(expression, office.context()) fails :no_such_selection(_, _)
    return
  }

  range = datephrase.evaluate(expression, office.context()).when.days()
  expect (range.first, range.last) == (days[0].date(), edge(days, :future).date())
}

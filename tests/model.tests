// Compares the package with a slow model, on generated phrases and calendars. The model has its own
// calendar, holds a range as a list of days, and only ever moves one day at a time. It also
// works out which assumptions an answer has to list.

import datephrase { Assumption, Context, Direction, Expression, Period, Range, Weekday }
import ./borderline { borderline_phrases, borderline_weeks }
import ./calendar { Day, Office, offices_throughout }
import ./phrases { Base, Clause, Distance, Kind, Name, Phrase, Pick, Position }
import ./refusal_rules { is_refused }

// The caller's settings. Unlike an Office's, its today can be moved without moving its holidays.
pub data View {
  today: Day,
  week_start: Weekday,
  weekend: List<Weekday>,
  holidays: List<Day>,
  preference: Direction,
}

pub fn view_from(office: Office) -> View {
  Office { week_start, weekend, preference, .. } = office
  View { today: office.today(), week_start, weekend, holidays: office.holiday_list(), preference }
}

// The preference passes over the name or period that holds today.
type GivesWay {}

// Each case has the days that couldn't be used.
pub type NoAnswer = missing_from(List<Day>) | spans_several(Period, List<Day>)

pub fn edge(days: [Day], direction: Direction) -> Day {
  if direction == :past { days[0] } else { days[days.size - 1] }
}

pub fn range_of(days: [Day]) -> Range {
  Range { first: days[0].date(), last: edge(days, :future).date() }
}

fn in_order<T: Copy + Owned>(items: [T], direction: Direction) -> List<T> {
  if direction == :past { items.reversed() } else { copy items }
}

// Whether a count that comes to `day` includes it. It lists each setting as it's used.
fn View.counts(self, kind: Kind, day: Day, edit assumed: Set<Assumption>) -> Bool {
  match kind {
    :day => true
    :weekday(weekday) => day.weekday() == weekday
    :business_day => {
      assumed.add(:weekend_is(Weekday.all.filter(weekday => @weekend.has(weekday))))
      if @weekend.has(day.weekday()) { return false }
      if @holidays.has(day) { assumed.add(:skipped_holiday(day.date())) }
      not @holidays.has(day)
    }
  }
}

// What has to be said about where a period starts.
fn View.conventions(self, period: Period) -> List<Assumption> {
  match period {
    :week => [:week_starts_on(@week_start)]
    :quarter => [:quarters_start_in_january]
    :month | :year => []
  }
}

fn View.starts(self, period: Period, day: Day) -> Bool {
  match period {
    :week => day.weekday() == @week_start
    :month => day.day == 1
    :quarter => day.day == 1 and [1, 4, 7, 10].has(day.month)
    :year => day.day == 1 and day.month == 1
  }
}

fn View.period_of(self, period: Period, inside: Day) -> List<Day> {
  var day = inside, days = List<Day>()
  while not @starts(period, day) { day = day.step(:past) }
  while days.is_empty() or not @starts(period, day) {
    days.push(day)
    day = day.step(:future)
  }

  days
}

fn View.period_beside(self, period: Period, days: [Day], direction: Direction) -> List<Day> {
  @period_of(period, edge(@period_of(period, edge(days, direction)), direction).step(direction))
}

fn Name.fits(self, day: Day) -> Bool {
  match self {
    :weekday(weekday) => day.weekday() == weekday
    :month(month) => day.month == month
    :quarter(quarter) => (day.month + 2) / 3 == quarter
  }
}

// The first `name` in that direction, which may hold today only if `allows_today`.
fn View.find(self, name: Name, direction: Direction, allows_today: Bool) -> List<Day> {
  var day = @today
  while name.fits(day) and not allows_today { day = day.step(direction) }
  while not name.fits(day) { day = day.step(direction) }
  match name {
    :weekday(_) => [day]
    :month(_) => @period_of(:month, day)
    :quarter(_) => @period_of(:quarter, day)
  }
}

fn View.travel(self, distance: Distance, start: Day, edit assumed: Set<Assumption>) -> Day {
  match distance {
    :days(n, kind, direction) => {
      var day = start, left: Int = n
      while left > 0 {
        day = day.step(direction)
        if @counts(kind, day, edit assumed) { left -= 1 }
      }

      day
    }
    :periods(n, :week, direction) => {
      var day = start
      for _ in 0..7 * n { day = day.step(direction) }
      day
    }
    :periods(n, period, direction) => {
      var month = @period_of(:month, start)
      months = n * if period == :year { 12 } else if period == :quarter { 3 } else { 1 }
      for _ in 0..months { month = @period_beside(:month, month, direction) }
      if month.get(start.day - 1) is some(day) { return day }
      assumed.add(:used_end_of_short_month(edge(month, :future).date()))
      edge(month, :future)
    }
  }
}

// Returns none if what's picked isn't there.
fn View.select(self, pick: Pick, days: [Day], edit assumed: Set<Assumption>) -> List<Day>? {
  match pick {
    :edge(direction) => [in_order(days, direction)[0]]
    :nth_day(n, kind, direction) => {
      var left: Int = n
      for day in in_order(days, direction) {
        if @counts(kind, day, edit assumed) { left -= 1 }
        if left == 0 { return [day] }
      }

      none
    }
    :nth_period(n, :week, direction) => {
      assumed.add(:weeks_are_seven_day_blocks)
      ordered = in_order(days, direction)
      if ordered.size < 7 * n { return none }
      in_order(ordered[7 * n - 7..7 * n], direction)
    }
    :nth_period(n, period, direction) => {
      assumed.extend(@conventions(period))
      begun = days.filter(day => @starts(period, day)).map(day => @period_of(period, day))
      whole = begun.filter(part => edge(part, :future).date() <= edge(days, :future).date())
      if not whole.any(part => part.has(in_order(days, direction)[0])) {
        assumed.add(:only_whole_counted(period))
      }

      try in_order(whole, direction).get(n - 1)
    }
    :run(n, unit, direction) => {
      if unit == :week { assumed.add(:weeks_are_seven_day_blocks) }
      kind: Kind = if unit == :business_day { :business_day } else { :day }
      var left = if unit == :week { 7 * n } else { n }, run = List<Day>()
      for day in in_order(days, direction) {
        is_counted = @counts(kind, day, edit assumed)
        if is_counted { left -= 1 }
        if is_counted or not run.is_empty() { run.push(day) }
        if left == 0 { return in_order(run, direction) }
      }

      none
    }
  }
}

fn Pick.direction(self) -> Direction {
  match self {
    :edge(direction) | :nth_day(_, _, direction) | :nth_period(_, _, direction) => direction
    :run(_, _, direction) => direction
  }
}

// A range may have just one day, so the days alone don't say which it is.
pub data Extent { days: List<Day>, is_range: Bool }

fn Extent.leave(self, direction: Direction, edit assumed: Set<Assumption>) -> Day {
  day = edge(@days, direction)
  if @is_range { assumed.add(:counted_from(day.date())) }
  day
}

fn View.apply(self, clause: Clause, extent: Extent, edit assumed: Set<Assumption>) -> Extent
    fails NoAnswer {
  match clause {
    :away(distance) => {
      start = extent.leave(distance.direction(), edit assumed)
      Extent { days: [@travel(distance, start, edit assumed)], is_range: false }
    }
    :period_beside(period, direction) => {
      start = extent.leave(direction, edit assumed)
      assumed.extend(@conventions(period))
      Extent { days: @period_beside(period, [start], direction), is_range: true }
    }
    :period_of(period) => {
      whole = @period_of(period, extent.days[0])
      if not whole.has(edge(extent.days, :future)) { fail :spans_several(period, extent.days) }
      assumed.extend(@conventions(period))
      Extent { days: whole, is_range: true }
    }
    :select(pick) => {
      days = @select(pick, extent.days, edit assumed) else fail :missing_from(extent.days)
      Extent { days, is_range: pick is :nth_period(_, _, _) | :run(_, _, _) }
    }
  }
}

// The days that a base stands for, before any selection that it implies.
fn View.locate(self, base: Base, allows_today: Bool, edit assumed: Set<Assumption>) -> List<Day> {
  today = @today
  match base {
    :today => [today]
    :day_beside(direction) => [today.step(direction)]
    :from_today(distance) => [@travel(distance, today, edit assumed)]
    :iso_date(year, month, day) => [Day.within_month(year, month, day)]
    :year(year) => @period_of(:year, Day { year, month: 1, day: 1 })
    :month_of_year(month, year) | :day_of_month(_, month, some(year)) =>
      @period_of(:month, Day { year, month, day: 1 })
    :quarter_of_year(quarter, year) =>
      @period_of(:quarter, Day { year, month: 3 * quarter, day: 1 })
    :day_of_month(_, month, none) => @find(:month(month), @preference, allows_today)
    :day_alone(_) => @unnamed(:month, allows_today)
    :part_of_unnamed(_, period) => @unnamed(period, allows_today)
    :this(period) => @period_of(period, today)
    :beside(direction, period) => @period_beside(period, [today], direction)
    :name(name) => @find(name, @preference, allows_today)
    :this_name(name) => {
      period: Period = if name is :weekday(_) { :week } else { :year }
      @period_of(period, today).filter(day => name.fits(day))
    }
    :name_beside(direction, name) => @find(name, direction, allows_today: false)
    :rolling(direction, n, measure) => {
      distance: Distance = match measure {
        :days => :days(n, :day, direction)
        :business_days => :days(n, :business_day, direction)
        :periods(period) => :periods(n, period, direction)
      }

      end = @travel(distance, today, edit assumed)
      var run: List<Day> = [today]
      while edge(run, :future) != end { run.push(edge(run, :future).step(direction)) }
      in_order(run[1..], direction)
    }
    :to_date(period) => @period_of(period, today).filter(day => day.date() <= today.date())
  }
}

fn View.unnamed(self, period: Period, allows_today: Bool) -> List<Day> {
  current = @period_of(period, @today)
  if allows_today { current } else { @period_beside(period, current, @preference) }
}

fn Base.is_range(self) -> Bool {
  self is not :today | :day_beside(_) | :from_today(_) | :iso_date(_, _, _)
    and self is not :name(:weekday(_)) | :this_name(:weekday(_)) | :name_beside(_, :weekday(_))
}

fn Base.is_open(self) -> Bool {
  self is :name(_) | :day_of_month(_, _, none) | :day_alone(_) | :part_of_unnamed(_, _)
}

// What a base's words assume, whatever day it is.
fn View.guesses(self, base: Base) -> List<Assumption> {
  var guesses = List<Assumption>()
  if base.is_open() { guesses.push(:preferred(@preference)) }
  if base is :name_beside(direction, _) { guesses.push(:took_nearest(direction)) }
  if base is :rolling(_, _, _) { guesses.push(:rolling_range_omits_today) }
  if base is :this_name(:weekday(_)) {
    guesses += [:took_from_current(:week)] + @conventions(:week)
  }

  if base is :this_name(:month(_) | :quarter(_)) { guesses.push(:took_from_current(:year)) }
  if base is :this(period) | :beside(_, period) | :to_date(period) | :part_of_unnamed(_, period) {
    guesses += @conventions(period)
  }

  names_a_quarter = base is :quarter_of_year(_, _)
    or base is :name(:quarter(_)) | :this_name(:quarter(_)) | :name_beside(_, :quarter(_))
  if names_a_quarter { guesses += @conventions(:quarter) }
  guesses
}

// The same pick with a position that's one less, if there is one.
fn Pick.one_fewer(self) -> Pick? {
  match self {
    :nth_day(n, kind, direction) if n > 1 => :nth_day(n - 1, kind, direction)
    :nth_period(n, period, direction) if n > 1 => :nth_period(n - 1, period, direction)
    :run(n, unit, direction) if n > 1 => :run(n - 1, unit, direction)
    else => none
  }
}

// Whether a selection is on the wrong side of today. One that's missing is if the one before it is.
fn View.misses(self, pick: Pick, days: [Day], edit assumed: Set<Assumption>) -> Bool {
  found = @select(pick, days, edit assumed) else {
    fewer = pick.one_fewer() else return false
    return pick.direction() != @preference and @misses(fewer, days, edit assumed)
  }

  match @preference {
    :past => found[0].date() > @today.date()
    :future => edge(found, :future).date() < @today.date()
  }
}

fn View.attempt(self, phrase: Phrase, allows_today: Bool, edit assumed: Set<Assumption>) -> Extent {
  assumed.extend(@guesses(phrase.base))
  days = @locate(phrase.base, allows_today, edit assumed)
  var extent = Extent { days, is_range: phrase.base.is_range() }

  // A name that holds today gives way to the next one if a selection from it would miss.
  var may_give_way = allows_today and phrase.base.is_open()
  for clause in phrase.all_clauses() {
    only_renames = clause is :period_of(period)
      and period != :week
      and @period_of(period, extent.days[0]) == extent.days
    if clause is not :select(_) and not only_renames { may_give_way = false }
    if may_give_way and clause is :select(pick) and @misses(pick, extent.days, edit assumed) {
      fail GivesWay {}
    }

    extent = @apply(clause, extent, edit assumed)
  }

  extent
}

fn View.gives_way(self, phrase: Phrase) -> Bool {
  var unused = Set<Assumption>()
  _ = @attempt(phrase, allows_today: true, edit unused) catch failure {
    return failure is GivesWay(_)
  }

  false
}

fn View.as_preferred(self, phrase: Phrase, edit assumed: Set<Assumption>) -> Extent fails NoAnswer {
  @attempt(phrase, allows_today: true, edit assumed) catch GivesWay(_) {
    // What the first attempt skipped is only worth listing if it's the reason for a second.
    skipped = @holidays.filter(day => assumed.has(:skipped_holiday(day.date())))
    one_matters = skipped.any(holiday => {
      not View { ..self, holidays: @holidays.filter(day => day != holiday) }.gives_way(phrase)
    })

    if View { ..self, holidays: [] }.gives_way(phrase) and not one_matters { assumed.clear() }
    assumed.retain(assumption => assumption is :skipped_holiday(_))
    @attempt(phrase, allows_today: false, edit assumed) catch GivesWay(_) {
      panic("it gave way twice")
    }
  }
}

// Gives the range that has today in it, if `find` only does with the other preference. The holidays
// of the range that isn't given go in `dropped`.
fn View.choose(
  self,
  edit assumed: Set<Assumption>,
  edit dropped: List<Day>,
  find: fn(View, edit Set<Assumption>) -> List<Day> fails NoAnswer,
) -> List<Day> fails NoAnswer {
  other = View { ..self, preference: if @preference == :past { :future } else { :past } }
  var my_list = Set<Assumption>(), other_list = Set<Assumption>()
  my_days = find(self, edit my_list) catch reason {
    assumed.add_all(my_list)
    fail reason
  }

  other_days = find(other, edit other_list) catch _ { [] }
  is_turned = other_days.has(@today) and not my_days.has(@today)
  for assumption in if is_turned { other_list } else { my_list } {
    assumed.add(if assumption is :preferred(_) { :preferred(@preference) } else { assumption })
  }

  not_given = if is_turned { my_list } else { other_list }
  dropped = @holidays.filter(day => not_given.has(:skipped_holiday(day.date())))
  if is_turned { other_days } else { my_days }
}

// The holidays of the range that isn't given are listed if they, or one of them, decided that.
pub fn View.keep_under_way(
  self,
  edit assumed: Set<Assumption>,
  find: fn(View, edit Set<Assumption>) -> List<Day> fails NoAnswer,
) -> List<Day> fails NoAnswer {
  var used = Set<Assumption>(), dropped = List<Day>()
  days = @choose(edit used, edit dropped, find) catch reason {
    assumed.add_all(used)
    fail reason
  }

  assumed.add_all(used)
  listed = @holidays.filter(day => used.has(:skipped_holiday(day.date())))
  unlisted = dropped.filter(day => not listed.has(day))
  for holidays in [listed] + unlisted.map(holiday => @holidays.filter(day => day != holiday)) {
    var unused = List<Day>()
    if (View { ..self, holidays }.choose(edit used, edit unused, find) catch _ { [] }) != days {
      assumed.extend(unlisted.map(day => Assumption.skipped_holiday(day.date())))
    }
  }

  days
}

// How many clauses it takes to say "the week of" a day whose month or year the preference chooses.
fn Phrase.clauses_to_open_week(self) -> Int? {
  if not @base.is_open() or @base is :name(:weekday(_)) | :part_of_unnamed(_, :week) { return none }

  for index, clause in @clauses {
    // Of what's open here, only a day isn't a whole period.
    whole = Phrase { ..self, clauses: @clauses[..index] }.whole()
    match clause {
      :select(_) => {}
      :period_of(:week) if whole is none => return index + 1
      :period_of(period) if period != :week and whole == period => {}
      else => return none
    }
  }

  none
}

pub fn View.meaning(self, phrase: Phrase, edit assumed: Set<Assumption>) -> Extent fails NoAnswer {
  size = phrase.clauses_to_open_week() else return @as_preferred(phrase, edit assumed)
  week = Phrase { ..phrase, clauses: phrase.clauses[..size] }
  days = @keep_under_way(edit assumed, (view, edit used) => view.as_preferred(week, edit used).days)
  var extent = Extent { days, is_range: true }
  for clause in phrase.clauses[size..] { extent = @apply(clause, extent, edit assumed) }
  extent
}

pub fn expect_error(expression: Expression, context: Context, reason: NoAnswer) {
  match reason {
    :missing_from(searched) => {
      expect datephrase.evaluate(expression, context) fails :no_such_selection(_, range)
        and range == range_of(searched)
    }
    :spans_several(period, spanned) => {
      expect datephrase.evaluate(expression, context) fails error
        and error == :not_within_one(period, range_of(spanned))
    }
  }
}

fn expect_agreement(phrase: Phrase, office: Office) {
  if is_refused(phrase) {
    expect datephrase.parse(phrase.words()) fails error and error.reason == :unexpected_word
    return
  }

  expression = datephrase.parse(phrase.words())
  context = office.context()
  var assumed = Set<Assumption>()
  extent = view_from(office).meaning(phrase, edit assumed) catch reason {
    expect_error(expression, context, reason)
    return
  }

  answer = datephrase.evaluate(expression, context)
  expect answer.when.days() == range_of(extent.days)
  expect (answer.when is :range(_)) == extent.is_range
  expect Set.of(answer.assumptions) == assumed
  expect answer.assumptions.size == assumed.size
}

test "the package agrees with the model" (phrase: Phrase, office: Office) {
  // Each shorter phrase is tried too, so that an outer clause can't hide an inner one's mistake.
  for size in 0..=phrase.clauses.size {
    expect_agreement(Phrase { ..phrase, clauses: phrase.clauses[..size] }, office)
  }
}

// Few generated selections of a month, quarter or year have a range that's long enough.
test "a period that's counted in a ragged range agrees with the model" (
  length: Position,
  office: Office,
) {
  for direction in Direction.all {
    ranges: List<Base> = [
      :to_date(:year),
      :rolling(direction, length, :periods(:quarter)),
      :part_of_unnamed(:run(length, :week, direction), :year),
    ]

    for base in ranges {
      for period in Period.all {
        for counted_toward in Direction.all {
          for n in 1..=2 {
            clauses: List<Clause> = [:select(:nth_period(n, period, counted_toward))]
            expect_agreement(Phrase { base, clauses }, office)
          }
        }
      }
    }
  }
}

test "the week of a borderline selection is the model's on every day of a month" {
  month = each(2, 5, 6)
  for phrase in borderline_weeks() {
    for office in offices_throughout(2027, month) { expect_agreement(phrase, office) }
  }
}

test "the preference picks the model's month on every day of months of each length" {
  (year, month) = each((2027, 2), (2028, 2), (2027, 4), (2027, 12))
  for phrase in borderline_phrases() {
    for office in offices_throughout(year, month) { expect_agreement(phrase, office) }
  }
}

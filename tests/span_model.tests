// Compares spans with a slow model, which goes by the words of each side and never sees a tree.

import datephrase { Assumption, Direction, Edge, Period, Range, evaluate, parse }
import ./borderline { borderline_spans, related_sides }
import ./calendar { Day, Office, offices_throughout }
import ./model { NoAnswer, View, edge, expect_error, view_from }
import ./phrases { Base, Name, Phrase, Pick }
import ./refusal_rules { span_words }

// What a side's words say. `whole` is the kind of period that it is, if it's one, and `places` has
// the picks that lead to it from each kind of period that it's placed in.
data Wording {
  whole: Period? = none,
  open: Period? = none,
  places: Map<Period, List<Pick>> = Map(),
}

fn wording_of_name(name: Name, is_open: Bool) -> Wording {
  (whole, cycle, pick): (Period?, Period, Pick) = match name {
    :weekday(weekday) => (none, :week, :nth_day(1, :weekday(weekday), :future))
    :month(month) => (:month, :year, :nth_period(month, :month, :future))
    :quarter(quarter) => (:quarter, :year, :nth_period(quarter, :quarter, :future))
  }

  var wording = Wording { whole, open: if is_open { cycle } else { none } }
  wording.places[cycle] = [pick]
  wording
}

// The wording of a base, before any selection that it implies.
fn wording_of_base(base: Base) -> Wording {
  match base {
    :today | :day_beside(_) | :from_today(_) | :rolling(_, _, _) | :to_date(_) => Wording {}
    :year(_) => Wording { whole: :year }
    :this(period) | :beside(_, period) => Wording { whole: period }
    :day_alone(_) => Wording { whole: :month, open: :month }
    :part_of_unnamed(_, period) => Wording { whole: period, open: period }
    :name(name) => wording_of_name(name, is_open: true)
    :this_name(name) | :name_beside(_, name) => wording_of_name(name, is_open: false)
    :month_of_year(month, _) => wording_of_name(:month(month), is_open: false)
    :quarter_of_year(quarter, _) => wording_of_name(:quarter(quarter), is_open: false)
    :day_of_month(_, month, year) => wording_of_name(:month(month), is_open: year is none)
    :iso_date(year, month, day) => {
      var wording = wording_of_name(:month(month), is_open: false)
      wording.select(:nth_day(Day.within_month(year, month, day).day, :day, :future))
      wording
    }
  }
}

fn Wording.select(edit self, pick: Pick) {
  counted: Pick = match pick {
    :edge(direction) => :nth_day(1, :day, direction)
    :run(1, :week, direction) => :nth_period(1, :week, direction)
    else => pick
  }

  if @whole is some(period) { @places[period] = [] }
  for period in @places.keys() { @places.get_or_insert(period, []).push(counted) }
  @whole = pick.whole()
}

fn wording_of(phrase: Phrase) -> Wording {
  var wording = wording_of_base(phrase.base)
  for clause in phrase.all_clauses() {
    match clause {
      :select(pick) => wording.select(pick)
      // "The month of March" is March.
      :period_of(period) if period != :week and wording.whole == period => {}
      :period_of(period) | :period_beside(period, _) => wording = Wording { whole: period }
      :away(_) => wording = Wording {}
    }
  }

  wording
}

fn could_follow(side: Phrase, other: Phrase) -> Bool {
  wording_of(side).open is some(period) and wording_of(other).places.has(period)
}

fn names_same_place(side: Phrase, other: Phrase) -> Bool {
  wording_of(side).open is some(period)
    and wording_of(side).places.get(period) == wording_of(other).places.get(period)
}

// Whether a side is today, yesterday or tomorrow, which "1 day ago" and the like are too.
fn is_beside_today(side: Phrase) -> Bool {
  match side.clauses {
    [] => side.base is :today | :day_beside(_) | :from_today(:days(1, :day, _))
    [:away(:days(1, :day, _))] => side.base is :today
    else => false
  }
}

// Evaluates a side, and lists `choice` in place of the preference that it was given.
fn days_of(side: Phrase, view: View, choice: Assumption, edit assumed: Set<Assumption>) -> List<Day>
    fails NoAnswer {
  var used = Set<Assumption>()
  days = view.meaning(side, edit used).days catch reason {
    assumed.add_all(used)
    fail reason
  }

  if used.has(:preferred(view.preference)) { assumed.add(choice) }
  assumed.add_all(used.filter(assumption => assumption != :preferred(view.preference)))
  days
}

// Returns the days of each side.
fn sides_of(
  start: Phrase,
  end: Phrase,
  view: View,
  edit assumed: Set<Assumption>,
) -> (List<Day>, List<Day>) fails NoAnswer {
  if is_beside_today(start) or is_beside_today(end) {
    return (
      days_of(
        start,
        View { ..view, preference: :past },
        :side_looked_from_today(:start),
        edit assumed,
      ),
      days_of(
        end,
        View { ..view, preference: :future },
        :side_looked_from_today(:end),
        edit assumed,
      ),
    )
  }

  mine = Assumption.preferred(view.preference)
  if could_follow(start, end) and (view.preference == :future or not could_follow(end, start)) {
    lead = days_of(end, view, mine, edit assumed)
    return (follow(start, :start, end, lead, view, edit assumed), lead)
  }

  lead = days_of(start, view, mine, edit assumed)
  if could_follow(end, start) {
    return (lead, follow(end, :end, start, lead, view, edit assumed))
  }

  (lead, days_of(end, view, mine, edit assumed))
}

fn follow(
  side: Phrase,
  role: Edge,
  other: Phrase,
  lead: [Day],
  view: View,
  edit assumed: Set<Assumption>,
) -> List<Day> fails NoAnswer {
  (preference, back): (Direction, Direction) = if role == :start {
    (:past, :future)
  } else {
    (:future, :past)
  }

  from_lead = View { ..view, today: edge(lead, back), preference }
  days = days_of(side, from_lead, :side_followed(role), edit assumed)
  if days != lead or not names_same_place(side, other) { return days }

  beyond_lead = View { ..from_lead, today: edge(lead, preference).step(preference) }
  days_of(side, beyond_lead, :side_followed(role), edit assumed)
}

// Returns the span's first day and its last.
fn ends_of(start: Phrase, end: Phrase, view: View, edit assumed: Set<Assumption>) -> (Day, Day)
    fails NoAnswer {
  if could_follow(start, end) == could_follow(end, start) {
    (start_days, end_days) = sides_of(start, end, view, edit assumed)
    return (edge(start_days, :past), edge(end_days, :future))
  }

  // A side that follows the other never makes the span run backward.
  span = view.keep_under_way(edit assumed, (settings, edit used) => {
    (start_days, end_days) = sides_of(start, end, settings, edit used)
    var days: List<Day> = [edge(start_days, :past)]
    while edge(days, :future) != edge(end_days, :future) {
      days.push(edge(days, :future).step(:future))
    }

    days
  })

  (edge(span, :past), edge(span, :future))
}

fn expect_agreement(start: Phrase, end: Phrase, office: Office) {
  expression = parse(span_words(start, end) else return)
  context = office.context()
  view = view_from(office)
  var assumed: Set<Assumption> = Set.of([:span_includes_both_ends])
  (first_day, last_day) = ends_of(start, end, view, edit assumed) catch reason {
    expect_error(expression, context, reason)
    return
  }

  (first, last) = (first_day.date(), last_day.date())
  if first > last {
    expect evaluate(expression, context) fails error and error == :runs_backward(first, last)
    return
  }

  answer = evaluate(expression, context)
  expect answer.when == :range(Range { first, last })
  expect Set.of(answer.assumptions) == assumed
  expect answer.assumptions.size == assumed.size
}

test "spans agree with the model" (start: Phrase, end: Phrase, office: Office) {
  // Shorter sides are tried too, since an outer offset keeps a side from following or leading.
  for start_size in 0..=start.clauses.size {
    for end_size in 0..=end.clauses.size {
      expect_agreement(
        Phrase { ..start, clauses: start.clauses[..start_size] },
        Phrase { ..end, clauses: end.clauses[..end_size] },
        office,
      )
    }
  }
}

test "a span from a phrase to itself agrees with the model" (side: Phrase, office: Office) {
  for size in 0..=side.clauses.size {
    shorter = Phrase { ..side, clauses: side.clauses[..size] }
    expect_agreement(shorter, shorter, office)
  }
}

test "sides that follow and meet each other agree with the model" {
  day = each(1, 10, 16, 30, 31)
  sides = related_sides()
  for office in offices_throughout(2027, 5).filter(office => office.day == day) {
    for start in sides {
      for end in sides { expect_agreement(start, end, office) }
    }
  }
}

test "spans that a holiday may move onto today agree with the model on every day of a month" {
  for (start, end) in borderline_spans() {
    for office in offices_throughout(2027, 5) { expect_agreement(start, end, office) }
  }
}

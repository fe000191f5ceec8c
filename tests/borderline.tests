// Phrases that were picked by hand, because generated ones seldom come so near a rule's edge.

import datephrase { Direction, Period }
import ./phrases { Base, Phrase, Pick }

// Phrases that leave their period to the preference, and select near its ends or just past them.
pub fn borderline_phrases() -> List<Phrase> {
  var bases: List<Base> = [:day_of_month(29, 2, none), :day_of_month(31, 4, none)]
  for n in 28..=32 { bases.push(:day_alone(n)) }
  for direction in Direction.all {
    picks: List<(Pick, Period)> = [
      (:edge(direction), :week),
      (:nth_day(1, :business_day, direction), :week),
      (:nth_day(5, :business_day, direction), :week),
      (:nth_day(31, :day, direction), :month),
      (:nth_day(5, :weekday(:friday), direction), :month),
      (:nth_day(1, :business_day, direction), :month),
      (:nth_day(20, :business_day, direction), :month),
      (:nth_day(22, :business_day, direction), :month),
      (:nth_period(4, :week, direction), :month),
      (:nth_period(5, :week, direction), :month),
      (:nth_period(4, :month, direction), :quarter),
      (:nth_period(2, :month, direction), :quarter),
      (:run(10, :day, direction), :month),
      (:run(30, :day, direction), :month),
      (:run(5, :business_day, direction), :week),
      (:run(3, :business_day, direction), :month),
      (:run(22, :business_day, direction), :month),
      (:run(5, :week, direction), :month),
    ]

    for (pick, period) in picks { bases.push(:part_of_unnamed(pick, period)) }
  }

  var phrases = bases.map(base => Phrase { base })
  for direction in Direction.all {
    phrases.push(Phrase {
      base: :name(:month(2)),
      clauses: [:period_of(:month), :select(:nth_day(2, :weekday(:friday), direction))],
    })

    phrases.push(Phrase {
      base: :part_of_unnamed(:nth_period(2, :week, :future), :month),
      clauses: [:select(:nth_day(5, :business_day, direction))],
    })

    // Holidays move this run one way, and the day that's selected from it the other.
    opposite: Direction = if direction == :past { :future } else { :past }
    phrases.push(Phrase {
      base: :part_of_unnamed(:run(10, :business_day, direction), :month),
      clauses: [:select(:run(12, :day, direction)), :select(:nth_day(3, :business_day, opposite))],
    })
  }

  phrases
}

// "The week of" each of those, and of days whose quarter or year is left to the preference.
pub fn borderline_weeks() -> List<Phrase> {
  bases: List<Base> = [
    :day_of_month(12, 5, none),
    :day_of_month(31, 5, none),
    :part_of_unnamed(:edge(:future), :quarter),
    :part_of_unnamed(:nth_day(30, :business_day, :future), :quarter),
  ]

  (borderline_phrases() + bases.map(base => Phrase { base })).map(day => {
    Phrase { ..day, clauses: day.clauses + [:period_of(:week)] }
  })
}

// Sides that leave each kind of period open or are placed in it, many of them at the same place in
// May 2027. Two generated phrases seldom follow each other, and hardly ever meet.
pub fn related_sides() -> List<Phrase> {
  last_workday = Pick.nth_day(1, :business_day, :past)
  bases: List<Base> = [
    :today,
    :day_beside(:past),
    :day_beside(:future),
    :name(:weekday(:monday)),
    :name(:weekday(:sunday)),
    :name_beside(:future, :weekday(:monday)),
    :name(:month(5)),
    :name(:quarter(2)),
    :month_of_year(5, 2027),
    :quarter_of_year(2, 2027),
    :beside(:future, :month),
    :iso_date(2027, 5, 31),
    :day_of_month(3, 5, none),
    :day_of_month(31, 5, none),
    :day_of_month(29, 2, none),
    :day_alone(10),
    :day_alone(31),
    :part_of_unnamed(:edge(:past), :week),
    :part_of_unnamed(:edge(:past), :month),
    :part_of_unnamed(:edge(:past), :quarter),
    :part_of_unnamed(last_workday, :month),
    :part_of_unnamed(:nth_period(2, :week, :future), :month),
    :part_of_unnamed(:nth_period(5, :month, :future), :year),
    :part_of_unnamed(:run(10, :day, :future), :month),
    :part_of_unnamed(:run(3, :business_day, :past), :month),
  ]

  bases.map(base => Phrase { base }) + [
    Phrase { base: :this(:week), clauses: [:select(:nth_day(1, :weekday(:monday), :future))] },
    Phrase { base: :this(:month), clauses: [:select(last_workday)] },
    Phrase {
      base: :this(:month),
      clauses: [:select(:run(10, :day, :future)), :select(:edge(:past))],
    },
    Phrase { base: :name(:quarter(2)), clauses: [:period_of(:quarter), :select(:edge(:past))] },
    Phrase { base: :name(:weekday(:monday)), clauses: [:away(:days(2, :business_day, :past))] },
    Phrase { base: :day_alone(10), clauses: [:period_of(:week), :select(:edge(:past))] },
  ]
}

// Spans in which only one side can follow, and which a holiday may move onto today in May 2027.
pub fn borderline_spans() -> List<(Phrase, Phrase)> {
  picks: List<Pick> = [
    :nth_day(1, :business_day, :future),
    :nth_day(8, :business_day, :future),
    :nth_day(21, :business_day, :future),
    :nth_day(1, :business_day, :past),
    :run(10, :business_day, :future),
  ]

  picks.flat_map(pick => {
    in_any_month = Phrase { base: :part_of_unnamed(pick, :month) }
    in_may = Phrase { base: :name(:month(5)), clauses: [:select(pick)] }
    in_its_week = Phrase { ..in_any_month, clauses: [:period_of(:week), :select(:edge(:past))] }
    [
      (Phrase { base: :day_of_month(4, 5, none) }, in_any_month),
      (in_any_month, Phrase { base: :day_of_month(20, 5, none) }),
      (in_may, Phrase { base: :day_alone(15) }),
      (in_its_week, Phrase { base: :name(:weekday(:friday)) }),
    ]
  })
}

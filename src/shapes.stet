// What a tree's shape says, whatever day it is, in the terms that claims use. None of this is
// compiled.

import ./counting { Count }
import ./expression { Expression, calendar_period }
import ./offsets { Distance }
import ./periods { Period }
import ./selections { Selection, Unit }

pub spec fn is_left_open(expression: Expression) -> Bool {
  if expression is :selection(_, inner) {
    is_left_open(inner)
  } else {
    expression is :anchor(:open(_))
  }
}

// Whether it's "the week of" a day whose month, quarter or year is left open.
pub spec fn is_open_week(expression: Expression) -> Bool {
  expression is :offset(offset, :selection(selection, range))
    and offset == :to_period(:this, :week)
    and selection.unit is :day(_)
    and period_left_open(range) is some(period)
    and period != :week
}

// Whether a side is today, yesterday or tomorrow.
pub spec fn is_near_today(side: Expression) -> Bool {
  match side {
    :offset(:by(Distance { amount, unit, .. }), inner) =>
      amount == 1 and unit == :day(:calendar) and inner is :anchor(:today)
    else => side is :anchor(:today)
  }
}

pub spec fn may_follow(side: Expression, other: Expression) -> Bool {
  period_left_open(side) is some(period) and place(other, period) is not none
}

pub spec fn is_same_place(side: Expression, other: Expression) -> Bool {
  period_left_open(side) is some(period) and place(side, period) == place(other, period)
}

pub spec fn period_left_open(side: Expression) -> Period? {
  claim (result is not none) == is_left_open(side)

  match side {
    :anchor(:open(:weekday(_))) => :week
    :anchor(:open(:month(_) | :quarter(_))) => :year
    :anchor(:open(:any(period))) => period
    :selection(_, inner) => period_left_open(inner)
    else => none
  }
}

// The selections that lead to a side from a period of this kind, if it's placed in one.
pub spec fn place(side: Expression, period: Period) -> [Selection]? {
  match (side, period) {
    (:selection(selection, inner), _) => if counts_as(inner, period) {
      [selection]
    } else {
      (try place(inner, period)) + [selection]
    }
    (:anchor(:date(date)), :month) => [counted(date.day, :day(:calendar))]
    (:anchor(:date(date)), :year) => [
      counted(date.month, :period(:month)),
      counted(date.day, :day(:calendar)),
    ]
    (:anchor(:open(name) | :named(_, name)), _) => match (name, period) {
      (:weekday(weekday), :week) => [counted(1, :day(:weekday(weekday)))]
      (:month(month), :year) => [counted(month, :period(:month))]
      (:quarter(quarter), :year) => [counted(quarter, :period(:quarter))]
      else => none
    }
    else => none
  }
}

spec fn counts_as(range: Expression, period: Period) -> Bool {
  calendar_period(range) == period
    or period == :week
      and range is :selection(selection, _)
      and selection.unit is :period(:week) | :run(_)
}

spec fn counted(position: Count, unit: Unit) -> Selection {
  Selection { position, unit, counted_from: :start }
}

// What the wording of a span's side says, whatever day it is.

import ./anchors { Anchor }
import ./context { Direction }
import ./counting { Count, Edge }
import ./expression { Expression, max_levels, calendar_period }
import ./offsets { Distance }
import ./periods { Period }
import ./selections { Selection, Unit }
import ./shapes { is_same_place, may_follow, period_left_open, place }

// Whether a side is today, yesterday or tomorrow.
pub fn is_beside_today(side: Expression) -> Bool {
  side is :anchor(:today)
    or side is :offset(:by(Distance { amount: 1, unit: :day(:calendar), .. }), :anchor(:today))
}

// Returns which side follows the other, if either does.
pub fn follower(start: Expression, end: Expression, preference: Direction) -> Edge? {
  proved require start.levels() <= max_levels and end.levels() <= max_levels

  match (could_follow(start, end), could_follow(end, start)) {
    // The preference then settles the side that faces it, so a span that's under way is kept.
    (true, true) => if preference == :future { :start } else { :end }
    (true, false) => :start
    (false, true) => :end
    (false, false) => none
  }
}

pub fn could_follow(side: Expression, other: Expression) -> Bool {
  proved require side.levels() <= max_levels and other.levels() <= max_levels
  claim result == may_follow(side, other)

  open_period(side) is some(period) and place_in(other, period) is not none
}

// Whether both sides name the same place in the period that `side` leaves open, as "June 15" and
// "the 15th" do. "June 30" and "month end" merely coincide.
pub fn names_same_place(side: Expression, other: Expression) -> Bool {
  proved require side.levels() <= max_levels and other.levels() <= max_levels
  claim result == is_same_place(side, other)

  open_period(side) is some(period) and place_in(side, period) == place_in(other, period)
}

// The kind of period that the preference would choose for a side, such as the month of "the 15th".
pub fn open_period(side: Expression) -> Period? {
  proved require side.levels() <= max_levels
  decreases side.levels()
  claim result == period_left_open(side)

  match side {
    :anchor(:open(name)) => name.cycle()
    :selection(_, inner) => open_period(inner)
    else => none
  }
}

// Returns the selections that lead to a side from a period of this kind, or none if it isn't placed
// in one. In a year, "2027-06-15" and "June 15" are both the sixth month's 15th day.
fn place_in(side: Expression, period: Period) -> List<Selection>? {
  proved require side.levels() <= max_levels
  decreases side.levels()
  claim result == place(side, period)
  claim if result is some(selections) { selections.size <= side.levels() + 1 }

  match side {
    :anchor(anchor) => anchor_place(anchor, period)
    :selection(selection, inner) if placing_period(inner) == period => [selection]
    :selection(selection, inner) => (try place_in(inner, period)) + [selection]
    :offset(_, _) | :span(_, _) => none
  }
}

// The kind of period that a selection from `range` is placed in. For this, any run counts as a
// week, as "the first week of March" does.
fn placing_period(range: Expression) -> Period? {
  if range is :selection(Selection { unit: :period(:week) | :run(_), .. }, _) { return :week }
  calendar_period(range)
}

fn anchor_place(anchor: Anchor, period: Period) -> List<Selection>? {
  match (anchor, period) {
    (:date(date), :month) => [nth(date.day, :day(:calendar))]
    (:date(date), :year) => [nth(date.month, :period(:month)), nth(date.day, :day(:calendar))]
    (:open(name) | :named(_, name), _) if name.cycle() == period => match name {
      :weekday(weekday) => [nth(1, :day(:weekday(weekday)))]
      :month(month) => [nth(month, :period(:month))]
      :quarter(quarter) => [nth(quarter, :period(:quarter))]
      :any(_) => none
    }
    else => none
  }
}

fn nth(position: Count, unit: Unit) -> Selection {
  Selection { position, unit, counted_from: :start }
}

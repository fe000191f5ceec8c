// What the wording of a span's side says, whatever day it is.

import ./context { Direction }
import ./counting { Edge }
import ./expression { Expression, max_levels, whole_period }
import ./offsets { Distance }
import ./periods { Period }

// Whether a side is today, yesterday or tomorrow.
pub fn is_beside_today(side: Expression) -> Bool {
  side is :anchor(:today)
    or side is :offset(:by(Distance { amount: 1, unit: :day(:calendar), .. }), :anchor(:today))
}

// Returns which side follows the other, if either does.
pub fn follower(start: Expression, end: Expression, preference: Direction) -> Edge? {
  proved require start.levels() <= max_levels and end.levels() <= max_levels

  match (could_follow(start, end), could_follow(end, start)) {
    // The preference then settles the side that faces it, so a span that's under way is kept.
    (true, true) => if preference == :future { :start } else { :end }
    (true, false) => :start
    (false, true) => :end
    (false, false) => none
  }
}

fn could_follow(side: Expression, other: Expression) -> Bool {
  proved require side.levels() <= max_levels and other.levels() <= max_levels

  open_period(side) is some(period) and is_placed_in(other, period)
}

// The kind of period that the preference would choose for a side, such as the month of "the 15th".
fn open_period(side: Expression) -> Period? {
  proved require side.levels() <= max_levels
  decreases side.levels()

  match side {
    :anchor(:open(name)) => name.cycle()
    :selection(_, inner) => open_period(inner)
    else => none
  }
}

fn is_placed_in(side: Expression, period: Period) -> Bool {
  proved require side.levels() <= max_levels
  decreases side.levels()

  match side {
    :anchor(:open(name) | :named(_, name)) => name is not :any(_) and name.cycle() == period
    :anchor(:date(_)) => period is :month | :year
    :selection(_, inner) => whole_period(inner) == period or is_placed_in(inner, period)
    else => false
  }
}

// What the wording of a span's side says, whatever day it is.

import ./expression { Expression }
import ./offsets { Distance }

// Whether a side is today, yesterday or tomorrow.
pub fn is_beside_today(side: Expression) -> Bool {
  side is :anchor(:today)
    or side is :offset(:by(Distance { amount: 1, unit: :day(:calendar), .. }), :anchor(:today))
}

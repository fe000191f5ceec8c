// Business days skip the caller's weekend and holidays, and nothing else. This is rule 2 of
// NOTES.md.

import /datephrase { Anchor, Context, Count, Direction, Distance, Expression, evaluate }
import /src/counting { days_left, is_nth_from, is_of_kind, tally }
import /src/expression { max_levels }

// "3 business days after X" is the third day after X's last that's neither a holiday nor a weekend
// in the caller's calendar. It fails only if the calendar has too few.
pub proof fn counts_business_days(
  amount: Count,
  direction: Direction,
  inner: Expression,
  context: Context,
) {
  require inner.levels() < max_levels and inner is not :span(_, _)

  spec tree = Expression.offset(:by(Distance { amount, unit: :day(:business), direction }), inner)

  claim if evaluate(inner, context) returns base {
    start = if direction == :past { base.when.days().first } else { base.when.days().last }
    if days_left(start, :business, direction, context) < amount {
      evaluate(tree, context) fails :outside_calendar | :no_business_days
    } else {
      evaluate(tree, context).when is :date(end)
        and is_nth_from(end, start, :business, amount, direction, context)
    }
  }
}

// "The last 5 business days" has exactly five, starts on one, and ends yesterday.
pub proof fn spans_business_days(amount: Count, direction: Direction, context: Context) {
  spec today = context.today.day_number()
  spec anchor = Anchor.rolling(direction, amount, :day(:business))

  claim if evaluate(:anchor(anchor), context) returns answer {
    range = answer.when.days()
    tally(:business, range.first.day_number(), range.last.day_number(), context) == amount
      and match direction {
        :past =>
          range.last.day_number() == today - 1 and is_of_kind(range.first, :business, context)
        :future =>
          range.first.day_number() == today + 1 and is_of_kind(range.last, :business, context)
      }
  }

  // The range starts next to today, and ends where the count does.
  prove if anchor.meaning(context, skips_current: false) returns when {
    range = when.days()
    match direction {
      :past => range.last.day_number() == today - 1
        and is_nth_from(range.first, context.today, :business, amount, :past, context)
      :future => range.first.day_number() == today + 1
        and is_nth_from(range.last, context.today, :business, amount, :future, context)
    }
  }
}

import ./answer { Answer }
import ./evaluator { evaluate }
import ./grammar { parse }
import ./helpers { day, days, office }

fn span(start: Str, end: Str) -> Expression { :span(parse(start), parse(end)) }

test "a span runs from its first side's first day through its second side's last" {
  expect evaluate(span("last month", "next month"), office()) == Answer {
    when: :range(days("2026-12-01", "2027-02-28")),
    assumptions: [:span_includes_both_ends],
  }
}

test "a span that would run backward by one day is an error" {
  expect evaluate(span("today", "today"), office()).when == :range(days("2027-01-06", "2027-01-06"))
  expect evaluate(span("today", "yesterday"), office()) fails error
    and error == :runs_backward(day("2027-01-06"), day("2027-01-05"))
    and "{error}" == "the span would run backward, from 2027-01-06 to 2027-01-05"
}

test "a month that one side passes over takes none of the other side's assumptions with it" {
  expect evaluate(span("3 business days ago", "the first business day"), office()).assumptions == [
    :weekend_is([:saturday, :sunday]),
    :skipped_holiday(day("2027-01-01")),
    :preferred(:future),
    :span_includes_both_ends,
  ]
}

test "a span that's built into another tree is refused" {
  inner = span("today", "tomorrow")
  tree: Expression = each(
    Expression.span(inner, parse("next year")),
    Expression.span(parse("last year"), inner),
    Expression.offset(:to_period(:next, :week), inner),
  )

  expect evaluate(tree, office()) fails error
    and error == :nested_span
    and "{error}" == "a span can't be part of another expression"
}

test "a span is too deep if either side is" {
  var side = parse("today")
  for _ in 1..max_levels { side = :offset(:to_period(:this, :week), side) }
  expect evaluate(:span(side, parse("today")), office()) fails :too_deep
  expect evaluate(:span(parse("today"), side), office()) fails :too_deep
}

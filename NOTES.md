# Notes

## Open questions about the spec
- **Which days does rule 12 cover after "the week of"?** Those whose quarter is chosen are covered, as in "the week of quarter end", since that chooses the month too. An offset isn't, since it's never open, so on May 12 "the week of the day after May 10" is next year's if the future is preferred.
- **Is "2 days before the first business day to the last business day of Q3" refused?** Yes, at "to", though its first side isn't just an ordinal with no range. It would start in the wrong month too, and rule 10 covers longer phrases.

## Rules that must always hold
1. If I ask for a day that isn't there, such as a missing fifth Friday, I get an error, and never a day in another month. If it is there, I get that day.
2. Counting business days skips my weekends and my holidays, and nothing else.
3. A word that isn't understood is never ignored. The phrase is refused, and I'm shown that word.
4. A phrase that I store means the same when it's read back, and depends only on the date and calendar that I supply then.
5. If I prefer the future, "Friday" or "March 5" is never a day that has passed, and likewise for the past. Within a span, the rules for spans outrank this one.
6. Whenever an answer rests on a guess or on my calendar's settings, it says so.
7. Nothing that a person types crashes or hangs my program.
8. A span that I'm given includes both its ends, and never runs backward.
9. If each side of a span could follow the other, as in "Monday to Friday", the span is never wholly on the wrong side of today.
10. Every expression that I've stored keeps its answer and its assumptions, except as rule 12 needs, and to say that only whole months, quarters or years were counted. So does every phrase that was read before spans were, or has been since, unless README.md lists its wording as refused. Such a wording never gives me a date, even inside a longer phrase.
11. A run that I'm given has exactly as many days, business days or weeks as I asked for.
12. A range that's under way is never passed over for another month's or year's, if it's a span in which only one side can follow the other, or "the week of" a day whose month or year the preference chooses. But a missing day is still an error.

## Other rules
- The caller says which days are the weekend, and there's no default.
- The preference chooses what a phrase leaves open: which Friday, which March 5, which 15th. An offset is then counted from that choice, so "two days before Friday", said on a Thursday, is yesterday even if the future is preferred.
- "The 31st" and "February 29" don't look for a month that has one. If the nearest month in the preferred direction lacks the day, that's an error, as a missing fifth Friday is.
- A month that lacks the day is passed over only while it still has a day of that kind on the wrong side of today. With the past preferred, "the 31st" is March 31 on April 15, but an error on April 30. Likewise "the fifth Friday" is January 29 on February 15, 2027, but an error once February's last Friday has come.
- A month after January 31 is an offset, and not a missing selection. It gives the last day of February, and says so in the assumptions.
- "Friday", "March" and "March 5" follow the preference, and today counts as both past and future. So does a period with no name: with the future preferred, "the start of the month" is the coming 1st.
- "Next Friday" is the first Friday after today, and "last Friday" the latest one before it, whatever the week's start. "This Friday" is in the current week. Months and quarters go the same way, with "this March" in the current year.
- "Last week", "the last week" and "next month" are whole calendar periods. "The past week" and "the last 3 months" are counted from today, and leave today out. "Month to date" includes today.
- "The last business day", with nothing after it, is the latest one before today.
- Quarters start in January, April, July and October.
- "The first week of March" is March 1 to 7, and its last week is its last seven days. A part of a week doesn't count, so no month has a fifth week.
- An answer says that only whole months, quarters or years were counted if part of one was left out at the edge that's counted from. A part at the other edge isn't mentioned, and nor is one in a range that the preference passed over.
- "The month of March" is the same as "March", and likewise for a quarter or a year.
- "Friday of …" needs a week after it. For a longer range, the phrase has to say which Friday.
- "The 15th of …" needs a month after it, so "the 7th this week" and "the 15th of next quarter" are refused, unlike "the 15th day of next quarter". "The first of" a calendar week, quarter or year is its first day, but "the last week of June" and runs aren't calendar weeks.
- Nothing is selected from a distance in weeks, months, quarters or years, since that's one day. "The start of 2 months ago" is refused, and "the start of the month of 2 months ago" is that month's 1st.
- "The end of the week" is its last calendar day, and not its last business day.
- Where "from" is read, it means "after". It's read before "the last Friday of June", "the second to last day of June" and "June 30", none of which is worded as an end.
- An offset before a range is counted from its first day, and one after it from its last day.
- "A week after March 5" is a date, and "the week after March 5" is a whole week. "The 3 days before Friday" is refused, and not taken for one day.
- The day that business days are counted from is never counted itself, and may be a day off. An offset of zero stays on it.
- Holidays only affect business days. "The first Monday" may be a holiday.
- The assumptions list each holiday that a count skipped, unless it's on a weekend. Holidays in a period that the preference passed over are listed only if it wouldn't have been passed over without them all, or without one of them, as when "the last business day of the month" is next month's because today is a holiday.
- Where rule 12 has two ranges to choose from, the holidays of the one that isn't given are likewise listed only if the answer would be different without them all, or without one of them. But they're always listed if a side counts more than 366 business days or named weekdays, since trying each could take minutes.
- A number from 1000 to 9999 with no unit is a year. There are no two-digit years.
- "The second last month" and "the third last quarter" are refused, since they could be a day of that period or an earlier period.
- "The fourth last month" is the 4th of last month, as "the 15th last month" is the 15th. With a range after it, it's a numbered count, which needs no "of", so "the 5th last month last year" is last year's August.
- A numbered count from the end that has no range is incomplete if the phrase stops there. If another word follows, as in "the second to last day before May", that word doesn't fit.
- A plural needs a number before it, so "on Fridays" and "the last days of March" are refused.
- An unknown word is reported ahead of any other fault in the phrase.
- A period that reaches outside the years 0 to 9999 is an error, even if the day that's wanted from it doesn't.
- Counts have no limit of their own, so a hostile phrase may take a few seconds.

## Other rules for spans
- A side is open if the preference chooses its week ("Friday"), month ("the 15th", "month end"), quarter ("quarter end") or year ("March 5", "Q3"). An offset is never open.
- A side is placed in each kind of period that it's selected from, directly or not. A named weekday is placed in a week, a named month or quarter in a year, and a full date in a month and a year. "Next month" and offsets are placed in none.
- "The first Monday of June" is selected from a month, and isn't a named weekday, so it isn't placed in a week. In "the first Monday of June to Friday", Friday follows the preference, and in May the span runs backward.
- Two sides name the same place if they count to it in the same way from the period that's left open. "2027-06-15" and "the 15th" do, and so do "the third quarter of 2027" and "Q3". "June 30" and "month end" merely coincide, and so do "the last month of 2027" and "December".
- A side that goes one period further doesn't look for a month that has its day, so "January 31 to the 31st" is an error.
- "1 day ago" and "the day before today" count as yesterday, and "in 1 day" as tomorrow. No other offset does.
- Opposite today, yesterday or tomorrow, a side is still looked for from today. So on the 1st, "the start of the month to yesterday" runs backward.
- If the first side is a bare ordinal and the second starts by selecting a numbered or last unit other than "day", the joining word doesn't fit. A business day is such a unit. "The last Friday" with no range selects nothing, so "the 2nd to the last Friday" ends on the Friday before today.
- "The fourth Friday after June 1" starts by selecting a numbered unit, though it's stored as an offset. So "the second to the fourth Friday after June 1" is refused at "to".
- README.md's limit on an ordinal with no range needs a second side that counts in a range which it names, as "the 1st of next quarter" does. "The end of the year", "the start of next year", "the third quarter" and "the fourth Friday after June 1" don't.
- The "to" after a day of a named month joins sides, even before "last", as in "March 2nd to last Friday".
- "The 2nd to previous Friday" and "the 2nd to next Friday" are spans. With "of" or "in" after the unit, as in "the second to previous day of March", "previous" or "next" doesn't fit.
- A side may begin with "on" or "in", as it may alone, but a span may not. So "in the rest of the month" is refused.
- The today that "since" and "until" leave unsaid counts toward the limit on clauses.

## Other rules for runs
- A run is never cut short, and never spills out of its range. "The first 45 days of March" is an error, by rule 1.
- "Friday of" only takes a run that can't have two Fridays: up to 7 days, 1 week or 1 business day. So "Friday of the first 10 days of March" is refused.
- A period that's too short for a run is passed over only if the days that it could count are all on the wrong side of today. So on February 15, "the first 30 days of the month" is an error with either preference.
- A holiday between a run of business days and the edge that it's counted from was skipped, so it's listed.
- Only a run of weeks says that weeks are blocks of seven days.
- "The first 1 week of March" is the same as "the first week of March". Any other run names the same place only as a run of the same number and unit, so "the first 7 days" and "the first week" merely coincide.
- What's selected from a run of any length is placed in a week, as it is from "the first week of June". So in "the end of the first 10 days of June to Friday", Friday follows June 10.
- A bare ordinal can't be joined to a run, even one of days, so "the 2nd to the last 5 days of June" is refused at "to".
- A run isn't worded as an end, so "a week from the last 5 days of June" is read.

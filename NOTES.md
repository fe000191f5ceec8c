# Notes

## Open questions about the spec
- **Who says which days are the weekend?** The spec's list of what the caller supplies leaves the weekend out, but business days skip "the supplied weekends". So the caller supplies it, and there's no default.
- **What does the preference apply to?** It chooses what a phrase leaves open: which Friday, which March 5, which 15th. An offset is then counted from that choice, so "two days before Friday", said on a Thursday, is yesterday even if the future is preferred. Moving on to a later Friday would silently change the event that the person meant.
- **Should "the 31st" or "February 29" look for a month that has one?** No. If the nearest month in the preferred direction lacks the day, that's an error, as a missing fifth Friday is. But on April 15 with the past preferred, "the 31st" is March 31, just as "the 30th" is March 30. A month is passed over like that only while it still has a day of that kind on the wrong side of today, so on April 30 "the 31st" is an error, and so is "the fifth Friday" once the month's last Friday has come. The stricter reading is an error whenever the current month lacks the day.
- **Is a month after January 31 a missing selection?** No, it's an offset. It gives the last day of February, and says so in the assumptions.
- **May a hostile phrase take seconds?** It may: 28 offsets that each cross the calendar in business days take about 4 s. The alternatives are a limit on counts, which the spec doesn't give, or counting whole weeks at a time.

## Rules that must always hold
1. If I ask for a day that isn't there, such as a missing fifth Friday, I get an error, and never a day in another month. If it is there, I get that day.
2. Counting business days skips my weekends and my holidays, and nothing else.
3. A word that isn't understood is never ignored. The phrase is refused, and I'm shown that word.
4. A phrase that I store means the same when it's read back, and depends only on the date and calendar that I supply then.
5. If I prefer the future, "Friday" or "March 5" is never a day that has passed, and likewise for the past.
6. Whenever an answer rests on a guess or on my calendar's settings, it says so.
7. Nothing that a person types crashes or hangs my program.

## Other rules
- "Friday", "March" and "March 5" follow the preference, and today counts as both past and future. So does a period with no name: with the future preferred, "the start of the month" is the coming 1st.
- "Next Friday" is the first Friday after today, and "last Friday" the latest one before it, whatever the week's start. "This Friday" is in the current week. Months and quarters go the same way, with "this March" in the current year.
- "Last week", "the last week" and "next month" are whole calendar periods. "The past week" and "the last 3 months" are counted from today, and leave today out. "Month to date" includes today.
- "The last business day", with nothing after it, is the latest one before today.
- Quarters start in January, April, July and October.
- "The first week of March" is March 1 to 7, and its last week is its last seven days. A part of a week doesn't count, so no month has a fifth week.
- "The month of March" is the same as "March", and likewise for a quarter or a year.
- "Friday of …" needs a week after it. For a longer range, the phrase has to say which Friday.
- "The 15th of …" needs a month after it, so "the 7th this week" and "the 15th of next quarter" are refused, unlike "the 15th day of next quarter". "The first of" anything is its first day.
- Nothing is selected from a distance in weeks, months, quarters or years, since that's one day. "The start of 2 months ago" is refused, and "the start of the month of 2 months ago" is that month's 1st.
- "The end of the week" is its last calendar day, and not its last business day.
- Where "from" is read, it means "after". It's read before "the last Friday of June", "the second to last day of June" and "June 30", none of which is worded as an end.
- An offset before a range is counted from its first day, and one after it from its last day.
- "A week after March 5" is a date, and "the week after March 5" is a whole week. "The 3 days before Friday" is refused, and not taken for one day.
- The day that business days are counted from is never counted itself, and may be a day off. An offset of zero stays on it.
- Holidays only affect business days. "The first Monday" may be a holiday.
- The assumptions list each holiday that a count skipped, unless it's on a weekend. Holidays in a period that the preference passed over are listed only if it wouldn't have been passed over without them, as when "the last business day of the month" is next month's because today is a holiday.
- A number from 1000 to 9999 with no unit is a year. There are no two-digit years.
- "The second last month" and "the third last quarter" are refused, since they could be a day of that period or an earlier period.
- A numbered count from the end that has no range is incomplete if the phrase stops there. If another word follows, as in "the second to last day before May", that word doesn't fit.
- A plural needs a number before it, so "on Fridays" and "the last days of March" are refused.
- An unknown word is reported ahead of any other fault in the phrase.
- A period that reaches outside the years 0 to 9999 is an error, even if the day that's wanted from it doesn't.

# Notes

## Rules that must always hold
1. If I ask for a day that isn't there, such as a missing fifth Friday, I get an error, and never a day in another month. If it is there, I get that day.
2. Counting business days skips my weekends and my holidays, and nothing else.
3. A word that isn't understood is never ignored. The phrase is refused, and I'm shown that word.
4. An expression that I've stored keeps its meaning when it's read back, even by a later version that refuses its wording. Its answer and its assumptions depend only on the date and calendar that I supply then.
5. If I prefer the future, "Friday" or "March 5" is never a day that has passed, and likewise for the past. Within a span, the rules for spans outrank this one.
6. Whenever an answer rests on a guess or on my calendar's settings, it says so.
7. Nothing that a person types crashes or hangs my program.
8. A span that I'm given includes both its ends, and never runs backward.
9. If each side of a span could follow the other, as in "Monday to Friday", the span is never wholly on the wrong side of today.
10. A wording that README.md lists as refused never gives me a date, even inside a longer phrase.
11. A run that I'm given has exactly as many days, business days or weeks as I asked for.
12. A range that's under way is never passed over for another month's or year's, if it's a span in which only one side can follow the other, or "the week of" a day whose month or year the preference chooses. But a missing day is still an error.

## Other rules

### The preference
- The preference chooses a period with no name. With the future preferred, "the start of the month" is the coming 1st.
- An offset is counted from the preference's choice, so "two days before Friday", said on a Thursday, is yesterday even if the future is preferred.
- A period that lacks what's asked for is an error, and no other is searched for one that has it. It's passed over only if the count had already come to the wrong side of today, or for a run, if all the days that it could count are on that side. With the past preferred, "the 31st" is March 31 on April 15, but an error on April 30, and "the fifth Friday" is an error once February's last Friday has come. On February 15, "the first 30 days of the month" is an error with either preference.
- Rule 12 covers the week of a day whose quarter is chosen, as in "the week of quarter end", since that chooses the month too. It doesn't cover the week of an offset, so on May 12 "the week of the day after May 10" is next year's if the future is preferred.

### Names and periods
- "Next Friday" is the first Friday after today, and "last Friday" the latest one before it, whatever the week's start. Months and quarters go the same way.
- "Last week", "the last week" and "next month" are whole calendar periods. "The past week" and "the last 3 months" are counted from today, and leave today out. "Month to date" includes today.
- "The last business day", with nothing after it, is the latest one before today.
- Quarters start in January, April, July and October.
- "The month of March" is the same as "March", and likewise for a quarter or a year.
- A number from 1000 to 9999 with no unit is a year. There are no two-digit years.
- A period that reaches outside the years 0 to 9999 is an error, even if the day that's wanted from it doesn't.

### Selections
- "The first week of March" is March 1 to 7, and its last week is its last seven days. A part of a week doesn't count, so no month has a fifth week.
- "The end of the week" is its last calendar day, and not its last business day.
- Holidays only affect business days. "The first Monday" may be a holiday.
- "Friday of …" needs a week after it, or a run of up to 7 days, 1 week or 1 business day. For a longer range, the phrase has to say which Friday.
- "The 15th of …" needs a month after it, so "the 7th this week" and "the 15th of next quarter" are refused, unlike "the 15th day of next quarter". "The first of" a calendar week, quarter or year is its first day, but "the last week of June" and runs aren't calendar weeks.
- Nothing is selected from a distance in weeks, months, quarters or years, since that's one day. "The start of 2 months ago" is refused, and "the start of the month of 2 months ago" is that month's 1st.
- "The second last month" and "the third last quarter" are refused, since they could be a day of that period or an earlier period. "The fourth last month" is the 4th of last month, as "the 15th last month" is the 15th. With a range after it, it's a numbered count, which needs no "of", so "the 5th last month last year" is last year's August.

### Offsets
- An offset before a range is counted from its first day, and one after it from its last day.
- "A week after March 5" is a date, and "the week after March 5" is a whole week. "The 3 days before Friday" is refused, and not taken for one day.
- The day that business days are counted from is never counted itself, and may be a day off. An offset of zero stays on it.
- Where "from" is read, it means "after". It's read before "the last Friday of June", "the second to last day of June", "June 30" and "the last 5 days of June", none of which is worded as an end.

### Assumptions
- Each holiday that a count skipped is listed, unless it's on a weekend. That includes one between a run and the edge that it's counted from. The holidays of a period that was passed over, or of the range that rule 12 didn't give, are listed only if that choice would have been different without them all, or without one of them. Those of such a range are always listed if a side counts more than 366 business days or named weekdays, since trying each could take minutes.
- A month after January 31 is an offset, and not a missing selection, so the answer says that February's last day was used.
- An answer says that only whole months, quarters or years were counted if part of one was left out at the edge that's counted from. A part at the other edge isn't mentioned, and nor is one in a range that the preference passed over.
- A run says that weeks are blocks of seven days only if it's a run of weeks.

### Refusals
- An unknown word is reported ahead of any other fault in the phrase.
- A plural needs a number before it, so "on Fridays" and "the last days of March" are refused.
- A numbered count from the end that has no range is incomplete if the phrase stops there. If another word follows, as in "the second to last day before May", that word doesn't fit.

### The sides of a span
- A side is open if the preference chooses its week ("Friday"), month ("the 15th", "month end"), quarter ("quarter end") or year ("March 5", "Q3"). An offset is never open.
- A side is placed in each kind of period that it's selected from, directly or not, and a run of any length counts as a week for this. A named weekday is placed in a week, a named month or quarter in a year, and a full date in a month and a year. "Next month" and offsets are placed in none. So Friday follows June 10 in "the end of the first 10 days of June to Friday", but follows the preference in "the first Monday of June to Friday", which in May runs backward.
- Two sides name the same place if they count to it in the same way from the period that's left open. "2027-06-15" and "the 15th" do, and so do "the third quarter of 2027" and "Q3", and two runs of the same number and unit. "June 30" and "month end" merely coincide, as do "the last month of 2027" and "December", and "the first 7 days" and "the first week".
- A side that goes one period further doesn't look for a month that has its day, so "January 31 to the 31st" is an error.
- "1 day ago" and "the day before today" count as yesterday, and "in 1 day" as tomorrow. No other offset does.
- Opposite today, yesterday or tomorrow, a side is still looked for from today. So on the 1st, "the start of the month to yesterday" runs backward.

### The wording of a span
- If the first side is just a bare ordinal, the joining word doesn't fit before a side that starts by selecting a run, or a numbered or last unit other than "day". That includes a business day, "the last 5 days of June" and "the fourth Friday after June 1". "The last Friday" with no range selects nothing, so "the 2nd to the last Friday" ends on the Friday before today.
- README.md's limit on an ordinal with no range holds even with clauses before the ordinal, so "2 days before the first business day to the last business day of Q3" is refused at "to". It needs a second side that counts in a range which it names, as "the 1st of next quarter" does. "The end of the year", "the start of next year", "the third quarter" and "the fourth Friday after June 1" don't.
- The "to" after a day of a named month joins sides, even before "last", as in "March 2nd to last Friday".
- "The 2nd to previous Friday" and "the 2nd to next Friday" are spans. With "of" or "in" after the unit, as in "the second to previous day of March", "previous" or "next" doesn't fit.
- A side may begin with "on" or "in", as it may alone, but a span may not. So "in the rest of the month" is refused.
- The today that "since" and "until" leave unsaid counts toward the limit on clauses.

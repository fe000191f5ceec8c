# Reviews

## 2027-01-07, at cc44afc

One minor bug was found, and five things are for the owner to decide. Unless a case says otherwise,
today is Wednesday 2027-05-12, weeks start on Monday, the weekend is Saturday and Sunday, there are
no holidays, and the future is preferred.

### Bug: a part of a month, quarter or year is left out, and the answer doesn't say so
- **Input:** "the first month of the next 3 months".
- **Right answer:** either 2027-05-13 to 2027-06-12, or June with an assumption that only whole
  calendar months were counted. The words allow both, and rule 6 of NOTES.md says that an answer
  names any guess that it rests on. "The first week of the next 3 months" starts on May 13, and
  does say how it counted.
- **What it did:** 2027-06-01 to 2027-06-30. Its one assumption is "the range is counted from today,
  and leaves today out", though May 13 to 31 were left out too. Likewise "the last year of the next
  3 years" is 2029, in a range that runs to 2030-05-12, and "the last month of year to date" is
  April, with no assumption at all.

A test shows that counting whole periods is deliberate, so the fault is the silence. NOTES.md has no
rule on it. A new assumption would go against rule 10, so the owner has to say which rule gives way.

### For the owner to decide
Each of these follows the rules as they're written, but could hurt a user. The worst is first.

1. **A bare ordinal is a day of the month, even if the other side counts days in something else.**
   "From the first to the last day of next quarter" is 2027-06-01 to 2027-09-30, which starts a month
   before that quarter. With "next year" it starts on 2027-06-01 too. Should these be refused, as
   "the second to the fourth Friday" is?
2. **A span that's under way can move by a year when its month is named once.** "May 1 to May 15" is
   this year's with either preference. But "May 1 to the 15th" and "May 1 to month end" are in 2028,
   and with the past preferred "the 1st to the 15th of May" is in 2026. README.md offers "March 1
   to March 15" and "March 1 to the 15th" as if they were the same.
3. **"The first to last day of June" is the one day 2027-06-30.** It's read as a count from the end,
   like "the second to last day". With a second "the", it's all of June.
4. **A date isn't placed in a quarter.** "February 15, 2026 to the end of the quarter" runs to
   2027-06-30, and not 2026-03-31, though "February 15, 2026 to year end" stops at 2026-12-31.
5. **A period that's too short is passed over for only one of "first" and "last".** With the past
   preferred, on Monday 2027-05-31, a holiday, "the first 5 business days of the week" is May 24 to
   28, but "the last 5 business days of the week" is an error. With the future preferred, on the
   Saturday after, it's "the first 5" that fails. So a stored weekly phrase can fail in a week with a
   holiday, even when all of that week's business days are on the wrong side of today.

### What was tried
All of it went through a caller that stored each expression as JSON and read it back.
- About 400 phrases by hand: runs, spans, the refused wordings, the gaps that README.md and NOTES.md
  name, odd spaces and digits, huge numbers, and both ends of the calendar.
- All 5 million phrases of up to four words, out of 47 words that cover the grammar. None panicked.
- 200,000 runs under random calendars, against a separate model. All agreed. The model allowed either
  outcome for the periods of question 5.
- 150,000 nested phrases and spans, each again with one setting changed or one holiday removed.
  Whatever changed an answer was among its assumptions.
- Stored text that was cut short, doubled, out of range or 100,000 levels deep. Each was refused.
- The longest counts, with up to 120,000 holidays, took under 4 s, and a 20 MB phrase under 1 s.
- README.md's example, from another project that added the package, prints what it shows.

## 2027-01-07, at 5db7058

No new bug was found. The code is as it was in the review above, so its bug and its questions still
stand. Cases use the same day and settings as there.

### For the owner to decide
Each of these follows the rules as they're written, but could hurt a user. The worst is first.

1. **"The second to the last day of next month" is 29 days long.** It's read as the span 2027-06-02
   to 2027-06-30, though many people say this for "the second to last day", which is June 29. Before
   spans it was refused, and "the second to the last Friday of June" still is. Should it be refused
   unless it starts with "from"?
2. **"The week of May 10", said during that week, is a year away.** It's 2028-05-08 to 2028-05-14,
   since May 10 itself has passed. With the past preferred, "the week of May 17" is in 2026. "The week
   of May 10 to the week of May 17" runs backward with either preference. Should a week that's under
   way count as both past and future, as a month does?
3. **A range that's named once isn't shared by the sides.** "From the first business day to the last
   business day of next quarter" starts on 2027-06-01, a month before that quarter. "From the first
   week to the last week of 2028" starts on that day too, and "the first month to the second month of
   Q3" starts in January. The same wording works with "of June". This is wider than question 1 above,
   since refusing bare ordinals wouldn't stop it.
4. **"The start of the year to date" is the one day 2027-01-01,** with no assumption. It's read as the
   start of "year to date", while "the start of the year to today" runs through May 12. A report would
   cover one day. "January 1 to date" and "the start of last year to date" are refused.
5. **A span can fail although both its days are there.** On 2027-02-10, the billing cycle "the 29th to
   the 28th" fails because February has no 29th. With the past preferred it's January 29 to February
   28, and "the 29th to the 27th" starts on January 29 with the future preferred too. Likewise "the
   31st to the 30th" fails in April.
6. **"The next 5 business days" can start on a day off, unlike a run.** On Friday 2027-05-14 it starts
   on Saturday, so a reminder for "the first day of the next 5 business days" comes then. On a Monday,
   "the last 5 business days" ends on Sunday.

### What was tried
It went through a caller in another project, which stored each expression and read it back.
- Rule 10, against builds from before spans (5fde4c0) and before runs (8fda685), on a million
  generated and damaged phrases with random calendars. The older builds read 235,000 and 339,000 of
  them, and each kept its tree, answer and assumptions. So did its old stored text, with its keys
  sorted and spaces added, as a database might return it.
- 600,000 spans made of two phrases that are read alone. Each side kept its tree, apart from 2,100
  spans that start with a bare ordinal or have a "to" before a word such as "last". A sample of those
  followed the rules.
- "The Nth to the Mth" for 49 pairs of days, on every day of 2027 and 2028 and with both preferences,
  against another calendar. Every range agreed, and the errors led to question 5.
- Trees of up to 32 levels inside the caller's own JSON type, and stored text with unknown, doubled or
  missing fields, or a run as a distance. The first read back, and the rest were refused.
- 28 nested runs of business days in a year that the preference passes over, with a holiday on every
  second day. That took 0.5 s with 100 years of holidays, and 5 s with 1,000.
- About 150 phrases by hand, a release of the caller, and the demo. The demo only has holidays for
  last year, this year and next, which it doesn't say.

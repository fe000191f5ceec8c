# Reviews

## 2027-01-07, at cc44afc

One minor bug was found, and five things are for the owner to decide. Unless a case says otherwise,
today is Wednesday 2027-05-12, weeks start on Monday, the weekend is Saturday and Sunday, there are
no holidays, and the future is preferred.

### Bug: a part of a month, quarter or year is left out, and the answer doesn't say so
- **Input:** "the first month of the next 3 months".
- **Right answer:** either 2027-05-13 to 2027-06-12, or June with an assumption that only whole
  calendar months were counted. The words allow both, and rule 6 of NOTES.md says that an answer
  names any guess that it rests on. "The first week of the next 3 months" starts on May 13, and
  does say how it counted.
- **What it did:** 2027-06-01 to 2027-06-30. Its one assumption is "the range is counted from today,
  and leaves today out", though May 13 to 31 were left out too. Likewise "the last year of the next
  3 years" is 2029, in a range that runs to 2030-05-12, and "the last month of year to date" is
  April, with no assumption at all.

A test shows that counting whole periods is deliberate, so the fault is the silence. NOTES.md has no
rule on it. A new assumption would go against rule 10, so the owner has to say which rule gives way.

### For the owner to decide
Each of these follows the rules as they're written, but could hurt a user. The worst is first.

1. **A bare ordinal is a day of the month, even if the other side counts days in something else.**
   "From the first to the last day of next quarter" is 2027-06-01 to 2027-09-30, which starts a month
   before that quarter. With "next year" it starts on 2027-06-01 too. Should these be refused, as
   "the second to the fourth Friday" is?
2. **A span that's under way can move by a year when its month is named once.** "May 1 to May 15" is
   this year's with either preference. But "May 1 to the 15th" and "May 1 to month end" are in 2028,
   and with the past preferred "the 1st to the 15th of May" is in 2026. README.md offers "March 1
   to March 15" and "March 1 to the 15th" as if they were the same.
3. **"The first to last day of June" is the one day 2027-06-30.** It's read as a count from the end,
   like "the second to last day". With a second "the", it's all of June.
4. **A date isn't placed in a quarter.** "February 15, 2026 to the end of the quarter" runs to
   2027-06-30, and not 2026-03-31, though "February 15, 2026 to year end" stops at 2026-12-31.
5. **A period that's too short is passed over for only one of "first" and "last".** With the past
   preferred, on Monday 2027-05-31, a holiday, "the first 5 business days of the week" is May 24 to
   28, but "the last 5 business days of the week" is an error. With the future preferred, on the
   Saturday after, it's "the first 5" that fails. So a stored weekly phrase can fail in a week with a
   holiday, even when all of that week's business days are on the wrong side of today.

### What was tried
All of it went through a caller that stored each expression as JSON and read it back.
- About 400 phrases by hand: runs, spans, the refused wordings, the gaps that README.md and NOTES.md
  name, odd spaces and digits, huge numbers, and both ends of the calendar.
- All 5 million phrases of up to four words, out of 47 words that cover the grammar. None panicked.
- 200,000 runs under random calendars, against a separate model. All agreed. The model allowed either
  outcome for the periods of question 5.
- 150,000 nested phrases and spans, each again with one setting changed or one holiday removed.
  Whatever changed an answer was among its assumptions.
- Stored text that was cut short, doubled, out of range or 100,000 levels deep. Each was refused.
- The longest counts, with up to 120,000 holidays, took under 4 s, and a 20 MB phrase under 1 s.
- README.md's example, from another project that added the package, prints what it shows.

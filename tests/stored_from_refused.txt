3 days from the end of next month
{"offset":[{"by":{"amount":3,"unit":{"day":"calendar"},"direction":"future"}},{"selection":[{"position":1,"unit":{"day":"calendar"},"counted_from":"end"},{"offset":[{"to_period":["next","month"]},{"anchor":"today"}]}]}]}
2027-07-03

last month last year
{"selection":[{"position":1,"unit":{"period":"month"},"counted_from":"end"},{"offset":[{"to_period":["last","year"]},{"anchor":"today"}]}]}
2026-12-01 to 2026-12-31

the previous quarter of this year
{"selection":[{"position":1,"unit":{"period":"quarter"},"counted_from":"end"},{"offset":[{"to_period":["this","year"]},{"anchor":"today"}]}]}
2027-10-01 to 2027-12-31
quarters start in January, April, July and October

the second to last month
{"selection":[{"position":2,"unit":{"period":"month"},"counted_from":"end"},{"anchor":{"open":{"any":"year"}}}]}
2027-11-01 to 2027-11-30
the future is preferred, and includes today

from the first business day to the last business day of next quarter
{"span":[{"selection":[{"position":1,"unit":{"day":"business"},"counted_from":"start"},{"anchor":{"open":{"any":"month"}}}]},{"selection":[{"position":1,"unit":{"day":"business"},"counted_from":"end"},{"offset":[{"to_period":["next","quarter"]},{"anchor":"today"}]}]}]}
2027-06-01 to 2027-09-30
the future is preferred, and includes today
the weekend is Saturday and Sunday
quarters start in January, April, July and October
both ends are included

the second to the last day of next month
{"span":[{"selection":[{"position":2,"unit":{"day":"calendar"},"counted_from":"start"},{"anchor":{"open":{"any":"month"}}}]},{"selection":[{"position":1,"unit":{"day":"calendar"},"counted_from":"end"},{"offset":[{"to_period":["next","month"]},{"anchor":"today"}]}]}]}
2027-06-02 to 2027-06-30
the start followed the end, and was found by looking back from it
both ends are included

the 1st of the past month
{"selection":[{"position":1,"unit":{"day":"calendar"},"counted_from":"start"},{"anchor":{"rolling":["past",1,{"period":"month"}]}}]}
2027-04-12
the range is counted from today, and leaves today out

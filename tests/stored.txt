three days before the end of next month
{"offset":[{"by":{"amount":3,"unit":{"day":"calendar"},"direction":"past"}},{"selection":[{"position":1,"unit":{"day":"calendar"},"counted_from":"end"},{"offset":[{"to_period":["next","month"]},{"anchor":"today"}]}]}]}
2028-02-26

in 10 business days
{"offset":[{"by":{"amount":10,"unit":{"day":"business"},"direction":"future"}},{"anchor":"today"}]}
2028-02-06

3 Fridays before 2027-03-05
{"offset":[{"by":{"amount":3,"unit":{"day":{"weekday":"friday"}},"direction":"past"}},{"anchor":{"date":"2027-03-05"}}]}
2027-02-12

2 quarters ago
{"offset":[{"by":{"amount":2,"unit":{"period":"quarter"},"direction":"past"}},{"anchor":"today"}]}
2027-07-20

in 0 years
{"offset":[{"by":{"amount":0,"unit":{"period":"year"},"direction":"future"}},{"anchor":"today"}]}
2028-01-20

last week
{"offset":[{"to_period":["last","week"]},{"anchor":"today"}]}
2028-01-09 to 2028-01-15

the month of 0001-02-03
{"offset":[{"to_period":["this","month"]},{"anchor":{"date":"0001-02-03"}}]}
0001-02-01 to 0001-02-28

next Monday
{"anchor":{"named":["next",{"weekday":"monday"}]}}
2028-01-24

last Tuesday
{"anchor":{"named":["last",{"weekday":"tuesday"}]}}
2028-01-18

this Sunday
{"anchor":{"named":["this",{"weekday":"sunday"}]}}
2028-01-16

last March
{"anchor":{"named":["last",{"month":3}]}}
2027-03-01 to 2027-03-31

this Q3
{"anchor":{"named":["this",{"quarter":3}]}}
2028-07-01 to 2028-09-30

Wednesday
{"anchor":{"open":{"weekday":"wednesday"}}}
2028-01-19

Q2
{"anchor":{"open":{"quarter":2}}}
2027-04-01 to 2027-06-30

March 5
{"selection":[{"position":5,"unit":{"day":"calendar"},"counted_from":"start"},{"anchor":{"open":{"month":3}}}]}
2027-03-05

the 31st
{"selection":[{"position":31,"unit":{"day":"calendar"},"counted_from":"start"},{"anchor":{"open":{"any":"month"}}}]}
2027-12-31

the second to last business day of the year
{"selection":[{"position":2,"unit":{"day":"business"},"counted_from":"end"},{"anchor":{"open":{"any":"year"}}}]}
2027-12-29

the last Thursday of March 2030
{"selection":[{"position":1,"unit":{"day":{"weekday":"thursday"}},"counted_from":"end"},{"selection":[{"position":3,"unit":{"period":"month"},"counted_from":"start"},{"anchor":{"year":2030}}]}]}
2030-03-28

the first Saturday of next year
{"selection":[{"position":1,"unit":{"day":{"weekday":"saturday"}},"counted_from":"start"},{"offset":[{"to_period":["next","year"]},{"anchor":"today"}]}]}
2029-01-06

the last 5 business days
{"anchor":{"rolling":["past",5,{"day":"business"}]}}
2028-01-12 to 2028-01-19

the next 2 weeks
{"anchor":{"rolling":["future",2,{"period":"week"}]}}
2028-01-21 to 2028-02-03

quarter to date
{"anchor":{"to_date":"quarter"}}
2028-01-01 to 2028-01-20

from last week to March 5, 2030
{"span":[{"offset":[{"to_period":["last","week"]},{"anchor":"today"}]},{"selection":[{"position":5,"unit":{"day":"calendar"},"counted_from":"start"},{"selection":[{"position":3,"unit":{"period":"month"},"counted_from":"start"},{"anchor":{"year":2030}}]}]}]}
2028-01-09 to 2030-03-05

the first 10 days of March
{"selection":[{"position":10,"unit":{"run":"days"},"counted_from":"start"},{"anchor":{"open":{"month":3}}}]}
2027-03-01 to 2027-03-10

the last 5 business days of last month
{"selection":[{"position":5,"unit":{"run":"business_days"},"counted_from":"end"},{"offset":[{"to_period":["last","month"]},{"anchor":"today"}]}]}
2027-12-26 to 2027-12-30

the first 2 weeks of 2030
{"selection":[{"position":2,"unit":{"run":"weeks"},"counted_from":"start"},{"anchor":{"year":2030}}]}
2030-01-01 to 2030-01-14

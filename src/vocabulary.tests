import ./helpers { day }
import ./periods { Weekday }

test meaning_of {
  "NEXT"                 => :keyword(:next)
  "Sept."                => :name(:month(9))
  "Q3"                   => :name(:quarter(3))
  "weeks"                => :period(:week)
  "05"                   => :number(5)
  "zero"                 => :number(0)
  "ninety-nine"          => :number(99)
  "thirty-first"         => :ordinal(31)
  "22nd"                 => :ordinal(22)
  "111th"                => :ordinal(111)
  "second-to-last"       => :ordinal_from_end(2)
  "3rd-last"             => :ordinal_from_end(3)
  "2028-02-29"           => :date(day("2028-02-29"))
  "2027-02-29"           => :impossible_date
  "99999999999999999999" => :huge_number
}

test "a word that's nearly right means nothing" {
  number = each("-3", "+3", "1.5", "23nd", "0th", "3/5/2027", "2027-3-5", "99999999999999999999x")
  expect meaning_of(number) is none
  word = each("", ".", "fridy", "q5", "ten-one", "twenty-ten", "twenty-", "two-to-last", "märz")
  expect meaning_of(word) is none
}

test "every month and weekday is known by its name and its first three letters" {
  for index, month in time.month_names {
    expect meaning_of(month) == :name(:month(index + 1))
    expect meaning_of(month[..3]) == :name(:month(index + 1))
  }

  for weekday in Weekday.all {
    for word in [weekday.name, weekday.name[..3], "{weekday.name}s"] {
      expect meaning_of(word) == :name(:weekday(weekday))
    }
  }
}

// Every word that a phrase may contain, and what it means.

import time { Date }
import ./counting { Count }
import ./names { Name }
import ./offsets { Amount }
import ./periods { Period }

pub type Keyword =
  | the
  | a
  | on
  | of
  | inside
  | to
  | through
  | until
  | between
  | conjunction
  | since
  | rest
  | date
  | today
  | tomorrow
  | yesterday
  | this
  | next
  | last
  // It looks back as "last" does, but never means "final".
  | previous
  | past
  | before
  | after
  | from
  | ago
  | start
  | end
  | day
  | business
  | workday

pub type Meaning =
  | keyword(Keyword)
  | period(Period)
  | name(Name)
  | number(Amount)
  | ordinal(Count)
  // "Second-to-last".
  | ordinal_from_end(Count)
  | date(Date)
  // These two are recognized, so that they can be refused for the right reason.
  | impossible_date
  | huge_number

pub fn meaning_of(word: Str) -> Meaning? {
  plain = plain_form(word)
  keyword(plain).map(found => Meaning.keyword(found))
    else period(plain).map(found => Meaning.period(found))
    else name(plain).map(found => Meaning.name(found))
    else iso_date(plain)
    else position_from_end(plain)
    else number(plain)
}

// Whether a word that's in the vocabulary is a plural.
pub fn is_plural(word: Str) -> Bool {
  plain = plain_form(word)
  ["days", "weeks", "months", "quarters", "years"].any(ending => plain.ends_with(ending))
}

// Drops the case, and a full stop that ends an abbreviation or the phrase.
fn plain_form(word: Str) -> Text { word.trim_suffix(".").lower_ascii() }

table keyword(word: Str) -> Keyword? {
  "the"                             => :the
  "a"                               => :a
  "on"                              => :on
  "of"                              => :of
  "in"                              => :inside
  "to"                              => :to
  "through"                         => :through
  "until"                           => :until
  "between"                         => :between
  "and"                             => :conjunction
  "since"                           => :since
  "rest"                            => :rest
  "date"                            => :date
  "today" or "now"                  => :today
  "tomorrow"                        => :tomorrow
  "yesterday"                       => :yesterday
  "this" or "current"               => :this
  "next" or "coming" or "upcoming"  => :next
  "last"                            => :last
  "previous"                        => :previous
  "past"                            => :past
  "before"                          => :before
  "after"                           => :after
  "from"                            => :from
  "ago"                             => :ago
  "start" or "beginning"            => :start
  "end"                             => :end
  "day" or "days"                   => :day
  "business" or "working" or "work" => :business
  "workday" or "workdays"           => :workday
  else                              => none
}

table period(word: Str) -> Period? {
  "week" or "weeks"       => :week
  "month" or "months"     => :month
  "quarter" or "quarters" => :quarter
  "year" or "years"       => :year
  else                    => none
}

table name(word: Str) -> Name? {
  "monday" or "mondays" or "mon"             => :weekday(:monday)
  "tuesday" or "tuesdays" or "tue" or "tues" => :weekday(:tuesday)
  "wednesday" or "wednesdays" or "wed"       => :weekday(:wednesday)
  "thursday" or "thursdays" or "thu" or "thur" or "thurs" => :weekday(:thursday)
  "friday" or "fridays" or "fri"             => :weekday(:friday)
  "saturday" or "saturdays" or "sat"         => :weekday(:saturday)
  "sunday" or "sundays" or "sun"             => :weekday(:sunday)
  "january" or "jan"                         => :month(1)
  "february" or "feb"                        => :month(2)
  "march" or "mar"                           => :month(3)
  "april" or "apr"                           => :month(4)
  "may"                                      => :month(5)
  "june" or "jun"                            => :month(6)
  "july" or "jul"                            => :month(7)
  "august" or "aug"                          => :month(8)
  "september" or "sep" or "sept"             => :month(9)
  "october" or "oct"                         => :month(10)
  "november" or "nov"                        => :month(11)
  "december" or "dec"                        => :month(12)
  "q1"                                       => :quarter(1)
  "q2"                                       => :quarter(2)
  "q3"                                       => :quarter(3)
  "q4"                                       => :quarter(4)
  else                                       => none
}

// Only the form 2027-03-05 is read, since 3/5/2027 is March in one country and May in another.
fn iso_date(word: Str) -> Meaning? {
  if Date.parse(word) is some(date) { return :date(date) }
  parts = word.split('-').list()
  has_shape = parts.map(part => part.size) == [4, 2, 2] and parts.all(is_digits)
  if has_shape { :impossible_date } else { none }
}

fn position_from_end(word: Str) -> Meaning? {
  position = try (word.strip_suffix("-to-last") else word.strip_suffix("-last"))
  if number(position) is some(:ordinal(n)) { :ordinal_from_end(n) } else { none }
}

fn number(word: Str) -> Meaning? { in_digits(word) else in_letters(word) }

const digits = ascii_set("0123456789")

fn is_digits(text: Str) -> Bool { text.skip(0, digits) == text.size }

// Reads "22" or "22nd". It refuses "23nd", in which either part may be the slip.
fn in_digits(word: Str) -> Meaning? {
  size = word.skip(0, digits)
  if size == 0 { return none }
  suffix = word.bytes[size..]
  if not suffix.is_empty() and suffix != ordinal_suffix(word.bytes[..size]) { return none }
  n = word.bytes[..size].to_int() else return :huge_number
  if suffix.is_empty() { :number(try Amount.of(n)) } else { :ordinal(try Count.of(n)) }
}

pub fn ordinal_suffix(numeral: [u8]) -> Str {
  match numeral {
    [.., '1', _] => "th"
    [.., '1'] => "st"
    [.., '2'] => "nd"
    [.., '3'] => "rd"
    else => "th"
  }
}

// Reads the numbers up to ninety-nine, such as "twelve", "twenty-one" and "thirty-first".
fn in_letters(word: Str) -> Meaning? {
  (first, rest) = word.cut('-')
  second = rest else return single_word(first)
  :number(tens) = try single_word(first) else return none
  if tens is not 20..=90 { return none }
  match try single_word(second) {
    :number(ones) if 1 <= ones <= 9 => :number(tens + ones)
    :ordinal(ones) if ones <= 9 => :ordinal(tens + ones)
    else => none
  }
}

fn single_word(word: Str) -> Meaning? {
  if word == "zero" { return :number(0) }
  for (n, cardinal, ordinal) in number_words {
    if word == cardinal { return :number(n) }
    if word == ordinal { return :ordinal(n) }
  }

  none
}

const number_words: [(Count, Str, Str); 27] = [
  (1, "one", "first"),
  (2, "two", "second"),
  (3, "three", "third"),
  (4, "four", "fourth"),
  (5, "five", "fifth"),
  (6, "six", "sixth"),
  (7, "seven", "seventh"),
  (8, "eight", "eighth"),
  (9, "nine", "ninth"),
  (10, "ten", "tenth"),
  (11, "eleven", "eleventh"),
  (12, "twelve", "twelfth"),
  (13, "thirteen", "thirteenth"),
  (14, "fourteen", "fourteenth"),
  (15, "fifteen", "fifteenth"),
  (16, "sixteen", "sixteenth"),
  (17, "seventeen", "seventeenth"),
  (18, "eighteen", "eighteenth"),
  (19, "nineteen", "nineteenth"),
  (20, "twenty", "twentieth"),
  (30, "thirty", "thirtieth"),
  (40, "forty", "fortieth"),
  (50, "fifty", "fiftieth"),
  (60, "sixty", "sixtieth"),
  (70, "seventy", "seventieth"),
  (80, "eighty", "eightieth"),
  (90, "ninety", "ninetieth"),
]

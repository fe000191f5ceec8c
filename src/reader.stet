// A position in a phrase's tokens, with the small steps that the grammar is written in.

import ./expression { max_clauses }
import ./offsets { Relation }
import ./parse_error { ParseError, Refusal }
import ./selections { Step }
import ./tokens { Token }
import ./vocabulary { Keyword, Meaning }

pub type Reader { tokens: List<Token>, position: Size, phrase_size: Size, clauses_left: Size }
  where position <= tokens.size

pub fn Reader.new(take tokens: List<Token>, phrase_size: Size) -> Reader {
  Reader { tokens, position: 0, phrase_size, clauses_left: max_clauses }
}

pub fn Reader.remaining(self) -> Size { @tokens.size - @position }

pub fn Reader.peek(self, ahead: u8 = 0) -> Meaning? { @tokens.get(@position + ahead)?.meaning }

// Looks at a token that's already been read, where 1 is the latest.
pub fn Reader.peek_back(self, count: u8) -> Meaning? { @tokens.get(@position - count)?.meaning }

pub fn Reader.sees(self, keyword: Keyword, ahead: u8 = 0) -> Bool {
  @peek(ahead) == :keyword(keyword)
}

// Whether the phrase, or this side of a span, has exactly `count` more tokens. The last of them
// mustn't be an ordinal, whose "to" may be that of "the 2nd to last".
pub fn Reader.side_ends_after(self, count: u8) -> Bool {
  require count <= 2

  @remaining() == count or @sees_joiner(count)
}

// Looks for a word that can join the sides of a span, which the "to" of "month to date" can't.
pub fn Reader.sees_joiner(self, ahead: u8 = 0) -> Bool {
  require ahead <= 2

  @peek(ahead) is some(:keyword(:through | :until | :conjunction))
    or @sees(:to, ahead) and not @sees(:date, ahead + 1)
}

// Counts a clause toward the limit, which the sides of a span share.
pub fn Reader.count_clause(edit self) fails ParseError {
  if @clauses_left == 0 { fail @error(:too_many_clauses) }
  @clauses_left -= 1
}

// Moves past the token that the caller has just peeked at.
pub fn Reader.advance(edit self) {
  if @remaining() == 0 {
    panic("the grammar only advances past a token that it has seen")
  }

  @position += 1
}

pub fn Reader.eat(edit self, keyword: Keyword) -> Bool {
  if not @sees(keyword) { return false }
  @advance()
  true
}

pub fn Reader.demand(edit self, keyword: Keyword) fails ParseError {
  if not @eat(keyword) { fail @refusal() }
}

pub fn Reader.peek_relation(self) -> Relation? {
  match try @peek() {
    :keyword(:last | :previous) => :last
    :keyword(:this) => :this
    :keyword(:next) => :next
    else => none
  }
}

pub fn Reader.peek_unit(self, ahead: u8 = 0) -> Step? { unit_named(try @peek(ahead)) }

pub fn unit_named(word: Meaning) -> Step? {
  match word {
    :keyword(:day) => :day(:calendar)
    :keyword(:business | :workday) => :day(:business)
    :name(:weekday(weekday)) => :day(:weekday(weekday))
    :period(period) => :period(period)
    else => none
  }
}

// Reads a unit, such as "weeks", "Friday" or "business days".
pub fn Reader.unit(edit self) -> Step fails ParseError {
  unit = @peek_unit() else fail @refusal()
  if @eat(:business) { @demand(:day) } else { @advance() }
  unit
}

// The error for a phrase that can't go on as it does from here.
pub fn Reader.refusal(self) -> ParseError {
  @error(match @peek() {
    none => :incomplete
    some(:impossible_date) => :impossible_date
    some(:huge_number) => :huge_number
    else => :unexpected_word
  })
}

pub fn Reader.error(self, reason: Refusal) -> ParseError {
  token = @tokens.get(@position) else return ParseError { reason, word: "", at: @phrase_size }
  ParseError { reason, word: token.word.text, at: token.word.at }
}

// Splits a phrase into words, and looks each of them up.

import unicode
import ./parse_error { ParseError }
import ./vocabulary { Meaning, is_plural, meaning_of }

pub data Word { text: Text, at: Size }
pub data Token { word: Word, meaning: Meaning }

// Only spaces and commas separate words. Any other mark is part of a word, so that it can't be lost
// as the sign of "-3" or the point of "1.5" would be.
pub fn words_of(phrase: Str) -> List<Word> {
  var words = List<Word>(), is_in_word = false
  for (at, char) in unicode.char_indices(phrase) {
    if char.is_space() or char == ',' {
      is_in_word = false
      continue
    }

    if not is_in_word { words.push(Word { text: "", at }) }
    is_in_word = true
    words[words.size - 1].text.push_char(char)
  }

  words
}

// Fails at the first word that isn't in the vocabulary.
pub fn look_up(words: [Word]) -> List<Token> fails ParseError {
  claim match first_unknown(words) {
    some(index) => fails ParseError { reason: :unknown_word, word, at }
      and word == words[index].text
      and at == words[index].at
    none => succeeds and result.size == words.size
  }

  var tokens = List<Token>()
  for word in words {
    meaning = meaning_of(word.text)
      else fail ParseError { reason: :unknown_word, word: word.text, at: word.at }
    tokens.push(Token { word, meaning })
  }

  tokens
}

pub spec fn first_unknown(words: [Word]) -> Int? {
  words.find_where(word => meaning_of(word.text) is none)
}

// Makes one token of a number that's written as two words, such as "twenty first".
pub fn join_numbers(tokens: [Token]) -> List<Token> {
  var joined = List<Token>(), index = 0
  while tokens.get(index) is some(token) {
    if token.meaning is :number(_)
        and tokens.get(index + 1) is some(next)
        and meaning_of("{token.word.text}-{next.word.text}") is some(meaning) {
      joined.push(Token { word: token.word, meaning })
      index += 2
    } else {
      joined.push(token)
      index += 1
    }
  }

  joined
}

// A plural needs a number before it. Otherwise "on Fridays" or "the last days of March" would be
// taken for one day.
pub fn check_plurals(tokens: [Token]) fails ParseError {
  var follows_number = false
  for Token { word, meaning } in tokens {
    if is_plural(word.text) and not follows_number {
      fail ParseError { reason: :unexpected_word, word: word.text, at: word.at }
    }

    follows_number =
      meaning is :number(_) | :huge_number or follows_number and meaning == :keyword(:business)
  }
}

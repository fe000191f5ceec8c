test "words are split at spaces of any kind and at commas, and keep their positions" {
  words = words_of(" March\u{a0}5,\t2027 ")
  expect words.map(word => (word.text, word.at)) == [("March", 1), ("5", 8), ("2027", 11)]
}

test "the words are all of the phrase but its separators" (phrase: Text) {
  words = words_of(phrase)
  for word in words {
    expect phrase.slice(word.at, word.at + word.text.size) == word.text
  }

  expect words.flat_map(word => word.text.char_list())
    == phrase.char_list().filter(char => not char.is_space() and char != ',')
}

test "the first unknown word is reported as it was typed" {
  expect look_up(words_of("next Fridya or so")) fails ParseError {
    reason: :unknown_word,
    word: "Fridya",
    at: 5,
  }
}

fn meanings(phrase: Str) -> List<Meaning> {
  join_numbers(look_up(words_of(phrase))).map(token => token.meaning)
}

test meanings {
  "Twenty First"      => [:ordinal(21)]
  "forty five days"   => [:number(45), :keyword(:day)]
  "twenty one two"    => [:number(21), :number(2)]
  "twenty twenty"     => [:number(20), :number(20)]
  "20 1"              => [:number(20), :number(1)]
  "twenty first last" => [:ordinal(21), :keyword(:last)]
}

// What claims say about themes. These are written apart from the code that they check.
part of theme

// What's proved about spelling is for printable ASCII. Other text is only tested.
pub spec fn is_plain(text: [u8]) -> Bool {
  every c in text { ' ' <= c <= '~' }
}

// What's left of plain text without its capitals, spaces and punctuation.
pub spec fn letters_of(text: [u8]) -> [u8] {
  text.map(c => c.lower_ascii()).filter(c => c is 'a'..='z' | '0'..='9')
}

pub spec fn is_plain_word(text: [u8]) -> Bool { is_plain(text) and letters_of(text).size > 0 }

// Such as "Non Con" and "non-con". This calls none of the code that compares themes.
pub spec fn are_spelled_alike(a: [u8], b: [u8]) -> Bool {
  is_plain_word(a) and is_plain_word(b) and letters_of(a) == letters_of(b)
}

// A theme's key, for claims. It only rests on the code for text that isn't plain.
pub spec fn key_of(theme: Str) -> [u8] {
  opaque
  if is_plain_word(theme) { return letters_of(theme) }
  key(theme).bytes
}

spec fn has_key(themes: [Theme], wanted: [u8]) -> Bool {
  any theme in themes { key_of(theme) == wanted }
}

// Whether each of `wanted` is among the themes, in some spelling.
pub spec fn has_all(themes: [Theme], wanted: [Theme]) -> Bool {
  every theme in wanted { has_key(themes, key_of(theme)) }
}

// Whether every theme in the input is among the themes, in some spelling.
pub spec fn keeps_input(themes: [Theme], input: Str) -> Bool {
  has_words_of(themes, input) and if parse(input) returns parsed { has_all(themes, parsed) }
}

// Whether each word of an input in ASCII is among the themes, in some spelling.
spec fn has_words_of(themes: [Theme], input: [u8]) -> Bool {
  not input.is_ascii() or every word in separators.parts_of(input) {
    if is_plain_word(word) { has_key(themes, letters_of(word)) }
  }
}

spec fn bytes_without(text: [u8], is_dropped: fn(Char) -> Bool) -> [u8] {
  text.filter(byte => not is_dropped(Char(byte)))
}

// Lemmas which show that tidying plain text, and making its key, leave its letters as they were.
part of theme

proof fn trimming_keeps_letters(text: Str) { claim letters_of(text.trim()) == letters_of(text) }

proof fn lowering_keeps_letters(text: Str) {
  claim if is_plain(text) and unicode.lower_simple(text) returns lower {
    is_plain(lower) and letters_of(lower) == letters_of(text)
  }
}

proof fn splitting_keeps_letters(text: [u8]) {
  decreases text.size

  claim text.word_list().flat_map(word => letters_of(word)) == letters_of(text)
  claim if is_plain(text) {
    every word in text.word_list() { is_plain(word) }
  }

  start = text.word_start(0)
  if start < text.size {
    end = text.word_end(start + 1)
    splitting_keeps_letters(text[end..])
    prove letters_of(text) == letters_of(text[start..end]) + letters_of(text[end..])
  }
}

proof fn joining_keeps_letters(words: [[u8]]) {
  decreases words.size

  claim letters_of(words.join(" ")) == words.flat_map(word => letters_of(word))
  claim if every word in words { is_plain(word) } { is_plain(words.join(" ")) }

  if words.size > 0 { joining_keeps_letters(words[..words.size - 1]) }
}

proof fn only_letters_are_left(folded: [u8]) {
  require is_plain(folded), every c in folded { c is not 'A'..='Z' }
  decreases folded.size

  claim bytes_without(bytes_without(folded, is_unseen), unicode.is_punctuation_or_symbol)
    == folded.filter(c => c is 'a'..='z' | '0'..='9')

  if folded.last() is some(last) {
    only_letters_are_left(folded[..folded.size - 1])
    kinds_of_plain_character(Char(last))
  }
}

proof fn kinds_of_plain_character(c: Char) {
  require ' ' <= c <= '~'

  claim is_unseen(c) == (c == ' ')
  claim unicode.is_punctuation_or_symbol(c) == (c is '!'..='/' | ':'..='@' | '['..='`' | '\{'..='~')
}

proof fn words_are_not_blank(text: Str) {
  require is_plain_word(text)

  claim not text.is_blank()

  ascii_characters(text)
}

proof fn ascii_characters(text: [u8]) {
  require text.is_ascii()
  decreases text.size

  claim utf8_chars(text) == text.map(c => Int(c))

  if text.size > 0 { ascii_characters(text[1..]) }
}

// A theme is a few words that tag a prompt, or that a member won't write.
part proofs/theme

import calls
import text_search
import unicode
import ../share/separators

// A theme has no comma, since two themes that were saved as one would match neither. Nor does a
// saved one have a line break, since `parse` splits at those. But this type allows one: it was
// saved before they separated themes, and a saved type can't be narrowed. So where a direct call
// names one theme, to flag or remove it, a line break is just a gap in its spelling.
pub type Theme = Text
  where not it.is_blank() and it.char_count() <= 40 and separators.split_at_commas(it).size == 1,
    "Enter a theme of up to 40 characters."

// Returns the themes on a line that someone entered, tidied and in the order that they were typed.
pub fn parse(line: Str) -> List<Theme> {
  claim if succeeds { has_words_of(result, line) }
  claim if succeeds {
    every part in separators.split(line) { part.is_blank() or result.has(tidy(part)) }
  }

  all_parts = separators.split(line)
  parts = all_parts.filter(part => not part.is_blank())
  if parts.is_empty() { fail calls.invalid("Enter at least one theme.") }
  themes = parts.map(
    part => Theme.of(tidy(part)) else fail calls.invalid("Enter a theme of up to 40 characters.")
  )

  prove every i, part in parts {
    if is_plain_word(part) { key_of(themes[i]) == letters_of(part) }
  }

  prove every part in all_parts {
    if is_plain_word(part) { has_key(themes, letters_of(part)) }
  } by {
    words_are_not_blank(part)
  }

  themes
}

// Whether every theme on the line is among the themes, in some spelling.
pub spec fn keeps_line(themes: [Theme], line: Str) -> Bool {
  has_words_of(themes, line) and if parse(line) returns parsed { has_all(themes, parsed) }
}

// Whether each word of a line of ASCII is among the themes, in some spelling.
spec fn has_words_of(themes: [Theme], line: [u8]) -> Bool {
  not line.is_ascii() or every word in separators.parts_of(line) {
    if is_plain_word(word) { has_key(themes, letters_of(word)) }
  }
}

// Whether each of `wanted` is among the themes, in some spelling.
pub spec fn has_all(themes: [Theme], wanted: [Theme]) -> Bool {
  every theme in wanted { has_key(themes, key_of(theme)) }
}

spec fn has_key(themes: [Theme], wanted: [u8]) -> Bool {
  any theme in themes { key_of(theme) == wanted }
}

// A theme's key, for claims. It only rests on the code for text that isn't plain.
pub spec fn key_of(theme: Str) -> [u8] {
  opaque
  if is_plain_word(theme) { return letters_of(theme) }
  key(theme).bytes
}

// Themes are saved in lower case, as tags usually are. That also keeps someone's way of typing from
// giving them away in the circle's merged list.
fn tidy(typed: Str) -> Text {
  claim if is_plain(typed) { is_plain(result) and letters_of(result) == letters_of(typed) }

  // The inner trim changes no answer, but the proof can follow it.
  trimmed = unicode.trim(typed.trim())
  prove if is_plain(typed) { trimmed == typed.trim() }
  lower = unicode.lower_simple(trimmed)
  proof trimming_keeps_letters(typed)
  proof lowering_keeps_letters(trimmed)
  proof splitting_keeps_letters(lower)
  proof joining_keeps_letters(lower.bytes.word_list())
  lower.words().list().join(" ")
}

// What's proved about spelling is for printable ASCII. Other text is only tested.
pub spec fn is_plain(text: [u8]) -> Bool {
  every c in text { ' ' <= c <= '~' }
}

// What's left of plain text without its capitals, spaces and punctuation.
pub spec fn letters_of(text: [u8]) -> [u8] {
  text.map(c => c.lower_ascii()).filter(c => c is 'a'..='z' | '0'..='9')
}

pub spec fn is_plain_word(text: [u8]) -> Bool { is_plain(text) and letters_of(text).size > 0 }

// Such as "Non Con" and "non-con". This calls none of the code that compares themes.
pub spec fn are_spelled_alike(a: [u8], b: [u8]) -> Bool {
  is_plain_word(a) and is_plain_word(b) and letters_of(a) == letters_of(b)
}

// Themes are compared by their keys, so "Non-con", "non con" and "noncon" are all the same.
fn key(theme: Str) -> Text {
  claim if is_plain_word(theme) { result.bytes == letters_of(theme) }

  // Both ways fold ASCII alike, and the proof can only follow the first.
  folded = if theme.bytes.is_ascii() { theme.lower_ascii() } else { fold(theme) }
  visible = without(folded, is_unseen)
  letters = without(visible, unicode.is_punctuation_or_symbol)
  prove if is_plain(theme) { letters.bytes == letters_of(theme) } by {
    only_letters_are_left(folded.bytes)
  }

  if not letters.is_empty() { return letters }

  // A theme may be just an emoji, or even just punctuation.
  symbols = without(visible, is_punctuation)
  if symbols.is_empty() { visible } else { symbols }
}

// People use ASCII's symbols and the trademark signs as punctuation too, as in "~🕷~" and "🕷™".
fn is_punctuation(c: Char) -> Bool {
  if c <= '~' {
    unicode.is_punctuation_or_symbol(c)
  } else {
    is_trademark_sign(c) or unicode.category(c).label.starts_with("P")
  }
}

fn is_trademark_sign(c: Char) -> Bool { c is '™' | '℠' }

// The search's folding drops accents, but doesn't know every alphabet's capitals.
fn fold(theme: Str) -> Text { text_search.fold(unicode.fold_full(spell_out(theme))) }

// Turns a sign that stands for letters, such as ⓖ, into those letters. NFKC would also turn ™ into
// "TM", and a musical note into a head and a stem that would count as a letter.
fn spell_out(theme: Str) -> Text {
  var spelled = "", pending = ""
  for c in theme.chars {
    if is_trademark_sign(c) or c is '\u{1d15e}'..='\u{1d164}' | '\u{1d1bb}'..='\u{1d1c0}' {
      spelled += "{unicode.nfkc(pending)}{c}"
      pending.clear()
    } else {
      pending.push_char(c)
    }
  }

  spelled + unicode.nfkc(pending)
}

fn is_unseen(c: Char) -> Bool { c.is_space() or unicode.is_default_ignorable(c) }

fn without(text: Str, is_dropped: fn(Char) -> Bool) -> Text {
  claim if text.bytes.is_ascii() { result.bytes == bytes_without(text, is_dropped) }

  var kept = ""
  for c in text.chars {
    invariant if text.bytes.is_ascii() {
      _rest.bytes.is_ascii()
        and kept.bytes + bytes_without(_rest, is_dropped) == bytes_without(text, is_dropped)
    }

    if not is_dropped(c) { kept.push_char(c) }
  }

  kept
}

spec fn bytes_without(text: [u8], is_dropped: fn(Char) -> Bool) -> [u8] {
  text.filter(byte => not is_dropped(Char(byte)))
}

pub fn is_same(a: Str, b: Str) -> Bool {
  claim result == (key_of(a) == key_of(b))
  claim if is_plain_word(a) and is_plain_word(b) { result == are_spelled_alike(a, b) }

  key(a) == key(b)
}

// Themes to look others up in. A key is slow to make, so each is made just once.
pub type ThemeSet { keys: Set<Text> }

pub fn ThemeSet.of(themes: [Theme]) -> ThemeSet {
  claim every wanted: Theme { result.has(wanted) == has_key(themes, key_of(wanted)) }

  ThemeSet { keys: Set.of(themes.map(it => key(it))) }
}

// Whether it has the theme, in some spelling.
pub fn ThemeSet.has(self, theme: Str) -> Bool { @keys.has(key(theme)) }

// Keeps the first spelling of each theme. A line can have any number, so they aren't compared in
// pairs.
fn without_repeats(themes: [Theme]) -> List<Theme> {
  claim has_all(result, themes)
  claim every theme in result { themes.has(theme) }
  claim result.size <= themes.size

  var kept = List<Theme>(), keys = Set<Text>()
  for at, theme in themes {
    invariant has_all(kept, themes[..at])
    invariant every seen in keys {
      any earlier in kept { key_of(earlier) == seen.bytes }
    }

    if keys.add(key(theme)) { kept.push(theme) }
  }

  kept
}

// Adds the themes that aren't listed yet, and leaves those that are just as they're spelled.
pub fn extended(listed: [Theme], added: [Theme]) -> List<Theme> {
  claim every theme in listed { result.has(theme) }
  claim has_all(result, added)
  claim every theme in result { listed.has(theme) or added.has(theme) }
  claim result.size <= listed.size + added.size

  already = ThemeSet.of(listed)
  listed + without_repeats(added).filter(theme => not already.has(theme))
}

// Returns each theme once. They're sorted, so their order doesn't tell whose they were.
pub fn merged(themes: [Theme]) -> List<Theme> {
  claim has_all(result, themes)
  claim every theme in result { themes.has(theme) }

  without_repeats(themes.sorted())
}

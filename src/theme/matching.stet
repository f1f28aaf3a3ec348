// Which spellings are the same theme.
part of theme

pub fn is_same(a: Str, b: Str) -> Bool {
  claim result == (key_of(a) == key_of(b))
  claim if is_plain_word(a) and is_plain_word(b) { result == are_spelled_alike(a, b) }

  key(a) == key(b)
}

// Themes to look others up in. A key is slow to make, so each is made just once.
pub type ThemeSet { keys: Set<Text> }

pub fn ThemeSet.of(themes: [Theme]) -> ThemeSet {
  claim every wanted: Theme { result.has(wanted) == has_key(themes, key_of(wanted)) }

  ThemeSet { keys: Set.of(themes.map(it => key(it))) }
}

// Whether it has the theme, in some spelling.
pub fn ThemeSet.has(self, theme: Str) -> Bool { @keys.has(key(theme)) }

// Themes are compared by their keys, so "Non-con", "non con" and "noncon" are all the same.
fn key(theme: Str) -> Text {
  claim if is_plain_word(theme) { result.bytes == letters_of(theme) }

  // Both ways fold ASCII alike, and the proof can only follow the first.
  folded = if theme.bytes.is_ascii() { theme.lower_ascii() } else { fold(theme) }
  visible = without(folded, is_unseen)
  letters = without(visible, unicode.is_punctuation_or_symbol)
  prove if is_plain(theme) { letters.bytes == letters_of(theme) } by {
    only_letters_are_left(folded.bytes)
  }

  if not letters.is_empty() { return letters }

  // A theme may be just an emoji, or even just punctuation.
  symbols = without(visible, is_punctuation)
  if symbols.is_empty() { visible } else { symbols }
}

// People use ASCII's symbols and the trademark signs as punctuation too, as in "~🕷~" and "🕷™".
fn is_punctuation(c: Char) -> Bool {
  if c <= '~' {
    unicode.is_punctuation_or_symbol(c)
  } else {
    is_trademark_sign(c) or unicode.category(c).label.starts_with("P")
  }
}

fn is_trademark_sign(c: Char) -> Bool { c is '™' | '℠' }

// The search's folding drops accents, but doesn't know every alphabet's capitals.
fn fold(theme: Str) -> Text { text_search.fold(unicode.fold_full(spell_out(theme))) }

// Turns a sign that stands for letters, such as ⓖ, into those letters. NFKC would also turn ™ into
// "TM", and a musical note into a head and a stem that would count as a letter.
fn spell_out(theme: Str) -> Text {
  var spelled = "", pending = ""
  for c in theme.chars {
    if is_trademark_sign(c) or c is '\u{1d15e}'..='\u{1d164}' | '\u{1d1bb}'..='\u{1d1c0}' {
      spelled += "{unicode.nfkc(pending)}{c}"
      pending.clear()
    } else {
      pending.push_char(c)
    }
  }

  spelled + unicode.nfkc(pending)
}

fn is_unseen(c: Char) -> Bool { c.is_space() or unicode.is_default_ignorable(c) }

fn without(text: Str, is_dropped: fn(Char) -> Bool) -> Text {
  claim if text.bytes.is_ascii() { result.bytes == bytes_without(text, is_dropped) }

  var kept = ""
  for c in text.chars {
    invariant if text.bytes.is_ascii() {
      _rest.bytes.is_ascii()
        and kept.bytes + bytes_without(_rest, is_dropped) == bytes_without(text, is_dropped)
    }

    if not is_dropped(c) { kept.push_char(c) }
  }

  kept
}

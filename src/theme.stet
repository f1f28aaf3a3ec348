// A theme is a few words that tag a prompt, or that a member won't write.
import text_search
import unicode
import ../share/commas

// A theme has no comma, since two themes that were saved as one would match neither.
pub type Theme = Text
  where not it.is_blank() and it.char_count() <= 40 and commas.split(it).size == 1,
    "Enter a theme of up to 40 characters."

// Themes are saved in lower case, as tags usually are. That also keeps someone's way of typing from
// giving them away in the circle's merged list.
pub fn tidy(typed: Theme) -> Theme {
  tidied = unicode.lower_simple(unicode.trim(typed)).words().list().join(" ")
  Theme.of(tidied) else panic("tidying leaves a theme neither blank nor longer")
}

// Themes are compared by their keys, so "Non-con", "non con" and "noncon" are all the same.
fn key(theme: Str) -> Text {
  // The search's folding drops accents, but doesn't know every alphabet's capitals.
  folded = text_search.fold(unicode.fold_full(unicode.nfkc(theme)))
  visible = without(folded, c => c.is_space() or unicode.is_default_ignorable(c))
  letters = without(visible, unicode.is_punctuation_or_symbol)
  if letters.is_empty() { visible } else { letters }  // A theme may be just an emoji.
}

fn without(text: Str, is_dropped: fn(Char) -> Bool) -> Text {
  var kept = ""
  for c in text.chars {
    if not is_dropped(c) { kept.push_char(c) }
  }

  kept
}

pub fn is_same(a: Str, b: Str) -> Bool { key(a) == key(b) }

pub fn is_among(theme: Str, themes: [Theme]) -> Bool { themes.any(other => is_same(theme, other)) }

// Returns each theme once. They're sorted, so their order doesn't tell whose they were.
pub fn merged(themes: [Theme]) -> List<Theme> {
  var kept = List<Theme>()
  for theme in themes.sorted() {
    if not is_among(theme, kept) { kept.push(theme) }
  }

  kept
}

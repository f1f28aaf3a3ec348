// A theme is a few words that tag a prompt, or that a member won't write.
import calls
import text_search
import unicode
import ../share/commas

// A theme has no comma, since two themes that were saved as one would match neither.
pub type Theme = Text
  where not it.is_blank() and it.char_count() <= 40 and commas.split(it).size == 1,
    "Enter a theme of up to 40 characters."

// Returns the themes on a line that someone entered, tidied and in the order that they were typed.
pub fn parse(line: Str) -> List<Theme> {
  parts = commas.split(line).filter(part => not part.is_blank())
  if parts.is_empty() { fail calls.invalid("Enter at least one theme.") }
  parts.map(
    part => Theme.of(tidy(part)) else fail calls.invalid("Enter a theme of up to 40 characters.")
  )
}

// Themes are saved in lower case, as tags usually are. That also keeps someone's way of typing from
// giving them away in the circle's merged list.
fn tidy(typed: Str) -> Text {
  unicode.lower_simple(unicode.trim(typed)).words().list().join(" ")
}

// Themes are compared by their keys, so "Non-con", "non con" and "noncon" are all the same.
fn key(theme: Str) -> Text {
  // The search's folding drops accents, but doesn't know every alphabet's capitals.
  folded = text_search.fold(unicode.fold_full(unicode.nfkc(theme)))
  visible = without(folded, c => c.is_space() or unicode.is_default_ignorable(c))
  letters = without(visible, unicode.is_punctuation_or_symbol)
  if letters.is_empty() { visible } else { letters }  // A theme may be just an emoji.
}

fn without(text: Str, is_dropped: fn(Char) -> Bool) -> Text {
  var kept = ""
  for c in text.chars {
    if not is_dropped(c) { kept.push_char(c) }
  }

  kept
}

pub fn is_same(a: Str, b: Str) -> Bool { key(a) == key(b) }

pub fn is_among(theme: Str, themes: [Theme]) -> Bool { themes.any(other => is_same(theme, other)) }

// Keeps the first spelling of each theme. A line can have any number, so they aren't compared in
// pairs.
pub fn without_repeats(themes: [Theme]) -> List<Theme> {
  var kept = List<Theme>(), keys = Set<Text>()
  for theme in themes {
    if keys.add(key(theme)) { kept.push(theme) }
  }

  kept
}

// Returns each theme once. They're sorted, so their order doesn't tell whose they were.
pub fn merged(themes: [Theme]) -> List<Theme> { without_repeats(themes.sorted()) }

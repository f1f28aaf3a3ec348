// A theme is a few words that tag a prompt, or that a member won't write. This file reads themes
// from what someone entered, and its parts compare them.
part theme/matching, theme/lists, theme/specs, theme/lemmas

import calls
import text_search
import unicode
import ../share/separators

// A theme has no comma, since two themes that were saved as one would match neither. Nor does a
// saved one have a line break, since `parse` splits at those. But this type allows one: it was
// saved before they separated themes, and a saved type can't be narrowed. So where a direct call
// names one theme, to flag or remove it, a line break is just a gap in its spelling.
pub type Theme = Text
  where not it.is_blank() and it.char_count() <= 40 and separators.split_at_commas(it).size == 1,
    "Enter a theme of up to 40 characters."

// Returns the themes in what someone entered, tidied and in the order that they came.
pub fn parse(input: Str) -> List<Theme> {
  claim if succeeds { has_words_of(result, input) }
  claim if succeeds {
    every part in separators.split(input) { part.is_blank() or result.has(tidy(part)) }
  }

  all_parts = separators.split(input)
  parts = all_parts.filter(part => not part.is_blank())
  if parts.is_empty() { fail calls.invalid("Enter at least one theme.") }
  themes = parts.map(
    part => Theme.of(tidy(part)) else fail calls.invalid("Enter a theme of up to 40 characters.")
  )

  prove every i, part in parts {
    if is_plain_word(part) { key_of(themes[i]) == letters_of(part) }
  }

  prove every part in all_parts {
    if is_plain_word(part) { has_key(themes, letters_of(part)) }
  } by {
    words_are_not_blank(part)
  }

  themes
}

// Themes are saved in lower case, as tags usually are. That also keeps someone's way of typing from
// giving them away in the circle's merged list.
fn tidy(typed: Str) -> Text {
  claim if is_plain(typed) { is_plain(result) and letters_of(result) == letters_of(typed) }

  // The inner trim changes no answer, but the proof can follow it.
  trimmed = unicode.trim(typed.trim())
  prove if is_plain(typed) { trimmed == typed.trim() }
  lower = unicode.lower_simple(trimmed)
  proof trimming_keeps_letters(typed)
  proof lowering_keeps_letters(trimmed)
  proof splitting_keeps_letters(lower)
  proof joining_keeps_letters(lower.bytes.word_list())
  lower.words().list().join(" ")
}

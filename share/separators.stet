// What separates themes, wherever they're entered: a comma or a line break, and nothing else.
import unicode

// Keeps empty parts, so there's always at least one.
pub fn split(typed: Str) -> List<Str> {
  claim if typed.bytes.is_ascii() {
    every part in parts_of(typed) {
      any found in result { found.bytes == part }
    }
  }

  // Both ways split ASCII alike, and the proof can only follow the first.
  parts = if typed.bytes.is_ascii() { typed.split(',').list() } else { split_at_commas(typed) }
  parts.flat_map(part => part.split('\n').list()).flat_map(part => part.split('\r').list())
}

// The saved type `Theme` is defined by this, so a new kind of comma could make old data unreadable.
pub fn split_at_commas(text: Str) -> List<Str> {
  unicode.split_where(text, c => c is ',' | '，' | '、' | '،')
}

// Puts a comma for each line break, for a field that can't show one. It's none if there aren't any.
pub fn breaks_as_commas(text: Str) -> Text? {
  lines = text.replace("\r\n", "\n").replace("\r", "\n")
  if lines.has('\n') { lines.replace("\n", ", ") } else { none }
}

// What `split` should find in ASCII, for claims.
pub spec fn parts_of(typed: [u8]) -> [[u8]] {
  typed.parts(',').flat_map(part => part.parts('\n')).flat_map(part => part.parts('\r'))
}

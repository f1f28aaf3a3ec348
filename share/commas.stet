// A comma separates themes wherever they're entered, and no other mark does. A line break does too,
// which src/theme.stet and site/src/pasting.stet see to.
import unicode

// Keeps empty parts, so there's always at least one.
pub fn split(line: Str) -> List<Str> {
  unicode.split_where(line, c => c is ',' | '，' | '、' | '،')
}

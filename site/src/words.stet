// Wording that several screens use.
import locale
import text_search
import time { YearMonth }
import ../../src/theme { Theme }

pub fn month_and_year(month: YearMonth) -> Text { "{month_name(month)} {month.year}" }

pub fn month_name(month: YearMonth) -> Text { locale.month_name(month.month) }

// A list draws all of its options, so this keeps only the first few that match.
pub fn suggestions(known: [Theme], typed: Str) -> List<Theme> {
  var matches = known.filter(it => text_search.contains(it, typed))
  matches.truncate(50)
  matches
}

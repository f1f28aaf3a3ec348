// Wording that several screens use.
import locale
import time { YearMonth }

pub fn month_and_year(month: YearMonth) -> Text { "{month_name(month)} {month.year}" }

pub fn month_name(month: YearMonth) -> Text { locale.month_name(month.month) }

// How long the circle has to read the five, from when they're offered, before one can be picked.
pub table ReadingTime | hours: Int | title: Str {
  no_wait             | 0          | "None"
  one_day             | 24         | "24 hours"
  two_days            | 48         | "48 hours"
}

table Word | typed: Str     | meant: Str {
  snowed   | "snowed"       | "snowed"
  shouted  | "SNOWED"       | "snowed"
  broken   | "snow\u{ad}ed" | "snowed"
  inn      | "inn"          | "inn"
  composed | "café"         | "café"
  apart    | "cafe\u{301}"  | "café"
}

// A page shows each of these as one space.
table Gap  | typed: Str {
  single   | " "
  double   | "  "
  line     | "\r\n"
  tab      | "\t"
  no_break | "\u{a0}"
  hidden   | " \u{200b} "
}

type Typing = List<(Word, Gap)> where 1 <= it.size <= 3

fn typed(words: Typing) -> Prompt {
  text = words.map(((word, gap)) => "{word.typed}{gap.typed}").join("")
  Prompt { text: PromptText(text), themes: ["fluff"] }
}

test "two prompts are the same just when their words are" (first: Typing, second: Typing) {
  has_same_words = first.map(it => Text(it.0.meant)) == second.map(it => Text(it.0.meant))
  expect typed(first).is_same(typed(second)) == has_same_words
  expect typed(first).is_same(typed(Typing(first.map(it => (it.0, second[0].1)))))
}

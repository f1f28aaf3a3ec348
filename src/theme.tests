pub fn is_among(theme: Str, themes: [Theme]) -> Bool { themes.any(other => is_same(theme, other)) }

test "themes match whatever their capitals, accents, spaces and punctuation" {
  expect is_same("non-con", each("Non-Con", "noncon", " non  con ", "non–con", "ＮＯＮＣＯＮ"))
  expect is_same("non-con", each("non\u{a0}con", "non\u{200b}con"))
  expect is_same("café au", each("CAFE AU", "cafe\u{301} au"))
  expect is_same("hurt/comfort", "Hurt & Comfort")
  expect is_same("СМЕРТЬ", "смерть") and is_same("Ϩ", "ϩ")
}

test "different themes don't match, even if one is part of the other or has no letters" {
  expect not is_same("war", each("warmth", "star wars", "wa"))
  expect not is_same("🕷", "🐍") and is_same("🕷", "🕷\u{fe0f} ")
  expect not is_same("死", "愛")
}

test "punctuation and spaces round a theme never stop it from matching, in any script" {
  set_time_limit(2m)
  characters = List.filled_by(0x20000, code => code).filter_map(code => Char.of(u32(code)))
  themes = characters.map(c => "{c}").filter(it => is_more_than_punctuation(it))
  expect themes.size > 80_000
  (before, after) = each(("", "!!"), ("#", "."), ("“", "” "), ("~", "~"), ("¡", "…"), ("「", "」"))
  expect themes.filter(theme => not is_same(theme, "{before}{theme}{after}")) == []
}

// It's folded first, since a few letters and symbols are just ways to write an apostrophe or a
// dash.
fn is_more_than_punctuation(theme: Str) -> Bool {
  if theme is "™" | "℠" { return false }
  fold(theme).chars.any(c => {
    kind = unicode.category(c).label[0]
    not unicode.is_default_ignorable(c) and (kind is 'L' | 'N' or (kind == 'S' and c > '~'))
  })
}

test "no sign counts beside a word, unless it stands for letters or digits" {
  characters = List.filled_by(0x20000, code => code).filter_map(code => Char.of(u32(code)))
  signs = characters.filter(c => unicode.category(c).label[0] is 'P' | 'S')
  expect signs.size > 8_000
  misread = signs.filter(sign => {
    meant = if sign is '™' | '℠' { Text("") } else { letters_for(sign) }
    not is_same("grief{sign}", "grief{meant}")
      or not is_same("{sign}gr{sign}ief", "{meant}gr{meant}ief")
      or is_same("grief{sign}", "grief") != meant.is_empty()
  })

  expect misread == []
}

// How Unicode spells the sign out, or "" if that has no letter or digit. The two Japanese voicing
// marks are part of the letter before them.
fn letters_for(sign: Char) -> Text {
  spelled = unicode.nfkc("{sign}")
  if sign is '゛' | '゜' { return spelled }
  if spelled.chars.any(c => unicode.category(c).label[0] is 'L' | 'N') { spelled } else { "" }
}

test "a trademark sign is punctuation, so it only counts in a theme that has nothing else" {
  sign = each("™", "℠", "™\u{fe0f}")
  expect is_same("🕷{sign}", "🕷") and is_same(" {sign} ", sign)
  expect not is_same(sign, each("tm", "sm", "!", "™℠"))
}

// Without this, a theme in ASCII might not match its own spelling with a curly quote or a dash.
test "ASCII is split and folded as all other text is" (codes: List<u8>) {
  drawn = codes.map(code => "{Char(code % 128)}").join("")
  every_character = List.filled_by(128, code => "{Char(u8(code))}").join("")
  for typed in [copy drawn, copy every_character, ",{drawn},,"] {
    expect fold(typed) == typed.lower_ascii()
    expect separators.split(typed) + ["é"] == separators.split("{typed},é")
  }
}

test "a theme is saved in lower case, with single spaces" {
  expect tidy("  Major   Character Death ") == "major character death"
}

test "each of the four commas and two line breaks separates themes, and nothing else does" {
  expect parse("spiders，🕷") == ["spiders", "🕷"]
  for c in List.filled_by(0x20000, code => code).filter_map(code => Char.of(u32(code))) {
    expect parse("a{c}b").size == if ",，、،\n\r".contains("{c}") { 2 } else { 1 }
  }
}

test "a theme's 40 characters are counted once it's tidied" {
  expect parse("war,  {"é".repeat(40)} \u{3000}").size == 2
  expect parse("é".repeat(41)) fails e and e.message.contains("40 characters")
}

test "any theme can be tidied, and is still the same theme" (typed: Theme) {
  on_one_line = typed.replace("\n", " ").replace("\r", " ")
  expect parse(on_one_line) is [tidied] and is_same(tidied, typed)
}

test "a merged list is the same whoever's themes come first" {
  expect merged(["zombies", "non con", "gore", "non-con", "gore"]) == ["gore", "non con", "zombies"]
  expect merged(["non-con", "gore", "zombies", "non con"]) == ["gore", "non con", "zombies"]
}

test "merging loses no theme, and makes none up" (themes: List<Theme>) {
  kept = merged(themes)
  expect themes.all(theme => is_among(theme, kept)) and kept.all(theme => themes.has(theme))
}

test "every capital letter matches its small one" {
  for c in List.filled_by(0x20000, code => code).filter_map(code => Char.of(u32(code))) {
    small = unicode.lower_char(c)
    if small != c { expect is_same("{c}", "{small}") }
  }
}

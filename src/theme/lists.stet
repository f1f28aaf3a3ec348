// Lists that have each theme once.
part of theme

// Adds the themes that aren't listed yet, and leaves those that are just as they're spelled.
pub fn extended(listed: [Theme], added: [Theme]) -> List<Theme> {
  claim every theme in listed { result.has(theme) }
  claim has_all(result, added)
  claim every theme in result { listed.has(theme) or added.has(theme) }
  claim result.size <= listed.size + added.size

  already = ThemeSet.of(listed)
  listed + without_repeats(added).filter(theme => not already.has(theme))
}

// Returns each theme once. They're sorted, so their order doesn't tell whose they were.
pub fn merged(themes: [Theme]) -> List<Theme> {
  claim has_all(result, themes)
  claim every theme in result { themes.has(theme) }

  without_repeats(themes.sorted())
}

// Keeps the first spelling of each theme. An input can have any number, so they aren't compared in
// pairs.
fn without_repeats(themes: [Theme]) -> List<Theme> {
  claim has_all(result, themes)
  claim every theme in result { themes.has(theme) }
  claim result.size <= themes.size

  var kept = List<Theme>(), keys = Set<Text>()
  for at, theme in themes {
    invariant has_all(kept, themes[..at])
    invariant every seen in keys {
      any earlier in kept { key_of(earlier) == seen.bytes }
    }

    if keys.add(key(theme)) { kept.push(theme) }
  }

  kept
}

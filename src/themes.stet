// A member's own list of the themes that they won't write.
import calls
import server/backend { User }
import server/private_rows { Private }
import ../share/common_themes
import ./access
import ./state { State, ThemeList }
import ./theme { Theme }

const max_themes = 50

export query mine(user: User, db: State) -> List<Theme> {
  access.own_themes(db, access.member(db, user)).sorted()
}

// The words to suggest for a list or a tag. A theme only rules out a prompt if both use the same
// word, so these have all that the rounds have shown, but nothing that's still private.
export query known(user: User, db: State) -> List<Theme> {
  _ = access.member(db, user)
  var themes = Set.of(common_themes.often_avoided + common_themes.tropes)
  for round in db.rounds.all().values() {
    tags = round.offer?.prompts.flat_map(prompt => prompt.themes) else []
    for shown in round.ruled_out + tags { themes.add(shown) }
  }

  theme.merged(themes.into_list().filter_map(it => Theme.of(it)))
}

// A call names only the themes to add or remove, so a screen that's out of date can't undo
// another's change.
export mutation add(user: User, edit db: State, typed: Text) {
  listed = access.own_themes(db, access.member(db, user))
  themes = theme.without_repeats(listed + theme.parse(typed))
  if themes.size > max_themes {
    fail calls.invalid("A list can have {max_themes} themes. Remove some to make room.")
  }

  db.avoided.put(user.id, Private(user.id, ThemeList { themes }))
}

export mutation remove(user: User, edit db: State, removed: Theme) {
  var themes = access.own_themes(db, access.member(db, user))
  themes.retain(kept => not theme.is_same(kept, removed))
  db.avoided.put(user.id, Private(user.id, ThemeList { themes }))
}

// A member's own list of the themes that they won't write.
import calls
import server/backend { User }
import server/private_rows { Private }
import ./access
import ./state { State, ThemeList }
import ./theme { Theme }

const max_themes = 50

export query mine(user: User, db: State) -> List<Theme> {
  access.own_themes(db, access.member(db, user)).sorted()
}

// Each call adds or removes one theme, so a screen that's out of date can't undo another's change.
export mutation add(user: User, edit db: State, typed: Theme) {
  var themes = access.own_themes(db, access.member(db, user))
  added = theme.tidy(typed)
  if theme.is_among(added, themes) { return }
  if themes.size >= max_themes {
    fail calls.invalid("A list can have {max_themes} themes. Remove one to make room.")
  }

  themes.push(added)
  db.avoided.put(user.id, Private(user.id, ThemeList { themes }))
}

export mutation remove(user: User, edit db: State, removed: Theme) {
  var themes = access.own_themes(db, access.member(db, user))
  themes.retain(kept => not theme.is_same(kept, removed))
  db.avoided.put(user.id, Private(user.id, ThemeList { themes }))
}

// A member's own list of the themes that they won't write.
import calls
import server/backend { User }
import ../share/common_themes
import ./access
import ./state { State }
import ./theme { Theme }

const max_themes = 50

export query mine(user: User, db: State) -> List<Theme> {
  access.own_themes(db, access.member(db, user)).sorted()
}

// The words to suggest for a list or a tag. A theme only rules out a prompt if both use the same
// word, so these have all that the rounds have shown, but nothing that's still private.
export query known(user: User, db: State) -> List<Theme> {
  _ = access.member(db, user)
  var themes = Set.of(common_themes.often_avoided + common_themes.tropes)
  for round in db.rounds.all().values() {
    tags = round.offer?.prompts.flat_map(prompt => prompt.themes) else []
    for shown in round.ruled_out + tags { themes.add(shown) }
  }

  theme.merged(themes.into_list().filter_map(it => Theme.of(it)))
}

// A call names only the themes to add or remove, so a screen that's out of date can't undo
// another's change.
export mutation add(user: User, edit db: State, typed: Text) {
  spec before = (old db).themes_of(user.id)

  // The list keeps what it had, and gains every theme that was typed, and nothing else.
  claim if succeeds {
    every listed in before { db.themes_of(user.id).has(listed) }
  }

  claim if succeeds { theme.keeps_input(db.themes_of(user.id), typed) }
  claim if succeeds {
    every kept in db.themes_of(user.id) { before.has(kept) or theme.parse(typed).has(kept) }
  }

  // A member's input is accepted if there's room for it.
  claim if (old db).is_in_circle(user.id) and theme.parse(typed) returns parsed {
    succeeds or before.size + parsed.size > 50
  }

  listed = access.own_themes(db, access.member(db, user))
  themes = theme.extended(listed, theme.parse(typed))
  if themes.size > max_themes {
    fail calls.invalid("A list can have {max_themes} themes. Remove some to make room.")
  }

  db.save_themes(user.id, themes)
}

// A list that an earlier release saved may have both "trauma" and "trauma™". Its owner can remove
// either and still be protected by the other.
export mutation remove(user: User, edit db: State, removed: Theme) {
  spec before = (old db).themes_of(user.id)

  // Just that spelling goes, or if it isn't on the list, just that theme.
  claim if succeeds {
    every listed in before {
      db.themes_of(user.id).has(listed)
        == if before.has(removed) {
          listed != removed
        } else {
          theme.key_of(listed) != theme.key_of(removed)
        }
    }
  }

  var themes = access.own_themes(db, access.member(db, user))
  if themes.has(removed) {
    themes.retain(kept => kept != removed)
    prove every listed in before { themes.has(listed) == (listed != removed) }
  } else {
    themes.retain(kept => not theme.is_same(kept, removed))
    prove every listed in before {
      themes.has(listed) == (theme.key_of(listed) != theme.key_of(removed))
    }
  }

  db.save_themes(user.id, themes)
}

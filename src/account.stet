// Joining, signing in, and a user's own account.
import calls { Edit }
import server/backend { Password, Session, User }
import ./access
import ./account_mail
import ./names
import ./person { Name, Person }
import ./state { database, State }

// `newcomers` is how many people are waiting to be let in, and is 0 for all but hosts.
pub data Me { name: Name, is_host: Bool, is_on_break: Bool, wants_mail: Bool, newcomers: Int }

export query me(user: User, db: State) -> Me {
  member = access.member(db, user)
  saved = own_row(db, member)
  waiting = db.people.all().values().count(other => other.standing is :waiting)
  Me {
    name: saved.name,
    is_host: member.is_host,
    is_on_break: saved.standing is :on_break,
    wants_mail: saved.wants_mail,
    newcomers: if member.is_host { waiting } else { 0 },
  }
}

export mutation rename(user: User, edit db: State, name: Edit<Name>) -> Name {
  // A member is only refused a name that's another's, and that they don't already share.
  claim if (old db).is_in_circle(user.id)
      and (old db).people.row(user.id) is some(was)
      and name.over(was.name) returns wanted {
    succeeds == (names.is_same(wanted, was.name) or not names.is_in_use(old db, user.id, wanted))
  }

  saved = own_row(db, access.member(db, user))
  new_name = name.over(saved.name)

  // Two members may have shared a name since before that was refused.
  if not names.is_same(new_name, saved.name) { names.check_is_free(db, user.id, new_name) }
  db.people.put(user.id, Person { ..saved, name: new_name })
  new_name
}

export mutation set_break(user: User, edit db: State, is_on_break: Bool) {
  db.people.put(user.id, own_row(db, access.member(db, user)).with_break(is_on_break))
}

export mutation set_wants_mail(user: User, edit db: State, wants_mail: Bool) {
  db.people.put(user.id, Person { ..own_row(db, access.member(db, user)), wants_mail })
}

fn own_row(db: State, member: access.Member) -> Person {
  db.people.get(member.id) else panic("every member has a row")
}

// The page calls this twice: the first call mails a code, and the second brings it. Without that, a
// stranger could take someone's address, and be let in by a host who goes by it. The
// function that's passed last runs in the transaction that adds the user.
export mutation join(
  edit session: Session,
  name: Name,
  email: Text,
  password: Password,
  code: Text?,
) by anyone {
  safe to repeat

  account_mail.check_can_send()
  backend.sign_up_with_code(edit session, email, password, code, database, (draft, user) => {
    draft.state.people.insert(user.id, Person { name, standing: :waiting, joined: draft.tx.now })
  })
}

export mutation sign_in(edit session: Session, email: Text, password: Password) by anyone {
  safe to repeat

  backend.sign_in(edit session, email, password, database)
}

export mutation change_password(
  edit session: Session,
  user: User,
  old_password: Password,
  new_password: Password,
) {
  backend.change_password(edit session, user, old_password, new_password, database, (_, _) => {})
}

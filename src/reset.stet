// Choosing a password by a mailed link, for someone who has forgotten theirs or has been invited.
import server/backend { Password, Session, Tx }
import server/backend_password_reset
import ./access
import ./account_mail
import ./names
import ./person { Person, Standing }
import ./state { database, State }

// This succeeds whether or not the address has an account, so it can't be used to look for members.
export mutation send_link(edit session: Session, email: Text) by anyone {
  account_mail.check_can_send()
  backend_password_reset.request(session, email, database)
}

// A link works once. This signs the member out everywhere, and doesn't sign them in.
export mutation set_password(edit session: Session, code: Text, password: Password) by anyone {
  backend_password_reset.finish(session, code, password, database, (draft, account) => {
    accept_invitation(edit draft.state, draft.tx, account.id)
  })
}

// If its sender is no longer a host, they wait to be let in like any newcomer.
fn accept_invitation(edit db: State, tx: Tx, id: Str) {
  if db.people.get(id) is some(saved) and saved.standing is :invited {
    is_vouched_for = saved.invited_by is some(sender) and access.is_host(db, tx, sender)
    standing = if is_vouched_for { Standing.active } else { Standing.waiting }
    name = if is_vouched_for { names.on_arrival(db, id, saved.name) } else { copy saved.name }
    db.people.put(id, Person { ..saved, name, standing, joined: tx.now })
    prove if is_vouched_for { not names.is_in_use(db, id, db.name_of(id)) }
  }
}

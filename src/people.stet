// What hosts do to other people's accounts. Hosts can demote or remove each other, but not
// themselves, so one is always left.
//
// Nothing here sets a password or an address, since whoever can do that can sign in as anyone, and
// read what's private to them. People choose their own passwords, by a link that's mailed to them.
import calls
import error
import fields
import server/backend { After, Staff, Tx }
import server/members
import server/password_reset
import ./access
import ./account_mail
import ./activity { LastActive }
import ./membership
import ./names
import ./person { HostAction, Name, Person, Standing }
import ./roles { Role }
import ./state { database, State }

// If the role went to whoever joined first, a stranger could take over a new server. If no host
// can sign in, a new ADMIN_EMAIL adds another, who can then remove the old ones.
pub fn add_first_host() {
  members.add_admin_from_env_with(
    "ADMIN_EMAIL",
    "ADMIN_PASSWORD",
    database,
    Role.host.rank(),
    (draft, host) => {
      if not roles.is_host(draft.tx.role) { panic("the new host makes this change") }
      name = names.on_arrival(draft.state, host.id, "Host")
      first = Person { name, standing: :active, joined: draft.tx.now }
      draft.state.people.insert(host.id, first)
    },
  )
}

pub data Account {
  key id: Text,
  name: Text,
  email: Text,
  standing: Standing,
  is_host: Bool,
  is_me: Bool,
  last_active: LastActive,
}

pub Account is fields.Fields

export query list(host: Staff) -> List<Account> {
  db = database.state()
  access.check_host(db, host.id)
  times = activity.of_everyone(db)
  database.members().list().items.filter_map(account => {
    saved = try db.people.get(account.id)
    Account {
      id: account.id,
      name: saved.name,
      email: account.name,
      standing: saved.standing,
      is_host: roles.is_host(account.role),
      is_me: account.id == host.id,
      last_active: times[account.id],
    }
  })
}

// Mails someone a link. Until they've used it, inviting them again sends a new one. Checking the
// mail settings needs a port, which a transaction can't use. So this returns `After`, and
// Invitation's `save` is the transaction.
export mutation invite(_: Staff, name: Name, email: Text) -> After<Invitation, ()> {
  account_mail.check_can_send()
  After(Invitation { name, email })
}

data Invitation { name: Name, email: Text }

Invitation is backend.Change {
  fn save(self, host: Staff, edit db: State, edit tx: Tx) {
    access.check_host(db, tx.user_id)
    invitee = password_reset.invite(edit tx, @email, members.as_staff(host), database) catch e {
      if e.client_code() != "taken" { fail e }
      fail error.conflict("That email address already has an account.", code: "taken")
    }

    names.check_is_free(db, invitee.id, @name)
    if db.people.get(invitee.id) is some(saved) and saved.standing is not :invited {
      panic("an address that has joined can't be invited")
    }

    guest = Person { name: @name, standing: :invited, joined: tx.now, invited_by: tx.user_id }
    db.people.put(invitee.id, guest)
  }
}

// Erases someone who hasn't accepted, which ends their link and frees their address.
export mutation withdraw(host: Staff, edit db: State, edit tx: Tx, id: Text) {
  access.check_host(db, tx.user_id)
  if find(db, id).standing is not :invited { fail calls.invalid("They've already joined.") }
  members.withdraw_invitation(edit tx, id, members.as_staff(host), database)
  db.people.remove(id)
}

// This is for a newcomer, and for someone who was removed.
export mutation let_in(host: Staff, edit db: State, edit tx: Tx, id: Text) {
  access.check_host(db, tx.user_id)
  saved = find(db, id)
  match saved.standing {
    :active | :on_break => return
    :invited => fail calls.invalid("They'll be in once they've accepted their invitation.")
    :removed => members.enable(edit tx, id, members.as_staff(host), database)
    :waiting => {}
  }

  name = names.on_arrival(db, id, saved.name)
  save_openly(edit db, tx, id, Person { ..saved, name, standing: :active, joined: tx.now })
  prove membership.is_or_was_in(old db, id) or not names.is_in_use(db, id, db.name_of(id))
}

// The page doesn't ask before this, so it mustn't remove someone whom another host has just let in.
export mutation turn_away(host: Staff, edit db: State, edit tx: Tx, id: Text) {
  access.check_host(db, tx.user_id)
  saved = find(db, id)
  if saved.standing is not :waiting { fail calls.invalid("{saved.name} is no longer waiting.") }
  if membership.has_left_a_trace(db, id) { panic("a newcomer has never been in the circle") }
  members.disable(edit tx, id, members.as_staff(host), database)
  db.people.put(id, Person { ..saved, standing: :removed })
}

// They're signed out and can't sign in, and their rows stay.
export mutation remove(host: Staff, edit db: State, edit tx: Tx, id: Text) {
  claim before members.set_role(_, _, rank, _, _) { not roles.is_host(rank) }

  access.check_host(db, tx.user_id)
  saved = find_member(db, id)
  if id == tx.user_id {
    fail calls.forbidden("You can't remove yourself. Ask another host.")
  }

  members.set_role(edit tx, id, Role.member.rank(), members.as_staff(host), database)
  members.disable(edit tx, id, members.as_staff(host), database)
  save_openly(edit db, tx, id, Person { ..saved, standing: :removed })
}

export mutation set_role(host: Staff, edit db: State, edit tx: Tx, id: Text, role: Role) {
  // Only a member is given a role, and only by a host who is in the circle and is someone else.
  claim before members.set_role(_, given_to, _, _, _) {
    (old db).is_in_circle(given_to)
      and (old db).is_in_circle(old tx.user_id)
      and given_to != old tx.user_id
  }

  access.check_host(db, tx.user_id)
  _ = find_member(db, id)
  if id == tx.user_id {
    fail calls.forbidden("You can't change your own role. Ask another host.")
  }

  members.set_role(edit tx, id, role.rank(), members.as_staff(host), database)
  db.mark_active(tx.user_id, tx.now)  // Roles aren't in State, so `activity.counts` can't see this.
}

// This is for a member who has gone quiet, and would otherwise stay at the front of every line.
export mutation set_break(_: Staff, edit db: State, edit tx: Tx, id: Text, is_on_break: Bool) {
  access.check_host(db, tx.user_id)
  save_openly(edit db, tx, id, find_member(db, id).with_break(is_on_break))
}

// Saves a member's new standing, and puts it on the record that everyone sees beside the turns.
fn save_openly(edit db: State, tx: Tx, id: Str, changed: Person) {
  claim if succeeds {
    every other: Text {
      other == id or membership.is_or_was_in(db, other) == membership.is_or_was_in(old db, other)
    }
  }

  (was, now) = (find(db, id).standing, changed.standing)
  db.people.put(id, changed)
  if was != now {
    done = HostAction { by: tx.user_id, member: id, was, now, at: tx.now }
    db.host_actions.insert(db.host_actions.size() + 1, done)
  }
}

fn find(db: State, id: Str) -> Person {
  db.people.get(id) else fail calls.not_found("They no longer have an account.")
}

fn find_member(db: State, id: Str) -> Person {
  saved = find(db, id)
  if not saved.standing.is_in_circle() { fail calls.invalid("{saved.name} isn't in the circle.") }
  saved
}

// Pen names. They're compared by their wording, and belong to members, present or removed.
import calls
import ./membership
import ./person { Name }
import ./state { State }
import ./wording

pub fn is_same(a: Str, b: Str) -> Bool { wording.of(a) == wording.of(b) }

// Whether a member other than `id` has the name.
pub fn is_in_use(db: State, id: Str, name: Str) -> Bool {
  claim result == any (other, person) in db.people.entries() {
    other != id and membership.is_or_was_in(db, other) and is_same(person.name, name)
  }

  db.people.all().to_list().any(((other, person)) => {
    other != id and is_same(person.name, name) and membership.is_or_was_in(db, other)
  })
}

pub fn check_is_free(db: State, id: Str, name: Str) {
  if is_in_use(db, id, name) { fail calls.invalid("A member already has that name.") }
}

// The name that someone has once they come into the circle. A member who comes back keeps theirs.
pub fn on_arrival(db: State, id: Str, name: Name) -> Name {
  claim membership.is_or_was_in(db, id) or not is_in_use(db, id, result)
  claim if membership.is_or_was_in(db, id) or not is_in_use(db, id, name) { result == name }

  if membership.is_or_was_in(db, id) or not is_in_use(db, id, name) { return name }
  var number = 2
  while is_in_use(db, id, numbered(name, number)) { number += 1 }
  numbered(name, number)
}

fn numbered(name: Name, number: Int) -> Name {
  ending: Text = " {number}"
  Name("{name.first_chars(40 - ending.size)}{ending}")
}

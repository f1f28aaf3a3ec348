// Pen names. They're compared as prompts are, and belong to members, present or removed.
import calls
import ./person { Name }
import ./prompt { wording }
import ./round { Round }
import ./state { State }

pub fn is_same(a: Str, b: Str) -> Bool { wording(a) == wording(b) }

// Whether a member other than `id` has the name.
pub fn is_in_use(db: State, id: Str, name: Str) -> Bool {
  claim result == any (other, person) in db.people.entries() {
    other != id and is_member(db, other) and is_same(person.name, name)
  }

  db.people.all().to_list().any(((other, person)) => {
    other != id and is_same(person.name, name) and is_member(db, other)
  })
}

pub fn check_is_free(db: State, id: Str, name: Str) {
  if is_in_use(db, id, name) { fail calls.invalid("A member already has that name.") }
}

// The name that someone has once they come into the circle. A member who comes back keeps theirs.
pub fn on_arrival(db: State, id: Str, name: Name) -> Name {
  claim is_member(db, id) or not is_in_use(db, id, result)
  claim if is_member(db, id) or not is_in_use(db, id, name) { result == name }

  if is_member(db, id) or not is_in_use(db, id, name) { return name }
  var number = 2
  while is_in_use(db, id, numbered(name, number)) { number += 1 }
  numbered(name, number)
}

fn numbered(name: Name, number: Int) -> Name {
  ending: Text = " {number}"
  Name("{name.first_chars(40 - ending.size)}{ending}")
}

// Whether they're in the circle, or once were. A newcomer who is turned away is `removed` too.
pub fn is_member(db: State, id: Str) -> Bool {
  db.is_in_circle(id) or (db.people.get(id)?.standing == some(:removed) and has_a_past(db, id))
}

// A member's removal is on the record, unless it's older than that. Then all that tells them from a
// newcomer is what they left behind.
pub fn has_a_past(db: State, id: Str) -> Bool {
  with_an_open_past(db).has(id) or db.avoided.has(id) or db.ideas.count_under(id) > 0
}

// Everyone whom the record, a round or a story names, some of them many times.
pub fn with_an_open_past(db: State) -> List<Text> {
  claim every id: Text {
    result.has(id)
      == (any (_, done) in db.host_actions.entries() { done.member == id }
        or any (_, round) in db.rounds.entries() { named_in(round).has(id) }
        or any ((_, author), _) in db.stories.entries() { author == id })
  }

  on_record = db.host_actions.all().values().map(done => done.member)
  in_rounds = db.rounds.all().values().flat_map(named_in)
  authors = db.stories.all().keys().map(((_, author)) => author)
  prove every id: Text {
    in_rounds.has(id) == any (_, round) in db.rounds.entries() { named_in(round).has(id) }
  }

  prove every id: Text {
    authors.has(id) == any ((_, author), _) in db.stories.entries() { author == id }
  }

  on_record + in_rounds + authors
}

fn named_in(round: Round) -> List<Text> { round.involved() + round.passes.map(pass => pass.by) }

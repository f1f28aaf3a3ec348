// Who may see and do what. An export that's for hosts takes `Staff` as well. Each asks
// these functions, and doesn't test the user itself.
import calls
import server/backend { Tx, User }
import server/private_rows { Private }
import ../share/step { Step }
import ../share/stuck { stuck_message }
import ./prompt { Prompt }
import ./roles
import ./round { Round }
import ./state { State }
import ./terms
import ./theme { Theme }

// A caller who is in the circle. Only `member` can make one.
pub check Member { pub readonly id: Text, pub readonly is_host: Bool }

pub fn member(db: State, user: User) -> Member {
  claim succeeds == (db.people.row(user.id)?.standing is some(:active | :on_break))
  claim if succeeds { result.id == user.id }

  if not db.is_in_circle(user.id) {
    fail calls.forbidden("A host hasn't let you in yet.").with_code("waiting")
  }

  Member { id: user.id, is_host: roles.is_host(user.role) }
}

// `Staff` only says what role an account has. A host has to be in the circle too.
pub fn check_host(db: State, id: Str) {
  claim succeeds == (db.people.row(id)?.standing is some(:active | :on_break))

  if not db.is_in_circle(id) { fail calls.forbidden("You aren't in the circle.") }
}

// Whether someone other than the caller is a host, as of this change.
pub fn is_host(db: State, tx: Tx, id: Str) -> Bool {
  db.is_in_circle(id) and tx.members.get(id) is some(account) and roles.is_host(account.role)
}

// ## Rounds

// Every member may see every round.
pub fn round(db: State, _member: Member, number: Int) -> Round {
  db.rounds.get(number) else fail calls.not_found("There's no such round.")
}

// Returns the round if it's waiting for this member to take this step.
pub fn own_turn(db: State, member: Member, number: Int, step: Step) -> Round {
  // The rules would all hold if every step were refused, so this says just when one is allowed.
  claim succeeds
    == (db.rounds.row(number) is some(open)
      and open.called_off is none
      and not terms.is_all_flagged(open)
      and match step {
        :offer => open.cast.offer == member.id and open.offer is none
        :cut => open.cast.cut == member.id and open.offer is not none and open.cut is none
        :pick => open.cast.pick == member.id and open.cut is not none and open.pick is none
      })

  saved = round(db, member, number)
  holder = saved.cast.holder(step)
  if holder != member.id {
    fail calls.forbidden("It's up to {db.name_of(holder)} to {step.task}.")
  }

  if saved.called_off is not none { fail calls.invalid("This round has been called off.") }
  if saved.is_taken(step) {
    fail calls.invalid("You've already taken that step, and it can't be changed.")
  }

  if saved.due() != step {
    fail calls.invalid("The step before yours hasn't been taken yet.")
  }

  if saved.is_stuck() { fail calls.invalid(stuck_message) }
  saved
}

// How long a round waits for a member before a host may pass for them. Without this, a host could
// choose who gets a step by passing until it reached them.
const patience = 72h

// Returns why the member may not pass this step on, or none if they may. The board asks this too,
// to decide whether to draw the button. The call still fails if nobody is free to take the step.
pub fn pass_refusal(db: State, member: Member, saved: Round, step: Step, now: Moment) -> Str? {
  // Nobody who is still in the circle loses a step against their will in its first three days.
  claim if result is none
      and saved.cast.holder(step) != member.id
      and db.is_in_circle(saved.cast.holder(step)) {
    member.is_host and now >= saved.waiting_since() + 72h
  }

  // A round isn't held up by a member who has left or gone quiet, or who would rather not.
  claim if saved.is_open() and not saved.is_taken(step) {
    (result is none)
      == (not terms.is_all_flagged(saved)
        and (saved.cast.holder(step) == member.id
          or (member.is_host
            and (not db.is_in_circle(saved.cast.holder(step))
              or terms.has_waited_three_days(saved, step, now)))))
  }

  holder = saved.cast.holder(step)
  if not saved.is_open() { return "This round is over." }
  if saved.is_taken(step) { return "That step has already been taken." }
  if saved.is_stuck() { return stuck_message }
  if holder == member.id { return none }
  if not member.is_host { return "That isn't your step." }
  is_overdue = saved.due() == step and now >= saved.waiting_since() + patience
  if is_overdue or not db.is_in_circle(holder) { return none }
  "A host can only pass for someone once the round has waited three days for them."
}

// ## Flags

const flags_a_round = 2

// Only its own member may see this, since to watch it change would show who had flagged.
pub fn flags_left(db: State, member: Member, number: Int) -> Int {
  flags_a_round - db.flags_used_by(number, member.id)
}

// ## Stories

pub fn may_remove_story(member: Member, author_id: Str) -> Bool {
  member.id == author_id or member.is_host
}

// ## Private rows

// Returns none if the row is someone else's.
pub fn own<T>(member: Member, stored: Private<T>) -> read T? {
  from stored

  claim (result is not none) == (stored.owner == member.id)

  stored.read(private_rows.read_as(member.id))
}

pub fn own_themes(db: State, member: Member) -> List<Theme> {
  claim result == db.themes_of(member.id)

  stored = db.avoided.get(member.id) else return []
  own(member, stored)?.themes else panic("a list is saved under its owner's id")
}

pub fn own_idea(db: State, member: Member, id: Str) -> Prompt? {
  stored = try db.ideas.get((member.id, id))
  copy try own(member, stored)
}

// How long a removed member's list goes on counting. Without this, a host could remove someone just
// to start a round that ignored their list.
const grace = 720h

// Returns the themes on the lists that count in a round which begins now. Only starting a round may
// call this, since to watch it change would show who had added what.
pub fn everyones_themes(db: State, now: Moment) -> List<Theme> {
  claim every (_, list) in db.avoided.entries() {
    if has_list_that_counts(db, list.owner, now)
        and list.read(private_rows.read_as(list.owner)) is some(kept) {
      every avoided in kept.themes { result.has(avoided) }
    }
  }

  // Nothing else is ruled out, such as a theme of someone who was removed long ago.
  claim every avoided in result {
    any (_, list) in db.avoided.entries() {
      has_list_that_counts(db, list.owner, now)
        and list.read(private_rows.read_as(list.owner)) is some(kept)
        and kept.themes.has(avoided)
    }
  }

  removals = db.host_actions.all().values().filter(it => it.now is :removed and now < it.at + grace)
  just_removed = Set.of(removals.map(it => it.member))
  lists = db.avoided.all()
    .values()
    .filter(list => { db.is_in_circle(list.owner) or just_removed.has(list.owner) })

  themes = lists.flat_map(list => list.read(private_rows.read_as(list.owner))?.themes else [])
  prove every (_, list) in db.avoided.entries() {
    if has_list_that_counts(db, list.owner, now) { lists.has(list) }
  }

  prove every list in lists { has_list_that_counts(db, list.owner, now) }
  prove every list in lists {
    if list.read(private_rows.read_as(list.owner)) is some(kept) {
      every avoided in kept.themes { themes.has(avoided) }
    }
  }

  once_each = Set.of(themes).into_list().sorted()
  prove every avoided in themes { once_each.has(avoided) }
  prove every avoided in once_each {
    any list in lists {
      list.read(private_rows.read_as(list.owner)) is some(kept) and kept.themes.has(avoided)
    }
  }

  once_each
}

// Whether they're in the circle, on a break or not, or were removed less than 30 days ago.
spec fn has_list_that_counts(db: State, id: Text, now: Moment) -> Bool {
  db.people.row(id)?.standing is some(:active | :on_break)
    or any (_, done) in db.host_actions.entries() {
      done.member == id and done.now is :removed and now < done.at + 720h
    }
}

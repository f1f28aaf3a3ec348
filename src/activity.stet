// When each member last did something in the circle. Only hosts see it.
import fields
import server/saved_state { Tx }
import ../share/step { Step }
import ./names
import ./round { Round }
import ./state { State }

// `never_in` is for someone who is only invited, is asking to join or was turned away.
pub type LastActive = never_in | not_yet | at(Moment)

pub LastActive is fields.Fields

// Whether this change is a member's, and alters something that they do in the open. A flag, a list
// or a notebook mustn't count, since a host who saw the time move could tell whose it was.
pub fn counts(before: State, after: State, tx: Tx) -> Bool {
  is_all_unseen = after.people.all_changes(before.people, (_, _, _) => false)
    and after.stories.all_changes(before.stories, (_, _, _) => false)
    and after.rounds.all_changes(before.rounds, (_, was, now) => {
      was is some(earlier)
        and now is some(later)
        and later == Round { ..earlier, flags: later.flags }
    })

  before.is_in_circle(tx.user_id) and not is_all_unseen
}

// By account id.
pub fn of_everyone(db: State) -> Map<Text, LastActive> {
  (done, with_a_past) = (all_acts(db), Set.of(names.with_an_open_past(db)))
  Map.of(
    db.people.all().keys(),
    id => (
      id,
      match latest(done, id) {
        some(time) => LastActive.at(time)
        none => if db.is_in_circle(id) or with_a_past.has(id) { :not_yet } else { :never_in }
      },
    ),
  )
}

// Someone did something, at this time.
data Act { by: Text, at: Moment }

// Earlier releases saved no times, but their rounds date each step and pass.
fn all_acts(db: State) -> List<Act> {
  db.saved_activity().map(((by, at)) => Act { by, at }) + db.rounds.all().values().flat_map(acts_in)
}

fn acts_in(round: Round) -> List<Act> {
  round.passes.map(pass => Act { by: pass.by, at: pass.at })
    + Step.all.filter_map(step => Act { by: round.cast.holder(step), at: try round.taken_at(step) })
}

fn latest(done: [Act], id: Str) -> Moment? {
  done.filter(act => act.by == id).map(act => act.at).max()
}

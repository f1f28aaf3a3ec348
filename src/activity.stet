// When each member last did something in the circle. Only hosts see it.
import fields
import server/saved_state { Tx }
import ../share/step { Step }
import ./membership
import ./round { Round }
import ./state { State }
import ./terms

// `never_in` is for someone who is only invited, is asking to join or was turned away.
pub type LastActive = never_in | not_yet | at(Moment)

pub LastActive is fields.Fields

// Whether this change is a member's, and alters something that they do in the open. A flag, a list
// or a notebook mustn't count, since a host who saw the time move could tell whose it was.
pub fn counts(before: State, after: State, tx: Tx) -> Bool {
  claim if identical(after.people, before.people) and identical(after.stories, before.stories) {
    not result or any number: Int {
      after.rounds.row(number).map(without_flags) != before.rounds.row(number).map(without_flags)
    }
  }

  is_all_unseen = after.people.all_changes(before.people, (_, _, _) => false)
    and after.stories.all_changes(before.stories, (_, _, _) => false)
    and after.rounds.all_changes(
      before.rounds,
      (_, was, now) => was.map(without_flags) == now.map(without_flags),
    )

  before.is_in_circle(tx.user_id) and not is_all_unseen
}

fn without_flags(round: Round) -> Round { Round { ..round, flags: [] } }

// By account id.
pub fn of_everyone(db: State) -> Map<Text, LastActive> {
  // Each is shown the latest time at which they were active, if there is one.
  claim every id, shown in result {
    if shown is :at(last) {
      terms.was_active(db, id, last)
        and every time: Moment { time <= last or not terms.was_active(db, id, time) }
    } else {
      every time: Moment { not terms.was_active(db, id, time) }
    }
  }

  claim every (id, _) in db.people.entries() { result.has(id) }

  // `membership.is_or_was_in` would give away who has a list or a notebook.
  (done, with_a_trace) = (all_acts(db), Set.of(membership.with_a_public_trace(db)))
  Map.of(db.people.all().keys(), id => {
    without_a_time: LastActive = if db.is_in_circle(id) or with_a_trace.has(id) {
      :not_yet
    } else {
      :never_in
    }

    (id, if latest(done, id) is some(time) { :at(time) } else { without_a_time })
  })
}

// Someone did something, at this time.
data Act { by: Text, at: Moment }

// Earlier releases saved no times, but their rounds date each step and pass.
fn all_acts(db: State) -> List<Act> {
  claim every act: Act { result.has(act) == terms.was_active(db, act.by, act.at) }

  saved = db.saved_activity().map(((by, at)) => Act { by, at })
  prove every act: Act { saved.has(act) == (db.saved_time_of(act.by) == act.at) }
  rounds = db.rounds.all().values()
  prove every number: Int {
    db.rounds.row(number) is not some(round) or rounds.has(round)
  }

  prove every round in rounds {
    any number: Int { db.rounds.row(number) == round }
  }

  saved + rounds.flat_map(acts_in)
}

fn acts_in(round: Round) -> List<Act> {
  claim every act: Act { result.has(act) == terms.acted_in(round, act.by, act.at) }

  round.passes.map(pass => Act { by: pass.by, at: pass.at })
    + Step.all.filter_map(step => Act { by: round.cast.holder(step), at: try round.taken_at(step) })
}

fn latest(done: [Act], id: Str) -> Moment? {
  done.filter(act => act.by == id).map(act => act.at).max()
}

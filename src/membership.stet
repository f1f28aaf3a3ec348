// Who was once a member. A standing can't say, since a newcomer who is turned away is `removed`
// too. A member's removal is on the record, unless it's older than that. Then all that tells them
// from a newcomer is the traces that they left.
//
// There are two answers, which have to differ. Keeping a member's name for them goes by any trace,
// even a list of themes or a notebook. The hosts' "Last active" column goes by public traces alone,
// or it would show a host who has one of those. privacy.stet proves that it doesn't.
import ./round { Round }
import ./state { State }

// Whether they're in the circle, or once were.
pub fn is_or_was_in(db: State, id: Str) -> Bool {
  db.is_in_circle(id)
    or (db.people.get(id)?.standing == some(:removed) and has_left_a_trace(db, id))
}

// This counts private rows too.
pub fn has_left_a_trace(db: State, id: Str) -> Bool {
  with_a_public_trace(db).has(id) or db.avoided.has(id) or db.ideas.count_under(id) > 0
}

// Everyone whom the record, a round or a story names, some of them many times. Any member can see
// those.
pub fn with_a_public_trace(db: State) -> List<Text> {
  claim every id: Text {
    result.has(id)
      == (any (_, done) in db.host_actions.entries() { done.member == id }
        or any (_, round) in db.rounds.entries() { named_in(round).has(id) }
        or any ((_, author), _) in db.stories.entries() { author == id })
  }

  on_record = db.host_actions.all().values().map(done => done.member)
  in_rounds = db.rounds.all().values().flat_map(named_in)
  authors = db.stories.all().keys().map(((_, author)) => author)
  prove every id: Text {
    in_rounds.has(id) == any (_, round) in db.rounds.entries() { named_in(round).has(id) }
  }

  prove every id: Text {
    authors.has(id) == any ((_, author), _) in db.stories.entries() { author == id }
  }

  on_record + in_rounds + authors
}

fn named_in(round: Round) -> List<Text> { round.involved() + round.passes.map(pass => pass.by) }

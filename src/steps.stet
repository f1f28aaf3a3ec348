// Offering, cutting, picking and passing. Each names its round, so a screen that's out of date
// can't act in a later one.
import calls
import server/backend { Tx, User }
import ../share/step { Step }
import ./access
import ./history
import ./notebook
import ./notices
import ./prompt { Card }
import ./round { Note, Position }
import ./state { State }
import ./terms

// The page sends the cards as it showed them, and says `from_notebook`. They then all have to be
// there still, unchanged.
export mutation offer(
  user: User,
  edit db: State,
  edit tx: Tx,
  number: Int,
  cards: List<Card>,
  note: Note,
  from_notebook: Bool = false,
) {
  // Each prompt is saved with every tag that it was sent with.
  claim if succeeds {
    db.rounds.row(number)?.offer is some(saved)
      and cards.size == saved.prompts.size
      and every i, card in cards { saved.prompts[i].has_tags_of(card) }
  }

  // Nor does it lose one that it has in the offerer's notebook, whatever was sent.
  claim if succeeds {
    db.rounds.row(number)?.offer is some(saved)
      and notebook.keeps_tags(old db, user.id, saved.prompts)
  }

  member = access.member(db, user)
  prompts = cards.map(card => card.tidied())
  round = access.own_turn(db, member, number, :offer)
    .with_offer(prompts, note, tx.now, flagged: history.flagged(db))
  prove terms.respects_flags(db, round.ruled_out, prompts)
  notebook.take_out(edit db, member, prompts, if from_notebook { cards } else { [] })
  if round.is_reading(tx.now) { notices.add_reading(db, edit tx, number, round) }
  notices.add_turn(edit db, edit tx, number, round)
  db.rounds.put(number, round)
}

export mutation cut(
  user: User,
  edit db: State,
  edit tx: Tx,
  number: Int,
  kept: List<Position>,
  note: Note,
) {
  claim if succeeds { db.rounds.row(number)?.cut?.kept == kept }

  member = access.member(db, user)
  round = access.own_turn(db, member, number, :cut).with_cut(kept, note, tx.now)
  notices.add_turn(edit db, edit tx, number, round)
  db.rounds.put(number, round)
}

export mutation pick(
  user: User,
  edit db: State,
  edit tx: Tx,
  number: Int,
  winner: Position,
  note: Note,
) {
  claim if succeeds { db.rounds.row(number)?.pick?.winner == winner }

  member = access.member(db, user)
  round = access.own_turn(db, member, number, :pick).with_pick(winner, note, tx.now)
  notices.add_winner(db, edit tx, number)
  db.rounds.put(number, round)
}

// `holder` is who the caller saw with the step, so that a second press doesn't skip someone else.
export mutation pass(
  user: User,
  edit db: State,
  edit tx: Tx,
  number: Int,
  step: Step,
  holder: Text,
) {
  member = access.member(db, user)
  round = access.round(db, member, number)
  if round.cast.holder(step) != holder {
    fail calls.invalid("That step has already been passed on.")
  }

  if access.pass_refusal(db, member, round, step, tx.now) is some(reason) {
    fail calls.forbidden(reason)
  }

  to = history.stand_in(db, round, step)
    else fail calls.invalid("Nobody else is free to take that step. A host can call the round off.")
  passed = round.with_pass(step, to, member.id, tx.now)
  if passed.due() == step { notices.add_turn(edit db, edit tx, number, passed) }
  db.rounds.put(number, passed)
}

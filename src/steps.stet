// Offering, cutting and picking. Each names its round, so a screen that's out of date can't act in
// a later one.
import server/backend { Tx, User }
import ./access
import ./notebook
import ./prompt { Card }
import ./round { Note, Position }
import ./state { State }

export mutation offer(
  user: User,
  edit db: State,
  edit tx: Tx,
  number: Int,
  cards: List<Card>,
  note: Note,
) {
  member = access.member(db, user)
  prompts = cards.map(card => card.tidied())
  round = access.own_turn(db, member, number, :offer).with_offer(prompts, note, tx.now)
  notebook.take_out(edit db, member, prompts)
  db.rounds.put(number, round)
}

export mutation cut(
  user: User,
  edit db: State,
  edit tx: Tx,
  number: Int,
  kept: List<Position>,
  note: Note,
) {
  round = access.own_turn(db, access.member(db, user), number, :cut)
  db.rounds.put(number, round.with_cut(kept, note, tx.now))
}

export mutation pick(
  user: User,
  edit db: State,
  edit tx: Tx,
  number: Int,
  winner: Position,
  note: Note,
) {
  round = access.own_turn(db, access.member(db, user), number, :pick)
  db.rounds.put(number, round.with_pick(winner, note, tx.now))
}

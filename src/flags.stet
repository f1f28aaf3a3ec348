// Flagging a prompt that slipped past the lists. The round saves the flag and not whose it was.
import calls
import server/backend { Tx, User }
import ./access
import ./notices
import ./round { Position }
import ./state { State }
import ./theme { Theme }

export mutation add(
  user: User,
  edit db: State,
  edit tx: Tx,
  number: Int,
  position: Position,
  named: Theme,
) {
  member = access.member(db, user)
  round = access.round(db, member, number).with_flag(position, named)
  if access.flags_left(db, member, number) <= 0 {
    fail calls.invalid("You've used both of your flags in this round.")
  }

  if round.is_stuck() { notices.add_stuck(db, edit tx, number) }
  db.use_flag(number, member.id)
  db.rounds.put(number, round)
}

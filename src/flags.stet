// Flagging a prompt that slipped past the lists. The round saves the flag and not whose it was.
import calls
import server/backend { Tx, User }
import ./access
import ./notices
import ./round { Position }
import ./state { State }
import ./theme { Theme }

export mutation add(
  user: User,
  edit db: State,
  edit tx: Tx,
  number: Int,
  position: Position,
  named: Theme,
) {
  // Any member who has a flag left may use it, and the round comes out the same whoever they are.
  claim if (old db).rounds.row(number) is some(was)
      and was.with_flag(position, named) returns flagged {
    succeeds == ((old db).is_in_circle(user.id) and (old db).flags_used_by(number, user.id) < 2)
      and (fails or db.rounds.row(number) == flagged)
  }

  member = access.member(db, user)
  round = access.round(db, member, number).with_flag(position, named)
  if access.flags_left(db, member, number) <= 0 {
    fail calls.invalid("You've used both of your flags in this round.")
  }

  if round.is_stuck() { notices.add_stuck(db, edit tx, number) }
  db.use_flag(number, member.id)
  db.rounds.put(number, round)
}

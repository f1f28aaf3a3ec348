// What a host does to a round.
import calls
import time { YearMonth }
import server/backend { Staff, Tx }
import ../share/reading_time { ReadingTime }
import ../share/step { Step }
import ./access
import ./history
import ./notices
import ./rotation
import ./round { Round }
import ./state { State }

export mutation start(
  _: Staff,
  edit db: State,
  edit tx: Tx,
  month: YearMonth,
  reading: ReadingTime = :no_wait,
) {
  access.check_host(db, tx.user_id)
  if history.open_round(db) is not none { fail calls.invalid("A round is already under way.") }
  if not history.free_months(db, tx.now).has(month) {
    fail calls.invalid("That month has passed, already has its prompt, or is too far ahead.")
  }

  cast = rotation.assign(history.writers(db))
    else fail calls.invalid("A round needs three members who aren't on a break.")
  round = Round {
    month,
    began: tx.now,
    ruled_out: access.everyones_themes(db, tx.now),
    cast,
    reading,
  }

  number = history.latest_number(db) + 1
  notices.add_turn(edit db, edit tx, number, round)
  db.rounds.insert(number, round)
}

// `due` is the step that the host saw the round waiting for.
export mutation call_off(_: Staff, edit db: State, edit tx: Tx, number: Int, due: Step) {
  access.check_host(db, tx.user_id)
  round = db.rounds.get(number) else fail calls.not_found("There's no such round.")
  if not round.is_open() { fail calls.invalid("This round is already over.") }
  if round.due() != due {
    fail calls.invalid("The round has just moved on, so take another look.")
  }

  db.rounds.put(number, Round { ..round, called_off: tx.now })
}

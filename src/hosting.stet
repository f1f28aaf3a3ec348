// What a host does to a round.
import calls
import time { YearMonth }
import server/backend { Staff, Tx }
import ./access
import ./history
import ./rotation
import ./round { Round }
import ./state { State }

export mutation start(_: Staff, edit db: State, edit tx: Tx, month: YearMonth) {
  if history.open_round(db) is not none { fail calls.invalid("A round is already under way.") }
  if not history.free_months(db, tx.now).has(month) {
    fail calls.invalid("That month has passed, already has its prompt, or is too far ahead.")
  }

  cast = rotation.assign(history.writers(db))
    else fail calls.invalid("A round needs three members who aren't on a break.")
  round = Round { month, began: tx.now, ruled_out: access.everyones_themes(db), cast }
  db.rounds.insert(history.latest_number(db) + 1, round)
}

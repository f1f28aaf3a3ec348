// What `State.rules` asks of each row that has changed. A row is none before it's added, and after
// it's removed.
import ./access
import ./history
import ./person { Standing }
import ./rotation
import ./round { Round }
import ./state { State }

pub table may_change_own_standing(was: Standing?, now: Standing?) -> Bool {
  none                             | some(:waiting)                   => true
  some(:invited)                   | some(:active)                    => true
  some(:active) or some(:on_break) | some(:active) or some(:on_break) => true
  _                                | _                                => was == now
}

pub fn may_begin(db: State, number: Int, round: Round, now: Moment) -> Bool {
  number == history.latest_number(db) + 1
    and history.open_round(db) is none
    and history.free_months(db, now).has(round.month)
    and round.due() == :offer
    and rotation.assign(history.writers(db)) == round.cast
    and access.everyones_themes(db) == round.ruled_out
}

// What `State.rules` asks of each row that has changed. A row is none before it's added, and after
// it's removed.
import ./person { Standing }

pub table may_change_own_standing(was: Standing?, now: Standing?) -> Bool {
  none                             | some(:waiting)                   => true
  some(:invited)                   | some(:active)                    => true
  some(:active) or some(:on_break) | some(:active) or some(:on_break) => true
  _                                | _                                => was == now
}

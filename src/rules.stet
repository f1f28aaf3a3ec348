// What `State.rules` asks of each row that has changed. A row is none before it's added, and after
// it's removed.
import ../share/step { Step }
import ./access
import ./history
import ./person { Standing }
import ./rotation
import ./round { Round }
import ./state { State }

pub table may_change_own_standing(was: Standing?, now: Standing?) -> Bool {
  none                             | some(:waiting)                   => true
  some(:invited)                   | some(:active)                    => true
  some(:active) or some(:on_break) | some(:active) or some(:on_break) => true
  _                                | _                                => was == now
}

pub fn may_begin(db: State, number: Int, round: Round, now: Moment) -> Bool {
  number == history.latest_number(db) + 1
    and history.open_round(db) is none
    and history.free_months(db, now).has(round.month)
    and round.due() == :offer
    and rotation.assign(history.writers(db)) == round.cast
    and access.everyones_themes(db) == round.ruled_out
}

pub fn keeps_the_past(was: Round, now: Round) -> Bool {
  (now.month, now.began) == (was.month, was.began)
    and now.ruled_out == was.ruled_out
    and (was.offer is none or now.offer == was.offer)
    and (was.cut is none or now.cut == was.cut)
    and (was.pick is none or now.pick == was.pick)
}

pub fn is_taken_by_holder(was: Round, now: Round, step: Step, user_id: Str) -> Bool {
  was.is_taken(step) == now.is_taken(step)
    or (was.due() == step and was.cast.holder(step) == user_id)
}

pub fn has_fair_offer(offered: Round) -> Bool {
  offer = offered.offer else return true
  not round.has_repeats(offer.prompts)
    and offer.prompts.all(prompt => offered.clashes(prompt).is_empty())
}

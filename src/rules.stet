// What `State.rules` asks of each row that has changed. A row is none before it's added, and after
// it's removed.
import server/saved_state { Tx }
import ../share/step { Step }
import ./access
import ./history
import ./person { Standing }
import ./roles
import ./rotation
import ./round { Pass, Round }
import ./state { State }

pub table may_change_own_standing(was: Standing?, now: Standing?) -> Bool {
  none                             | some(:waiting)                   => true
  some(:invited)                   | some(:active)                    => true
  some(:active) or some(:on_break) | some(:active) or some(:on_break) => true
  _                                | _                                => was == now
}

pub fn may_begin(db: State, number: Int, round: Round, now: Moment) -> Bool {
  number == history.latest_number(db) + 1
    and history.open_round(db) is none
    and history.free_months(db, now).has(round.month)
    and round.due() == :offer
    and round.passes.is_empty()
    and rotation.assign(history.writers(db)) == round.cast
    and access.everyones_themes(db) == round.ruled_out
}

pub fn keeps_the_past(was: Round, now: Round) -> Bool {
  (now.month, now.began) == (was.month, was.began)
    and now.ruled_out == was.ruled_out
    and (was.offer is none or now.offer == was.offer)
    and (was.cut is none or now.cut == was.cut)
    and (was.pick is none or now.pick == was.pick)
    and (was.called_off is none or now.called_off == was.called_off)
    and now.passes.size >= was.passes.size
    and now.passes[..was.passes.size] == was.passes
}

pub fn is_taken_by_holder(was: Round, now: Round, step: Step, user_id: Str) -> Bool {
  was.is_taken(step) == now.is_taken(step)
    or (was.due() == step and was.cast.holder(step) == user_id)
}

pub fn has_fair_offer(offered: Round) -> Bool {
  offer = offered.offer else return true
  not round.has_repeats(offer.prompts)
    and offer.prompts.all(prompt => offered.clashes(prompt).is_empty())
}

// access.stet says how long a host has to wait first.
pub fn is_passed_fairly(db: State, was: Round, now: Round, step: Step, tx: Tx) -> Bool {
  (from, to) = (was.cast.holder(step), now.cast.holder(step))
  if from == to { return true }
  was.is_open()
    and not was.is_taken(step)
    and (from == tx.user_id or roles.is_host(tx.role))
    and history.stand_in(db, was, step) == to
    and now.passes.last() == Pass { step, from, by: tx.user_id, at: tx.now }
}

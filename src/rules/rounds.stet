// How a round begins, what stays fixed in it, and how it's called off.
part of rules

pub fn about_rounds(before: State, after: State, edit tx: Tx) {
  var kept = tx.keeps_rule(
    "only a host begins a round, and only one is open at a time",
    hosts_begin_in_order(before, after, tx),
  )
  proved require kept

  kept = tx.keeps_rule("a round is for a month that's free", month_is_free(before, after, tx))
  proved require kept

  kept = tx.keeps_rule(
    "each step goes to whoever has gone longest without it",
    cast_is_fair(before, after),
  )
  proved require kept

  kept = tx.keeps_rule(
    "a round rules out every member's themes, until 30 days after they're removed",
    has_everyones_themes(before, after),
  )
  proved require kept

  kept = tx.keeps_rule(
    "a round is never erased, and what has happened in it never changes",
    past_is_kept(before, after),
  )
  proved require kept

  kept = tx.keeps_rule(
    "a round and its steps are dated when they happen",
    dates_are_true(before, after, tx),
  )
  proved require kept

  kept = tx.keeps_rule(
    "only a host calls off a round, and only an open one",
    only_hosts_call_off(before, after, tx),
  )
  proved require kept
}

fn hosts_begin_in_order(before: State, after: State, tx: Tx) -> Bool {
  all_new_rounds(before, after, (number, added) => {
    roles.is_host(tx.role)
      and number == history.latest_number(before) + 1
      and history.open_round(before) is none
      and added.due() == :offer
      and added.passes.is_empty()
      and added.flags.is_empty()
  })
}

fn month_is_free(before: State, after: State, tx: Tx) -> Bool {
  all_new_rounds(before, after, (_, added) => history.free_months(before, tx.now).has(added.month))
}

fn cast_is_fair(before: State, after: State) -> Bool {
  all_new_rounds(
    before,
    after,
    (_, added) => rotation.assign(history.writers(before)) == added.cast,
  )
}

pub fn has_everyones_themes(before: State, after: State) -> Bool {
  all_new_rounds(
    before,
    after,
    (_, added) => access.everyones_themes(before, added.began) == added.ruled_out,
  )
}

fn past_is_kept(before: State, after: State) -> Bool {
  all_edited_rounds(before, after, (was, now) => {
    (now.month, now.began, now.reading) == (was.month, was.began, was.reading)
      and now.ruled_out == was.ruled_out
      and (was.offer is none or now.offer == was.offer)
      and (was.cut is none or now.cut == was.cut)
      and (was.pick is none or now.pick == was.pick)
      and (was.called_off is none or now.called_off == was.called_off)
      and now.passes.size >= was.passes.size
      and now.passes[..was.passes.size] == was.passes
      and now.flags.size >= was.flags.size
      and now.flags[..was.flags.size] == was.flags
  })
}

// A step that was dated earlier would cut short the next member's three days.
fn dates_are_true(before: State, after: State, tx: Tx) -> Bool {
  all_new_rounds(before, after, (_, added) => added.began == tx.now)
    and all_edited_rounds(before, after, (was, now) => {
      (now.offer == was.offer or now.offer?.at == tx.now)
        and (now.cut == was.cut or now.cut?.at == tx.now)
        and (now.pick == was.pick or now.pick?.at == tx.now)
    })
}

fn only_hosts_call_off(before: State, after: State, tx: Tx) -> Bool {
  all_edited_rounds(before, after, (was, now) => {
    was.called_off == now.called_off or (roles.is_host(tx.role) and was.is_open())
  })
}

// What these rules add up to, as `State.rules` requires of every change. Only the latest round
// can be open, and once a month has a winner it has no later round.
pub spec fn has_sound_history(db: State) -> Bool {
  every number: Int {
    if db.rounds.row(number) is some(round) {
      1 <= number <= db.rounds.size()
        and (number == db.rounds.size() or round.pick is not none or round.called_off is not none)
        and every later: Int {
          if later > number and round.pick is not none {
            db.rounds.row(later)?.month != round.month
          }
        }
    }
  }
}

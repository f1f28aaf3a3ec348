// Taking a step, passing it on, and the reading time before the pick.
part of rules

pub fn about_steps(before: State, after: State, edit tx: Tx) {
  var kept = tx.keeps_rule(
    "only the member whose step it is can take it",
    only_holders_act(before, after, tx),
  )
  proved require kept

  kept = tx.keeps_rule(
    "an offer has no repeats, and no theme that was ruled out",
    offers_are_fair(before, after),
  )
  proved require kept

  kept = tx.keeps_rule(
    "a step is only passed by its holder or a host, openly, to the next in line",
    passes_are_fair(before, after, tx),
  )
  proved require kept

  kept = tx.keeps_rule(
    "a member has three days for their step before anyone else can pass it on",
    hosts_wait_to_pass(before, after, tx),
  )
  proved require kept

  kept = tx.keeps_rule(
    "nobody picks until the reading time is over",
    picks_wait_for_readers(before, after, tx),
  )
  proved require kept

  kept = tx.keeps_rule(
    "a timer is set for the end of a reading time, and stays until then",
    timers_are_true(before, after, tx),
  )
  proved require kept
}

fn only_holders_act(before: State, after: State, tx: Tx) -> Bool {
  all_edited_rounds(before, after, (was, now) => Step.all.all(step => {
    was.is_taken(step) == now.is_taken(step)
      or (was.due() == step and was.cast.holder(step) == tx.user_id)
  }))
}

// The claims on `theme.is_same` say which spellings this covers.
fn offers_are_fair(before: State, after: State) -> Bool {
  all_edited_rounds(before, after, (was, now) => {
    (none, some(offer)) = (was.offer, now.offer) else return true
    not round.has_repeats(offer.prompts) and offer.prompts.all(prompt => {
      prompt.themes.all(tag => was.ruled_out.all(avoided => not theme.is_same(tag, avoided)))
    })
  })
}

// The claims on `history.stand_in` say who is next in line.
fn passes_are_fair(before: State, after: State, tx: Tx) -> Bool {
  all_edited_rounds(before, after, (was, now) => {
    if now.cast == was.cast and now.passes == was.passes { return true }
    step = now.passes.last()?.step else return false
    from = was.cast.holder(step)
    was.is_open()
      and not now.is_taken(step)
      and (from == tx.user_id or roles.is_host(tx.role))
      and history.stand_in(before, was, step) == now.cast.holder(step)
      and Step.all.all(other => other == step or now.cast.holder(other) == was.cast.holder(other))
      and now.passes == was.passes + [Pass { step, from, by: tx.user_id, at: tx.now }]
  })
}

fn hosts_wait_to_pass(before: State, after: State, tx: Tx) -> Bool {
  all_edited_rounds(before, after, (was, now) => Step.all.all(step => {
    holder = was.cast.holder(step)
    now.cast.holder(step) == holder
      or holder == tx.user_id
      or not before.is_in_circle(holder)
      or terms.has_waited_three_days(was, step, tx.now)
  }))
}

fn picks_wait_for_readers(before: State, after: State, tx: Tx) -> Bool {
  all_edited_rounds(
    before,
    after,
    (was, now) => now.pick == was.pick or terms.has_had_time(was, tx.now, 0h),
  )
}

// The server clears a timer by itself, so that needs no caller.
fn timers_are_true(before: State, after: State, tx: Tx) -> Bool {
  after.timers.all_changes(before.timers, (number, _, timer) => {
    round = after.rounds.get(number) else return false
    if timer is none { return not round.is_reading(tx.now) }
    before.is_in_circle(tx.user_id) and timer == round.reading_ends()
  })
}

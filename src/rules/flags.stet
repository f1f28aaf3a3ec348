// Flagging a prompt, and what follows from a flag.
part of rules

// The counts are private to State, so it passes them in.
pub type FlagsUsed = store.Table<(Int, Text), Int>

pub fn about_flags(
  before: State,
  after: State,
  edit tx: Tx,
  used_before: FlagsUsed,
  used_after: FlagsUsed,
) {
  var kept = tx.keeps_rule(
    "a flag is on an unflagged prompt in the running, and names a theme that was ruled out",
    flags_are_fair(before, after),
  )
  proved require kept

  kept =
    tx.keeps_rule("a flagged prompt never wins its round", flagged_prompts_never_win(before, after))
  proved require kept

  kept = tx.keeps_rule(
    "a flagged prompt isn't offered again in a round that rules its theme out",
    flags_count_as_tags(before, after),
  )
  proved require kept

  kept = tx.keeps_rule(
    "a cut keeps as few flagged prompts as it can",
    cuts_keep_fewest_flagged(before, after),
  )
  proved require kept

  kept = tx.keeps_rule(
    "once every prompt in the running is flagged, a round can only be called off",
    stuck_rounds_stay_put(before, after),
  )
  proved require kept

  kept = tx.keeps_rule(
    "a flag changes no step, and nobody's place in line",
    flags_change_nothing_else(before, after),
  )
  proved require kept

  kept = tx.keeps_rule(
    "a flag uses up one of its sender's two for the round, and nothing else does",
    flags_are_counted(before, after, tx, used_before, used_after),
  )
  proved require kept
}

fn flags_are_fair(before: State, after: State) -> Bool {
  all_edited_rounds(before, after, (was, now) => {
    if now.flags == was.flags { return true }
    added = now.flags.last() else return false
    now.flags.size == was.flags.size + 1
      and terms.is_in_running(was, added.position)
      and not terms.has_flag(was, added.position)
      and was.ruled_out.has(added.theme)
  })
}

fn flagged_prompts_never_win(before: State, after: State) -> Bool {
  after.rounds.all_changes(before.rounds, (_, _, now) => {
    now is not some(round) or round.pick is not some(pick) or not terms.has_flag(round, pick.winner)
  })
}

fn flags_count_as_tags(before: State, after: State) -> Bool {
  all_edited_rounds(before, after, (was, now) => {
    (none, some(offer)) = (was.offer, now.offer) else return true
    terms.respects_flags(before, was.ruled_out, offer.prompts)
  })
}

fn cuts_keep_fewest_flagged(before: State, after: State) -> Bool {
  all_edited_rounds(before, after, (was, now) => {
    (none, some(cut)) = (was.cut, now.cut) else return true
    cut.kept.all(kept => not terms.has_flag(was, kept))
      or terms.positions.all(position => terms.has_flag(was, position) or cut.kept.has(position))
  })
}

fn stuck_rounds_stay_put(before: State, after: State) -> Bool {
  all_edited_rounds(before, after, (was, now) => {
    not terms.is_all_flagged(was) or now == Round { ..was, called_off: now.called_off }
  })
}

// Someone's place in line follows from the people, and from the steps of every round.
fn flags_change_nothing_else(before: State, after: State) -> Bool {
  all_edited_rounds(before, after, (was, now) => now.flags == was.flags)
    or (after.people.all_changes(before.people, (_, _, _) => false)
      and all_new_rounds(before, after, (_, _) => false)
      and all_edited_rounds(before, after, (was, now) => now == Round { ..was, flags: now.flags }))
}

fn flags_are_counted(
  before: State,
  after: State,
  tx: Tx,
  used_before: FlagsUsed,
  used_after: FlagsUsed,
) -> Bool {
  each_is_counted = after.rounds.all_changes(before.rounds, (number, was, now) => {
    key = (number, tx.user_id)
    (now?.flags.size else 0) == (was?.flags.size else 0)
      or used_after.get(key) == (used_before.get(key) else 0) + 1
  })

  each_is_counted and used_after.all_changes(used_before, ((number, id), was, now) => {
    id == tx.user_id
      and now == (was else 0) + 1
      and (was else 0) < 2
      and after.rounds.get(number)?.flags.size != before.rounds.get(number)?.flags.size
  })
}

// When members were last active.
part of rules

// The times are private to State, so it passes them in.
pub type ActiveTimes = store.Table<Text, Moment>

pub fn about_activity(
  before: State,
  after: State,
  edit tx: Tx,
  times_before: ActiveTimes,
  times_after: ActiveTimes,
) {
  var kept = tx.keeps_rule(
    "a member's time only moves forward, to the moment of a change that they make",
    activity_is_true(before, tx, times_before, times_after),
  )
  proved require kept

  kept = tx.keeps_rule(
    "a flag, a list of themes or a notebook moves nobody's time",
    secrets_move_no_time(before, after, times_before, times_after),
  )
  proved require kept
}

fn activity_is_true(
  before: State,
  tx: Tx,
  times_before: ActiveTimes,
  times_after: ActiveTimes,
) -> Bool {
  times_after.all_changes(times_before, (id, was, now) => {
    id == tx.user_id
      and before.is_in_circle(id)
      and now == tx.now
      and (was is not some(earlier) or earlier < tx.now)
  })
}

// An offer is the exception, since it takes its prompts out of the notebook.
fn secrets_move_no_time(
  before: State,
  after: State,
  times_before: ActiveTimes,
  times_after: ActiveTimes,
) -> Bool {
  has_no_secret = all_edited_rounds(before, after, (was, now) => now.flags == was.flags)
    and after.avoided.all_changes(before.avoided, (_, _, _) => false)
    and (after.ideas.all_changes(before.ideas, (_, _, _) => false)
      or not all_edited_rounds(before, after, (was, now) => now.offer == was.offer))

  has_no_secret or times_after.all_changes(times_before, (_, _, _) => false)
}

// What these rules add up to, as `State.rules` requires of every change. The caller loses a
// time only to a later one, and nobody else gains or loses any.
pub spec fn only_own_time_advances(before: State, after: State, caller: Text) -> Bool {
  every id: Text {
    every time: Moment {
      if id != caller {
        terms.was_active(after, id, time) == terms.was_active(before, id, time)
      } else if terms.was_active(before, id, time) {
        terms.was_active(after, id, time)
          or (after.saved_time_of(id) is some(later) and later > time)
      }
    }
  }
}

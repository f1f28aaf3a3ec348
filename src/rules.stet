// The tests that `State.rules` makes of each change, which is where their wording is. A row is none
// before it's added, and after it's removed.
import server/saved_state { Tx }
import server/store
import ../share/step { Step }
import ./access
import ./history
import ./names
import ./person { Standing }
import ./roles
import ./rotation
import ./round { Pass, Round }
import ./state { State }
import ./terms
import ./theme

// ## People, and what's theirs

pub fn only_hosts_admit(before: State, after: State, tx: Tx) -> Bool {
  roles.is_host(tx.role) or after.people.all_changes(before.people, (id, was, now) => {
    id == tx.user_id and may_change_own_standing(was?.standing, now?.standing)
  })
}

table may_change_own_standing(was: Standing?, now: Standing?) -> Bool {
  none            | some(:waiting)  => true
  some(:invited)  | some(:active)   => true
  some(:invited)  | some(:waiting)  => true
  some(:active)   | some(:on_break) => true
  some(:on_break) | some(:active)   => true
  _               | _               => was == now
}

// An invitation only counts if its sender is still a host when it's accepted.
pub fn hosts_vouch_for_arrivals(before: State, after: State, tx: Tx) -> Bool {
  after.people.all_changes(before.people, (id, was, _) => {
    if before.is_in_circle(id) or not after.is_in_circle(id) { return true }

    // The host in ADMIN_EMAIL adds themselves, so theirs is the only word that there is.
    if roles.is_host(tx.role) and (was is none or before.is_in_circle(tx.user_id)) { return true }
    sender = was?.invited_by else return false
    was?.standing == some(:invited)
      and before.is_in_circle(sender)
      and roles.is_host(tx.members.get(sender)?.role else 0)
  })
}

pub fn invitations_are_signed(before: State, after: State, tx: Tx) -> Bool {
  after.people.all_changes(before.people, (_, _, now) => {
    now?.standing != some(:invited) or now?.invited_by == tx.user_id
  })
}

// A caller who isn't in the circle can only be arriving, as a newcomer, a guest or the first host.
pub fn outsiders_change_nothing(before: State, after: State, tx: Tx) -> Bool {
  if before.is_in_circle(tx.user_id) { return true }
  is_only_arriving = after.people.all_changes(before.people, (id, was, now) => {
    id == tx.user_id and is_arrival(was?.standing, now?.standing, roles.is_host(tx.role))
  })

  is_only_arriving
    and after.avoided.all_changes(before.avoided, (_, _, _) => false)
    and after.ideas.all_changes(before.ideas, (_, _, _) => false)
    and after.rounds.all_changes(before.rounds, (_, _, _) => false)
    and after.stories.all_changes(before.stories, (_, _, _) => false)
    and after.host_actions.all_changes(before.host_actions, (_, _, _) => false)
}

table is_arrival(was: Standing?, now: Standing?, is_host: Bool) -> Bool {
  none           | some(:waiting) | _    => true
  some(:invited) | some(:active)  | _    => true
  some(:invited) | some(:waiting) | _    => true
  none           | some(:active)  | true => true
  _              | _              | _    => false
}

pub fn only_hosts_give_roles(before: State, after: State, tx: Tx) -> Bool {
  tx.members.new_roles().all(given => {
    roles.is_host(tx.role)
      and before.is_in_circle(tx.user_id)
      and given.id != tx.user_id
      and (after.is_in_circle(given.id) or not roles.is_host(given.role))
  })
}

// Whoever removes someone stays, so the circle is never left without a host.
pub fn removal_ends_a_role(before: State, after: State, tx: Tx) -> Bool {
  after.people.all_changes(before.people, (id, _, _) => {
    if after.is_in_circle(id) or not before.is_in_circle(id) { return true }
    role = tx.members.new_roles().last_where(given => given.id == id)?.role else return false
    id != tx.user_id and not roles.is_host(role)
  })
}

// An invitation can be corrected or withdrawn. After that, old rounds may name the person. Letting
// someone in only changes their name by adding the number that makes it free.
pub fn only_own_details(before: State, after: State, tx: Tx) -> Bool {
  after.people.all_changes(before.people, (id, was, now) => {
    earlier = was else return true
    if earlier.standing is :invited { return true }
    later = now else return false
    is_arriving = not before.is_in_circle(id) and after.is_in_circle(id)
    name = if is_arriving { names.on_arrival(before, id, earlier.name) } else { copy earlier.name }
    (id == tx.user_id or (later.name == name and later.wants_mail == earlier.wants_mail))
      and (later.joined == earlier.joined or not earlier.standing.is_in_circle())
      and later.standing is not :invited
  })
}

// Whoever is removed still counts as a member. Two who shared a name before this was a rule may go
// on sharing it.
pub fn names_stay_apart(before: State, after: State) -> Bool {
  after.people.all_changes(before.people, (id, was, now) => {
    if not names.is_member(after, id) { return not before.is_in_circle(id) }
    later = now else return false
    had_it = was is some(earlier)
      and names.is_member(before, id)
      and names.is_same(earlier.name, later.name)
    had_it or not names.is_in_use(after, id, later.name)
  })
}

// This leaves out what's done to people who are outside the circle both before and after.
pub fn host_actions_are_recorded(before: State, after: State, tx: Tx) -> Bool {
  next = before.host_actions.size() + 1
  after.people.all_changes(before.people, (id, was, now) => {
    id == tx.user_id
      or was?.standing == now?.standing
      or not (before.is_in_circle(id) or after.is_in_circle(id))
      or (not before.host_actions.has(next) and after.host_actions.get(next)?.member == id)
  })
}

pub fn record_is_true(before: State, after: State, tx: Tx) -> Bool {
  after.host_actions.all_changes(before.host_actions, (_, earlier, later) => {
    (none, some(added)) = (earlier, later) else return false
    (added.by, added.at) == (tx.user_id, tx.now)
      and before.people.get(added.member)?.standing == added.was
      and after.people.get(added.member)?.standing == added.now
  })
}

pub fn only_own_private_rows(before: State, after: State, tx: Tx) -> Bool {
  own_themes = after.avoided.all_changes(before.avoided, (id, _, list) => {
    id == tx.user_id and list?.owner == id
  })

  own_themes and after.ideas.all_changes(before.ideas, ((id, _), _, idea) => {
    id == tx.user_id and (idea is none or idea?.owner == id)
  })
}

pub fn only_own_stories(before: State, after: State, tx: Tx) -> Bool {
  after.stories.all_changes(before.stories, ((_, author_id), _, story) => {
    author_id == tx.user_id or (story is none and roles.is_host(tx.role))
  })
}

pub fn stories_have_prompts(before: State, after: State) -> Bool {
  after.stories.all_changes(before.stories, ((number, _), was, now) => {
    was is not none or now is none or after.rounds.get(number)?.pick is not none
  })
}

// ## A round that begins

fn all_new_rounds(before: State, after: State, holds: fn(Int, Round) -> Bool) -> Bool {
  after.rounds.all_changes(before.rounds, (number, was, now) => {
    (none, some(added)) = (was, now) else return true
    holds(number, added)
  })
}

pub fn hosts_begin_in_order(before: State, after: State, tx: Tx) -> Bool {
  all_new_rounds(before, after, (number, added) => {
    roles.is_host(tx.role)
      and number == history.latest_number(before) + 1
      and history.open_round(before) is none
      and added.due() == :offer
      and added.passes.is_empty()
      and added.flags.is_empty()
  })
}

pub fn month_is_free(before: State, after: State, tx: Tx) -> Bool {
  all_new_rounds(before, after, (_, added) => history.free_months(before, tx.now).has(added.month))
}

pub fn cast_is_fair(before: State, after: State) -> Bool {
  all_new_rounds(
    before,
    after,
    (_, added) => rotation.assign(history.writers(before)) == added.cast,
  )
}

pub fn has_everyones_themes(before: State, after: State) -> Bool {
  all_new_rounds(
    before,
    after,
    (_, added) => access.everyones_themes(before, added.began) == added.ruled_out,
  )
}

// ## A round that goes on

fn all_edited_rounds(before: State, after: State, holds: fn(Round, Round) -> Bool) -> Bool {
  after.rounds.all_changes(before.rounds, (_, was, now) => {
    earlier = was else return true
    now is some(later) and holds(earlier, later)
  })
}

pub fn past_is_kept(before: State, after: State) -> Bool {
  all_edited_rounds(before, after, (was, now) => {
    (now.month, now.began, now.reading) == (was.month, was.began, was.reading)
      and now.ruled_out == was.ruled_out
      and (was.offer is none or now.offer == was.offer)
      and (was.cut is none or now.cut == was.cut)
      and (was.pick is none or now.pick == was.pick)
      and (was.called_off is none or now.called_off == was.called_off)
      and now.passes.size >= was.passes.size
      and now.passes[..was.passes.size] == was.passes
      and now.flags.size >= was.flags.size
      and now.flags[..was.flags.size] == was.flags
  })
}

pub fn only_holders_act(before: State, after: State, tx: Tx) -> Bool {
  all_edited_rounds(before, after, (was, now) => Step.all.all(step => {
    was.is_taken(step) == now.is_taken(step)
      or (was.due() == step and was.cast.holder(step) == tx.user_id)
  }))
}

// The claims on `theme.is_same` say which spellings this covers.
pub fn offers_are_fair(before: State, after: State) -> Bool {
  all_edited_rounds(before, after, (was, now) => {
    (none, some(offer)) = (was.offer, now.offer) else return true
    not round.has_repeats(offer.prompts) and offer.prompts.all(prompt => {
      prompt.themes.all(tag => was.ruled_out.all(avoided => not theme.is_same(tag, avoided)))
    })
  })
}

// The claims on `history.stand_in` say who is next in line.
pub fn passes_are_fair(before: State, after: State, tx: Tx) -> Bool {
  all_edited_rounds(before, after, (was, now) => {
    if now.cast == was.cast and now.passes == was.passes { return true }
    step = now.passes.last()?.step else return false
    from = was.cast.holder(step)
    was.is_open()
      and not now.is_taken(step)
      and (from == tx.user_id or roles.is_host(tx.role))
      and history.stand_in(before, was, step) == now.cast.holder(step)
      and Step.all.all(other => other == step or now.cast.holder(other) == was.cast.holder(other))
      and now.passes == was.passes + [Pass { step, from, by: tx.user_id, at: tx.now }]
  })
}

pub fn hosts_wait_to_pass(before: State, after: State, tx: Tx) -> Bool {
  all_edited_rounds(before, after, (was, now) => Step.all.all(step => {
    holder = was.cast.holder(step)
    now.cast.holder(step) == holder
      or holder == tx.user_id
      or not before.is_in_circle(holder)
      or terms.has_waited_three_days(was, step, tx.now)
  }))
}

pub fn picks_wait_for_readers(before: State, after: State, tx: Tx) -> Bool {
  all_edited_rounds(
    before,
    after,
    (was, now) => now.pick == was.pick or terms.has_had_time(was, tx.now, 0h),
  )
}

// The server clears a timer by itself, so that needs no caller.
pub fn timers_are_true(before: State, after: State, tx: Tx) -> Bool {
  after.timers.all_changes(before.timers, (number, _, timer) => {
    round = after.rounds.get(number) else return false
    if timer is none { return not round.is_reading(tx.now) }
    before.is_in_circle(tx.user_id) and timer == round.reading_ends()
  })
}

// A step that was dated earlier would cut short the next member's three days.
pub fn times_are_true(before: State, after: State, tx: Tx) -> Bool {
  all_new_rounds(before, after, (_, added) => added.began == tx.now)
    and all_edited_rounds(before, after, (was, now) => {
      (now.offer == was.offer or now.offer?.at == tx.now)
        and (now.cut == was.cut or now.cut?.at == tx.now)
        and (now.pick == was.pick or now.pick?.at == tx.now)
    })
}

pub fn only_hosts_call_off(before: State, after: State, tx: Tx) -> Bool {
  all_edited_rounds(before, after, (was, now) => {
    was.called_off == now.called_off or (roles.is_host(tx.role) and was.is_open())
  })
}

// ## Flags

pub fn flags_are_fair(before: State, after: State) -> Bool {
  all_edited_rounds(before, after, (was, now) => {
    if now.flags == was.flags { return true }
    added = now.flags.last() else return false
    now.flags.size == was.flags.size + 1
      and terms.is_in_running(was, added.position)
      and not terms.has_flag(was, added.position)
      and was.ruled_out.has(added.theme)
  })
}

pub fn flagged_prompts_never_win(before: State, after: State) -> Bool {
  after.rounds.all_changes(before.rounds, (_, _, now) => {
    now is not some(round) or round.pick is not some(pick) or not terms.has_flag(round, pick.winner)
  })
}

pub fn flags_count_as_tags(before: State, after: State) -> Bool {
  all_edited_rounds(before, after, (was, now) => {
    (none, some(offer)) = (was.offer, now.offer) else return true
    terms.respects_flags(before, was.ruled_out, offer.prompts)
  })
}

pub fn cuts_keep_fewest_flagged(before: State, after: State) -> Bool {
  all_edited_rounds(before, after, (was, now) => {
    (none, some(cut)) = (was.cut, now.cut) else return true
    cut.kept.all(kept => not terms.has_flag(was, kept))
      or terms.positions.all(position => terms.has_flag(was, position) or cut.kept.has(position))
  })
}

pub fn stuck_rounds_stay_put(before: State, after: State) -> Bool {
  all_edited_rounds(before, after, (was, now) => {
    not terms.is_all_flagged(was) or now == Round { ..was, called_off: now.called_off }
  })
}

// Someone's place in line follows from the people, and from the steps of every round.
pub fn flags_change_nothing_else(before: State, after: State) -> Bool {
  all_edited_rounds(before, after, (was, now) => now.flags == was.flags)
    or (after.people.all_changes(before.people, (_, _, _) => false)
      and all_new_rounds(before, after, (_, _) => false)
      and all_edited_rounds(before, after, (was, now) => now == Round { ..was, flags: now.flags }))
}

type FlagsUsed = store.Table<(Int, Text), Int>

// The counts are private to State, so it passes them in.
pub fn flags_are_counted(
  before: State,
  after: State,
  tx: Tx,
  used_before: FlagsUsed,
  used_after: FlagsUsed,
) -> Bool {
  each_is_counted = after.rounds.all_changes(before.rounds, (number, was, now) => {
    key = (number, tx.user_id)
    (now?.flags.size else 0) == (was?.flags.size else 0)
      or used_after.get(key) == (used_before.get(key) else 0) + 1
  })

  each_is_counted and used_after.all_changes(used_before, ((number, id), was, now) => {
    id == tx.user_id
      and now == (was else 0) + 1
      and (was else 0) < 2
      and after.rounds.get(number)?.flags.size != before.rounds.get(number)?.flags.size
  })
}

// ## When members were last active

// The times are private to State, so it passes them in.
type Times = store.Table<Text, Moment>

pub fn activity_is_true(before: State, tx: Tx, times_before: Times, times_after: Times) -> Bool {
  times_after.all_changes(times_before, (id, was, now) => {
    id == tx.user_id
      and before.is_in_circle(id)
      and now == tx.now
      and (was is not some(earlier) or earlier < tx.now)
  })
}

// An offer is the exception, since it takes its prompts out of the notebook.
pub fn secrets_move_no_time(
  before: State,
  after: State,
  times_before: Times,
  times_after: Times,
) -> Bool {
  has_no_secret = all_edited_rounds(before, after, (was, now) => now.flags == was.flags)
    and after.avoided.all_changes(before.avoided, (_, _, _) => false)
    and (after.ideas.all_changes(before.ideas, (_, _, _) => false)
      or not all_edited_rounds(before, after, (was, now) => now.offer == was.offer))

  has_no_secret or times_after.all_changes(times_before, (_, _, _) => false)
}

// The caller loses a time only to a later one, and nobody else gains or loses any.
pub spec fn only_own_time_advances(before: State, after: State, caller: Text) -> Bool {
  every id: Text {
    every time: Moment {
      if id != caller {
        terms.was_active(after, id, time) == terms.was_active(before, id, time)
      } else if terms.was_active(before, id, time) {
        terms.was_active(after, id, time)
          or (after.saved_time_of(id) is some(later) and later > time)
      }
    }
  }
}

// ## All the rounds together

// Only the latest round can be open, and once a month has a winner it has no later round.
pub spec fn has_sound_history(db: State) -> Bool {
  every number: Int {
    if db.rounds.row(number) is some(round) {
      1 <= number <= db.rounds.size()
        and (number == db.rounds.size() or round.pick is not none or round.called_off is not none)
        and every later: Int {
          if later > number and round.pick is not none {
            db.rounds.row(later)?.month != round.month
          }
        }
    }
  }
}

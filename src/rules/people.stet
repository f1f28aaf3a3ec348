// Who is in the circle, who is a host, and the record of what hosts do to members.
part of rules

pub fn about_people(before: State, after: State, edit tx: Tx) {
  var kept = tx.keeps_rule(
    "only a host lets someone in, removes them or changes their details",
    only_hosts_admit(before, after, tx),
  )
  proved require kept

  kept = tx.keeps_rule(
    "a newcomer, or someone who was removed, changes nothing",
    outsiders_change_nothing(before, after, tx),
  )
  proved require kept

  kept = tx.keeps_rule(
    "nobody comes into the circle but on the word of someone who is still a host",
    hosts_vouch_for_arrivals(before, after, tx),
  )
  proved require kept

  // A proof doesn't know that a change begins with no roles given, so this one is only guarded.
  // main.stet names the calls that give a role, and each has a claim of its own.
  tx.guard_rule(
    "only a host changes a role, never their own, and only a member is made a host",
    only_hosts_give_roles(before, after, tx),
  )

  kept = tx.keeps_rule(
    "someone who is removed is no longer a host, and nobody removes themselves",
    removal_ends_a_role(before, after, tx),
  )
  proved require kept

  kept = tx.keeps_rule(
    "a member's name and mail are their own, their place is fixed, and they're never erased",
    only_own_details(before, after, tx),
  )
  proved require kept

  kept = tx.keeps_rule(
    "no two members, present or removed, come to share a name",
    names_stay_apart(before, after),
  )
  proved require kept

  kept =
    tx.keeps_rule("an invitation names whoever sent it", invitations_are_signed(before, after, tx))
  proved require kept

  kept = tx.keeps_rule(
    "a change to another member's standing goes on the record",
    host_actions_are_recorded(before, after, tx),
  )
  proved require kept

  kept = tx.keeps_rule(
    "the record of what hosts have done is true, and is only added to",
    record_is_true(before, after, tx),
  )
  proved require kept
}

fn only_hosts_admit(before: State, after: State, tx: Tx) -> Bool {
  roles.is_host(tx.role) or after.people.all_changes(before.people, (id, was, now) => {
    id == tx.user_id and may_change_own_standing(was?.standing, now?.standing)
  })
}

table may_change_own_standing(was: Standing?, now: Standing?) -> Bool {
  none            | some(:waiting)  => true
  some(:invited)  | some(:active)   => true
  some(:invited)  | some(:waiting)  => true
  some(:active)   | some(:on_break) => true
  some(:on_break) | some(:active)   => true
  _               | _               => was == now
}

// A caller who isn't in the circle can only be arriving, as a newcomer, a guest or the first host.
fn outsiders_change_nothing(before: State, after: State, tx: Tx) -> Bool {
  if before.is_in_circle(tx.user_id) { return true }
  is_only_arriving = after.people.all_changes(before.people, (id, was, now) => {
    id == tx.user_id and is_arrival(was?.standing, now?.standing, roles.is_host(tx.role))
  })

  is_only_arriving
    and after.avoided.all_changes(before.avoided, (_, _, _) => false)
    and after.ideas.all_changes(before.ideas, (_, _, _) => false)
    and after.rounds.all_changes(before.rounds, (_, _, _) => false)
    and after.stories.all_changes(before.stories, (_, _, _) => false)
    and after.host_actions.all_changes(before.host_actions, (_, _, _) => false)
}

table is_arrival(was: Standing?, now: Standing?, is_host: Bool) -> Bool {
  none           | some(:waiting) | _    => true
  some(:invited) | some(:active)  | _    => true
  some(:invited) | some(:waiting) | _    => true
  none           | some(:active)  | true => true
  _              | _              | _    => false
}

// An invitation only counts if its sender is still a host when it's accepted.
fn hosts_vouch_for_arrivals(before: State, after: State, tx: Tx) -> Bool {
  after.people.all_changes(before.people, (id, was, _) => {
    if before.is_in_circle(id) or not after.is_in_circle(id) { return true }

    // The host in ADMIN_EMAIL adds themselves, so theirs is the only word that there is.
    if roles.is_host(tx.role) and (was is none or before.is_in_circle(tx.user_id)) { return true }
    sender = was?.invited_by else return false
    was?.standing == some(:invited)
      and before.is_in_circle(sender)
      and roles.is_host(tx.members.get(sender)?.role else 0)
  })
}

fn only_hosts_give_roles(before: State, after: State, tx: Tx) -> Bool {
  tx.members.new_roles().all(given => {
    roles.is_host(tx.role)
      and before.is_in_circle(tx.user_id)
      and given.id != tx.user_id
      and (after.is_in_circle(given.id) or not roles.is_host(given.role))
  })
}

// Whoever removes someone stays, so the circle is never left without a host.
fn removal_ends_a_role(before: State, after: State, tx: Tx) -> Bool {
  after.people.all_changes(before.people, (id, _, _) => {
    if after.is_in_circle(id) or not before.is_in_circle(id) { return true }
    role = tx.members.new_roles().last_where(given => given.id == id)?.role else return false
    id != tx.user_id and not roles.is_host(role)
  })
}

// An invitation can be corrected or withdrawn. After that, old rounds may name the person. Letting
// someone in only changes their name by adding the number that makes it free.
fn only_own_details(before: State, after: State, tx: Tx) -> Bool {
  after.people.all_changes(before.people, (id, was, now) => {
    earlier = was else return true
    if earlier.standing is :invited { return true }
    later = now else return false
    is_arriving = not before.is_in_circle(id) and after.is_in_circle(id)
    name = if is_arriving { names.on_arrival(before, id, earlier.name) } else { copy earlier.name }
    (id == tx.user_id or (later.name == name and later.wants_mail == earlier.wants_mail))
      and (later.joined == earlier.joined or not earlier.standing.is_in_circle())
      and later.standing is not :invited
  })
}

// Whoever is removed still counts as a member. Two who shared a name before this was a rule may go
// on sharing it.
fn names_stay_apart(before: State, after: State) -> Bool {
  after.people.all_changes(before.people, (id, was, now) => {
    if not membership.is_or_was_in(after, id) { return not before.is_in_circle(id) }
    later = now else return false
    had_it = was is some(earlier)
      and membership.is_or_was_in(before, id)
      and names.is_same(earlier.name, later.name)
    had_it or not names.is_in_use(after, id, later.name)
  })
}

fn invitations_are_signed(before: State, after: State, tx: Tx) -> Bool {
  after.people.all_changes(before.people, (_, _, now) => {
    now?.standing != some(:invited) or now?.invited_by == tx.user_id
  })
}

// This leaves out what's done to people who are outside the circle both before and after.
fn host_actions_are_recorded(before: State, after: State, tx: Tx) -> Bool {
  next = before.host_actions.size() + 1
  after.people.all_changes(before.people, (id, was, now) => {
    id == tx.user_id
      or was?.standing == now?.standing
      or not (before.is_in_circle(id) or after.is_in_circle(id))
      or (not before.host_actions.has(next) and after.host_actions.get(next)?.member == id)
  })
}

fn record_is_true(before: State, after: State, tx: Tx) -> Bool {
  after.host_actions.all_changes(before.host_actions, (_, earlier, later) => {
    (none, some(added)) = (earlier, later) else return false
    (added.by, added.at) == (tx.user_id, tx.now)
      and before.people.get(added.member)?.standing == added.was
      and after.people.get(added.member)?.standing == added.now
  })
}

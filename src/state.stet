// What the server saves. Rows are held in memory, and each change is synced to a log on disk before
// the reply is sent.
import server/members
import server/private_rows { Private }
import server/saved_state { Tx }
import server/store
import ./activity
import ./person { HostAction, Person }
import ./prompt { Prompt }
import ./roles { Role }
import ./round { Round }
import ./rules
import ./story { Story }
import ./theme { Theme }

pub data ThemeList { themes: List<Theme> }

pub data TimerIndexes { ends: store.Due }

pub TimerIndexes is store.Indexes<Int, Moment> {
  fn add_keys(edit self, _number: Int, end: Moment) { @ends.add(end) }
}

pub type State {
  pub people: store.Table<Text, Person> = store.Table(),  // by account id
  pub readonly avoided: store.Table<Text, Private<ThemeList>> = store.Table(),  // by account id
  pub ideas: store.Table<(Text, Text), Private<Prompt>> = store.Table(),  // by account id, then id
  pub rounds: store.Table<Int, Round> = store.Table(),  // by number
  pub stories: store.Table<(Int, Text), Story> = store.Table(),  // by round, then author
  pub host_actions: store.Table<Int, HostAction> = store.Table(),  // numbered from 1

  // When each reading time that's under way will end, by round.
  pub timers: store.Table<Int, Moment, store.InMemory, TimerIndexes> = store.Table(),

  // This would tell who flagged a prompt, so main.stet says who may read it.
  flags_used: store.Table<(Int, Text), Int> = store.Table(),  // by round, then account id

  // This is only for hosts, so main.stet says who may read it.
  last_active: store.Table<Text, Moment> = store.Table(),  // by account id
}

pub State is store.Tables

pub const database = saved_state.Database<State>.new()

// People sign in with an email address that they've shown is theirs. Their session is in a cookie.
pub const store_options: saved_state.Options = saved_state.Options {
  members: members.Options {
    token_transport: :cookie,
    names: :confirmed_emails,
    top_role: Role.host.rank(),  // so that a host who leaves can be removed by another
  },
}

pub State is saved_state.Stored {
  keeps_members = true
  keeps_jobs = true
  staff_role = Role.host.rank()

  // This runs just before the rules, so no mutation has to remember it.
  fn add_to_change(before: State, edit after: State, edit tx: Tx) {
    if activity.counts(before, after, tx) { after.mark_active(tx.user_id, tx.now) }
  }

  // This runs after every change, whichever mutation, job or sign-up made it. If a rule is broken,
  // nothing is saved. Each `proved require` has `stet prove` show that no change breaks that one.
  fn rules(before: State, after: State, edit tx: Tx) {
    // A new table won't compile until it's listed here, so give it a rule too.
    State {
      people: _,
      avoided: _,
      ideas: _,
      rounds: _,
      stories: _,
      host_actions: _,
      timers: _,
      flags_used: _,
      last_active: _,
    } = after

    kept_admission = tx.keeps_rule(
      "only a host lets someone in, removes them or changes their details",
      rules.only_hosts_admit(before, after, tx),
    )
    proved require kept_admission

    kept_outsiders = tx.keeps_rule(
      "a newcomer, or someone who was removed, changes nothing",
      rules.outsiders_change_nothing(before, after, tx),
    )
    proved require kept_outsiders

    kept_vouching = tx.keeps_rule(
      "nobody comes into the circle but on the word of someone who is still a host",
      rules.hosts_vouch_for_arrivals(before, after, tx),
    )
    proved require kept_vouching

    // A proof doesn't know that a change begins with no roles given, so this one is only guarded.
    // main.stet names the calls that give a role, and each has a claim of its own.
    tx.guard_rule(
      "only a host changes a role, never their own, and only a member is made a host",
      rules.only_hosts_give_roles(before, after, tx),
    )

    kept_removals = tx.keeps_rule(
      "someone who is removed is no longer a host, and nobody removes themselves",
      rules.removal_ends_a_role(before, after, tx),
    )
    proved require kept_removals

    kept_details = tx.keeps_rule(
      "a member's name and mail are their own, their place is fixed, and they're never erased",
      rules.only_own_details(before, after, tx),
    )
    proved require kept_details

    kept_names = tx.keeps_rule(
      "no two members, present or removed, come to share a name",
      rules.names_stay_apart(before, after),
    )
    proved require kept_names

    kept_senders = tx.keeps_rule(
      "an invitation names whoever sent it",
      rules.invitations_are_signed(before, after, tx),
    )
    proved require kept_senders

    kept_openness = tx.keeps_rule(
      "a change to another member's standing goes on the record",
      rules.host_actions_are_recorded(before, after, tx),
    )
    proved require kept_openness

    kept_record = tx.keeps_rule(
      "the record of what hosts have done is true, and is only added to",
      rules.record_is_true(before, after, tx),
    )
    proved require kept_record

    kept_privacy = tx.keeps_rule(
      "only its owner changes a notebook or a list of themes",
      rules.only_own_private_rows(before, after, tx),
    )
    proved require kept_privacy

    kept_stories = tx.keeps_rule(
      "only its author changes a story, though a host may take it down",
      rules.only_own_stories(before, after, tx),
    )
    proved require kept_stories

    kept_prompts = tx.keeps_rule(
      "a story is for a round that has a winner",
      rules.stories_have_prompts(before, after),
    )
    proved require kept_prompts

    kept_order = tx.keeps_rule(
      "only a host begins a round, and only one is open at a time",
      rules.hosts_begin_in_order(before, after, tx),
    )
    proved require kept_order

    kept_month =
      tx.keeps_rule("a round is for a month that's free", rules.month_is_free(before, after, tx))
    proved require kept_month

    kept_cast = tx.keeps_rule(
      "each step goes to whoever has gone longest without it",
      rules.cast_is_fair(before, after),
    )
    proved require kept_cast

    kept_themes = tx.keeps_rule(
      "a round rules out every member's themes, until 30 days after they're removed",
      rules.has_everyones_themes(before, after),
    )
    proved require kept_themes

    kept_past = tx.keeps_rule(
      "a round is never erased, and what has happened in it never changes",
      rules.past_is_kept(before, after),
    )
    proved require kept_past

    kept_holders = tx.keeps_rule(
      "only the member whose step it is can take it",
      rules.only_holders_act(before, after, tx),
    )
    proved require kept_holders

    kept_offers = tx.keeps_rule(
      "an offer has no repeats, and no theme that was ruled out",
      rules.offers_are_fair(before, after),
    )
    proved require kept_offers

    kept_passes = tx.keeps_rule(
      "a step is only passed by its holder or a host, openly, to the next in line",
      rules.passes_are_fair(before, after, tx),
    )
    proved require kept_passes

    kept_patience = tx.keeps_rule(
      "a member has three days for their step before anyone else can pass it on",
      rules.hosts_wait_to_pass(before, after, tx),
    )
    proved require kept_patience

    kept_reading = tx.keeps_rule(
      "nobody picks until the reading time is over",
      rules.picks_wait_for_readers(before, after, tx),
    )
    proved require kept_reading

    kept_timers = tx.keeps_rule(
      "a timer is set for the end of a reading time, and stays until then",
      rules.timers_are_true(before, after, tx),
    )
    proved require kept_timers

    kept_flags = tx.keeps_rule(
      "a flag is on an unflagged prompt in the running, and names a theme that was ruled out",
      rules.flags_are_fair(before, after),
    )
    proved require kept_flags

    kept_winners = tx.keeps_rule(
      "a flagged prompt never wins its round",
      rules.flagged_prompts_never_win(before, after),
    )
    proved require kept_winners

    kept_tags = tx.keeps_rule(
      "a flagged prompt isn't offered again in a round that rules its theme out",
      rules.flags_count_as_tags(before, after),
    )
    proved require kept_tags

    kept_cuts = tx.keeps_rule(
      "a cut keeps as few flagged prompts as it can",
      rules.cuts_keep_fewest_flagged(before, after),
    )
    proved require kept_cuts

    kept_standstill = tx.keeps_rule(
      "once every prompt in the running is flagged, a round can only be called off",
      rules.stuck_rounds_stay_put(before, after),
    )
    proved require kept_standstill

    kept_places = tx.keeps_rule(
      "a flag changes no step, and nobody's place in line",
      rules.flags_change_nothing_else(before, after),
    )
    proved require kept_places

    kept_allowance = tx.keeps_rule(
      "a flag uses up one of its sender's two for the round, and nothing else does",
      rules.flags_are_counted(before, after, tx, before.flags_used, after.flags_used),
    )
    proved require kept_allowance

    kept_activity = tx.keeps_rule(
      "a member's time only moves forward, to the moment of a change that they make",
      rules.activity_is_true(before, tx, before.last_active, after.last_active),
    )
    proved require kept_activity

    kept_discretion = tx.keeps_rule(
      "a flag, a list of themes or a notebook moves nobody's time",
      rules.secrets_move_no_time(before, after, before.last_active, after.last_active),
    )
    proved require kept_discretion

    kept_times = tx.keeps_rule(
      "a round and its steps are dated when they happen",
      rules.times_are_true(before, after, tx),
    )
    proved require kept_times

    kept_calling_off = tx.keeps_rule(
      "only a host calls off a round, and only an open one",
      rules.only_hosts_call_off(before, after, tx),
    )
    proved require kept_calling_off

    // The rules above each look at one change. This says what they add up to, for all the rounds.
    if not tx.skips_proof {
      proved require if rules.has_sound_history(before) { rules.has_sound_history(after) }
      proved require rules.only_own_time_advances(before, after, tx.user_id)
    }
  }
}

pub proof fn new_history_is_sound() { claim rules.has_sound_history(State {}) }

pub fn State.is_in_circle(self, id: Str) -> Bool {
  @people.get(id)?.standing.is_in_circle() else false
}

// This is the only way to change a list, and main.stet says who may call it.
pub fn State.save_themes(edit self, owner: Str, themes: List<Theme>) {
  @avoided.put(owner, Private(owner, ThemeList { themes }))
}

// What's on someone's list, for claims.
pub spec fn State.themes_of(self, id: Str) -> [Theme] {
  stored = @avoided.row(id) else return []
  stored.read(private_rows.read_as(id))?.themes else []
}

pub fn State.flags_used_by(self, number: Int, id: Str) -> Int {
  @flags_used.get((number, id)) else 0
}

pub fn State.use_flag(edit self, number: Int, id: Str) {
  @flags_used.put((number, id), (@flags_used.get((number, id)) else 0) + 1)
}

pub fn State.saved_activity(self) -> List<(Text, Moment)> { @last_active.all().to_list() }

// If the clock has been set back, their time stays as it is until the clock has passed it.
pub fn State.mark_active(edit self, id: Str, now: Moment) {
  if @last_active.get(id) is some(last) and last >= now { return }
  @last_active.put(id, now)
}

// The time that's saved for someone, for claims.
pub spec fn State.saved_time_of(self, id: Text) -> Moment? { @last_active.row(id) }

pub fn State.name_of(self, id: Str) -> Text {
  @people.get(id)?.name else panic("every account has a name")
}

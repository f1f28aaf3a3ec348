// What the server saves. Rows are held in memory, and each change is synced to a log on disk before
// the reply is sent.
import server/members
import server/private_rows { Private }
import server/saved_state { Tx }
import server/store
import ./activity
import ./person { HostAction, Person }
import ./prompt { Prompt }
import ./roles { Role }
import ./round { Round }
import ./rules
import ./story { Story }
import ./theme { Theme }

pub data ThemeList { themes: List<Theme> }

pub data TimerIndexes { ends: store.Due }

pub TimerIndexes is store.Indexes<Int, Moment> {
  fn add_keys(edit self, _number: Int, end: Moment) { @ends.add(end) }
}

pub type State {
  pub people: store.Table<Text, Person> = store.Table(),  // by account id
  pub readonly avoided: store.Table<Text, Private<ThemeList>> = store.Table(),  // by account id
  pub ideas: store.Table<(Text, Text), Private<Prompt>> = store.Table(),  // by account id, then id
  pub rounds: store.Table<Int, Round> = store.Table(),  // by number
  pub stories: store.Table<(Int, Text), Story> = store.Table(),  // by round, then author
  pub host_actions: store.Table<Int, HostAction> = store.Table(),  // numbered from 1

  // When each reading time that's under way will end, by round.
  pub timers: store.Table<Int, Moment, store.InMemory, TimerIndexes> = store.Table(),

  // This would tell who flagged a prompt, so main.stet says who may read it.
  flags_used: store.Table<(Int, Text), Int> = store.Table(),  // by round, then account id

  // This is only for hosts, so main.stet says who may read it.
  last_active: store.Table<Text, Moment> = store.Table(),  // by account id
}

pub State is store.Tables

pub const database = saved_state.Database<State>.new()

// People sign in with an email address that they've shown is theirs. Their session is in a cookie.
pub const store_options: saved_state.Options = saved_state.Options {
  members: members.Options {
    token_transport: :cookie,
    names: :confirmed_emails,
    top_role: Role.host.rank(),  // so that a host who leaves can be removed by another
  },
}

pub State is saved_state.Stored {
  keeps_members = true
  keeps_jobs = true
  staff_role = Role.host.rank()

  // This runs just before the rules, so no mutation has to remember it.
  fn add_to_change(before: State, edit after: State, edit tx: Tx) {
    if activity.counts(before, after, tx) { after.mark_active(tx.user_id, tx.now) }
  }

  // This runs after every change, whichever mutation, job or sign-up made it. If a rule is broken,
  // nothing is saved. rules/ has a file for each of these subjects.
  fn rules(before: State, after: State, edit tx: Tx) {
    // A new table won't compile until it's listed here, so give it a rule too.
    State {
      people: _,
      avoided: _,
      ideas: _,
      rounds: _,
      stories: _,
      host_actions: _,
      timers: _,
      flags_used: _,
      last_active: _,
    } = after

    rules.about_people(before, after, edit tx)
    rules.about_belongings(before, after, edit tx)
    rules.about_rounds(before, after, edit tx)
    rules.about_steps(before, after, edit tx)
    rules.about_flags(before, after, edit tx, before.flags_used, after.flags_used)
    rules.about_activity(before, after, edit tx, before.last_active, after.last_active)

    // Each of those rules looks at one change. These two say what they add up to.
    if not tx.skips_proof {
      proved require if rules.has_sound_history(before) { rules.has_sound_history(after) }
      proved require rules.only_own_time_advances(before, after, tx.user_id)
    }
  }
}

pub proof fn new_history_is_sound() { claim rules.has_sound_history(State {}) }

pub fn State.is_in_circle(self, id: Str) -> Bool {
  @people.get(id)?.standing.is_in_circle() else false
}

// This is the only way to change a list, and main.stet says who may call it.
pub fn State.save_themes(edit self, owner: Str, themes: List<Theme>) {
  @avoided.put(owner, Private(owner, ThemeList { themes }))
}

// What's on someone's list, for claims.
pub spec fn State.themes_of(self, id: Str) -> [Theme] {
  stored = @avoided.row(id) else return []
  stored.read(private_rows.read_as(id))?.themes else []
}

pub fn State.flags_used_by(self, number: Int, id: Str) -> Int {
  @flags_used.get((number, id)) else 0
}

pub fn State.use_flag(edit self, number: Int, id: Str) {
  @flags_used.put((number, id), (@flags_used.get((number, id)) else 0) + 1)
}

pub fn State.saved_activity(self) -> List<(Text, Moment)> { @last_active.all().to_list() }

// If the clock has been set back, their time stays as it is until the clock has passed it.
pub fn State.mark_active(edit self, id: Str, now: Moment) {
  if @last_active.get(id) is some(last) and last >= now { return }
  @last_active.put(id, now)
}

// The time that's saved for someone, for claims.
pub spec fn State.saved_time_of(self, id: Text) -> Moment? { @last_active.row(id) }

pub fn State.name_of(self, id: Str) -> Text {
  @people.get(id)?.name else panic("every account has a name")
}

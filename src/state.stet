// What the server saves. Rows are held in memory, and each change is synced to a log on disk before
// the reply is sent.
import server/members
import server/private_rows { Private }
import server/saved_state { Tx }
import server/store
import ../share/step { Step }
import ./person { Person }
import ./prompt { Prompt }
import ./roles { Role }
import ./round { Round }
import ./rules
import ./story { Story }
import ./theme { Theme }

pub data ThemeList { themes: List<Theme> }

pub type State {
  pub people: store.Table<Text, Person> = store.Table(),                  // by account id
  pub avoided: store.Table<Text, Private<ThemeList>> = store.Table(),     // by account id
  pub ideas: store.Table<(Text, Text), Private<Prompt>> = store.Table(),  // by account id, then id
  pub rounds: store.Table<Int, Round> = store.Table(),                    // by number
  pub stories: store.Table<(Int, Text), Story> = store.Table(),           // by round, then author
}

pub State is store.Tables

pub const database = saved_state.Database<State>.new()

// People sign in with an email address that they've shown is theirs. Their session is in a cookie.
pub const store_options: saved_state.Options = saved_state.Options {
  members: members.Options {
    token_transport: :cookie,
    names: :confirmed_emails,
    top_role: Role.host.rank(),  // so that a host who leaves can be removed by another
  },
}

pub State is saved_state.Stored {
  keeps_members = true
  keeps_jobs = true
  staff_role = Role.host.rank()

  // This runs after every change, whichever mutation, job or sign-up made it. If a rule is broken,
  // nothing is saved.
  fn rules(before: State, after: State, edit tx: Tx) {
    // A new table won't compile until it's listed here.
    State { people, avoided, ideas, rounds, stories } = after

    only_self = people.all_changes(before.people, (id, was, now) => {
      id == tx.user_id and rules.may_change_own_standing(was?.standing, now?.standing)
    })

    tx.guard_rule(
      "only a host lets someone in, removes them or changes their details",
      only_self or roles.is_host(tx.role),
    )

    only_own_themes = avoided.all_changes(before.avoided, (id, _, list) => {
      id == tx.user_id and list?.owner == id
    })

    tx.guard_rule("only its owner changes a list of themes", only_own_themes)

    only_own_ideas = ideas.all_changes(before.ideas, ((id, _), _, idea) => {
      id == tx.user_id and (idea is none or idea?.owner == id)
    })

    tx.guard_rule("only its owner changes a notebook", only_own_ideas)

    begun_properly = rounds.all_changes(before.rounds, (number, was, now) => {
      round = now else return true
      was is not none or (roles.is_host(tx.role) and rules.may_begin(before, number, round, tx.now))
    })

    tx.guard_rule(
      "a host begins one round at a time, with the fair cast and everyone's themes",
      begun_properly,
    )

    nothing_rewritten = rounds.all_changes(before.rounds, (_, was, now) => {
      was is not some(earlier) or (now is some(later) and rules.keeps_the_past(earlier, later))
    })

    tx.guard_rule(
      "a round is never erased, and what has happened in it never changes",
      nothing_rewritten,
    )

    only_holders = rounds.all_changes(before.rounds, (_, was, now) => {
      (some(earlier), some(later)) = (was, now) else return true
      Step.all.all(step => rules.is_taken_by_holder(earlier, later, step, tx.user_id))
    })

    tx.guard_rule("only the member whose step it is can take it", only_holders)

    fair_passes = rounds.all_changes(before.rounds, (_, was, now) => {
      (some(earlier), some(later)) = (was, now) else return true
      Step.all.all(step => rules.is_passed_fairly(before, earlier, later, step, tx))
    })

    tx.guard_rule(
      "a step is only passed by its holder or a host, openly, to the next in line",
      fair_passes,
    )

    only_hosts_call_off = rounds.all_changes(before.rounds, (_, was, now) => {
      was?.called_off == now?.called_off or (roles.is_host(tx.role) and was?.is_open() == true)
    })

    tx.guard_rule("only a host calls off a round, and only an open one", only_hosts_call_off)

    fair_offers = rounds.all_changes(before.rounds, (_, was, now) => {
      round = now else return true
      was?.offer == round.offer or rules.has_fair_offer(round)
    })

    tx.guard_rule("an offer has no repeats, and no theme that was ruled out", fair_offers)

    only_own_stories = stories.all_changes(before.stories, ((_, author_id), _, story) => {
      author_id == tx.user_id or (story is none and roles.is_host(tx.role))
    })

    tx.guard_rule(
      "only its author changes a story, though a host may take it down",
      only_own_stories,
    )
  }
}

pub fn State.is_in_circle(self, id: Str) -> Bool {
  @people.get(id)?.standing.is_in_circle() else false
}

pub fn State.name_of(self, id: Str) -> Text {
  @people.get(id)?.name else panic("every account has a name")
}

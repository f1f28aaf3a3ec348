// Proves that no query tells a member anything about another's list of themes, notebook, flags or
// saved time of activity, or tells an outsider anything at all. Nothing calls this code. Add a case
// for each new query.
import server/backend { Now, User }
import server/private_rows { Private }
import ./account
import ./activity
import ./archive
import ./notebook
import ./prompt { Prompt }
import ./rounds
import ./state { State }
import ./stories
import ./theme { Theme }
import ./themes
import ./turns

// An edit to what's private to its owner. Any other is a series of these.
pub type Secret =
  | list(List<Theme>)
  | idea(id: Text, prompt: Prompt?)
  | flag_used(number: Int)
  | active(Moment)

// Every query but `people.list`, which reads the store itself.
pub type Query =
  | me
  | archive
  | this_month
  | notebook
  | latest_round
  | one_round(Int)
  | next_round
  | stories(Int)
  | my_themes
  | known_themes
  | my_turns
  | coming_turns
  | past_turns
  | host_actions

pub fn secret_changes_no_reply(
  db: State,
  user: User,
  now: Now,
  query: Query,
  owner: Text,
  secret: Secret,
) -> ProofOnly<Bool> fails nothing {
  claim result

  if owner == user.id { return proof_only(true) }

  // A proof can't follow a walk of a table that has changed, so access.tests tries this one.
  if query is :notebook and secret is :idea(_, _) { return proof_only(true) }

  agree_on(db, with_secret(copy db, owner, secret), user, now, query)
}

// The times in the hosts' list depend on nobody's list, notebook or count of flags.
pub fn secret_changes_no_time(db: State, owner: Text, secret: Secret) -> ProofOnly<Bool>
    fails nothing {
  claim result

  if secret is :active(_) { return proof_only(true) }
  agree(db, with_secret(copy db, owner, secret), it => activity.of_everyone(it))
}

// Someone who isn't in a circle can't tell it from any other, and so can't learn its names.
pub fn outsider_learns_nothing(
  db: State,
  other: State,
  user: User,
  now: Now,
  query: Query,
) -> ProofOnly<Bool> fails nothing {
  claim result

  if db.is_in_circle(user.id) or other.is_in_circle(user.id) { return proof_only(true) }
  agree_on(db, other, user, now, query)
}

fn agree_on(db: State, other: State, user: User, now: Now, query: Query) -> ProofOnly<Bool> {
  match query {
    :me => agree(db, other, it => account.me(user, it))
    :archive => agree(db, other, it => archive.list(user, it))
    :this_month => agree(db, other, it => archive.this_month(user, it, now))
    :notebook => agree(db, other, it => notebook.list(user, it))
    :latest_round => agree(db, other, it => rounds.latest(user, it, now))
    :one_round(number) => agree(db, other, it => rounds.one(user, it, now, number))
    :next_round => agree(db, other, it => rounds.next(user, it, now))
    :stories(number) => agree(db, other, it => stories.list(user, it, number))
    :my_themes => agree(db, other, it => themes.mine(user, it))
    :known_themes => agree(db, other, it => themes.known(user, it))
    :my_turns => agree(db, other, it => turns.mine(user, it, now))
    :coming_turns => agree(db, other, it => turns.coming(user, it, now))
    :past_turns => agree(db, other, it => turns.past(user, it))
    :host_actions => agree(db, other, it => turns.by_hosts(user, it))
  }
}

fn with_secret(take db: State, owner: Text, secret: Secret) -> State {
  match secret {
    :list(listed) => db.save_themes(owner, listed)
    :idea(id, some(prompt)) => db.ideas.put((owner, id), Private(owner, prompt))
    :idea(id, none) => db.ideas.remove((owner, id))
    :flag_used(number) => db.use_flag(number, owner)
    :active(time) => db.mark_active(owner, time)
  }

  db
}

// Refusals are compared too, since one could give a secret away.
fn agree<T, E>(here: State, there: State, ask: fn(State) -> T fails E) -> ProofOnly<Bool> {
  (first, second) = (outcome(() => ask(here)), outcome(() => ask(there)))
  proof_only(identical(first, second))
}

type Outcome<T, E> = replied(T) | refused(E)

fn outcome<T, E>(ask: fn() -> T fails E) -> Outcome<T, E> {
  :replied(ask() catch refusal { return :refused(refusal) })
}

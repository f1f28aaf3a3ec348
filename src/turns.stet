// Whose turn is likely to come when.
import fields
import time { YearMonth }
import server/backend { Now, User }
import ../share/step { Step }
import ./access
import ./history
import ./person { HostAction }
import ./rotation { Cast }
import ./round { Round }
import ./state { State }

// When the member will next have a step, or why they aren't in line for it. It's `now` if they hold
// it in an open round that can go on.
pub type When = now | likely(YearMonth) | on_break | too_few

pub data NextTurn { key step: Step, when: When }

// A round that's still to come. `mine` is the step that the member would have in it.
pub data Coming { month: YearMonth, offer: Text, cut: Text, pick: Text, mine: Step? }

pub Coming is fields.Fields

// The months in which a member last took each step.
pub data LastTurns {
  id: Text,
  name: Text,
  is_on_break: Bool,
  offer: YearMonth?,
  cut: YearMonth?,
  pick: YearMonth?,
}

pub LastTurns is fields.Fields

// Something that a host did to a member, such as "Ann started Bo's break".
pub data ListedAction { number: Int, what: Text, at: Moment }

pub ListedAction is fields.Fields

const months_shown = 12

export query mine(user: User, db: State, now: Now) -> List<NextTurn> {
  member = access.member(db, user)
  (open, coming) = (round_to_finish(db), forecast(db, now))
  Step.all.map(step => NextTurn { step, when: next_turn(db, open, coming, member.id, step) })
}

export query coming(user: User, db: State, now: Now) -> List<Coming> {
  member = access.member(db, user)
  var rounds = forecast(db, now)
  rounds.truncate(months_shown)
  rounds.map(((month, cast)) => Coming {
    month,
    offer: db.name_of(cast.offer),
    cut: db.name_of(cast.cut),
    pick: db.name_of(cast.pick),
    mine: Step.all.first_where(step => cast.holder(step) == member.id),
  })
}

export query past(user: User, db: State) -> List<LastTurns> {
  _ = access.member(db, user)
  rounds = db.rounds.all().values()
  db.people.all().to_list().filter_map(((id, person)) => {
    if not person.standing.is_in_circle() { return none }
    writer = history.writer(rounds, id)
    LastTurns {
      id,
      name: person.name,
      is_on_break: person.standing is :on_break,
      offer: db.rounds.get(writer.offered)?.month,
      cut: db.rounds.get(writer.cut)?.month,
      pick: db.rounds.get(writer.picked)?.month,
    }
  })
}

// The newest comes first.
export query by_hosts(user: User, db: State) -> List<ListedAction> {
  _ = access.member(db, user)
  db.host_actions.all().reversed().map(row => {
    ListedAction { number: row.key(), what: describe(db, row.value()), at: row.value().at }
  })
}

fn describe(db: State, done: HostAction) -> Text {
  (host, member) = (db.name_of(done.by), db.name_of(done.member))
  match (done.was, done.now) {
    (_, :on_break) => "{host} started {member}'s break"
    (:on_break, :active) => "{host} ended {member}'s break"
    (_, :active) => "{host} let {member} in"
    else => "{host} removed {member}"
  }
}

// The open round, unless it can only be called off. The likely turns then suppose that it has been.
fn round_to_finish(db: State) -> Round? {
  round = try history.open_round(db)
  if round.is_stuck() { none } else { round }
}

fn next_turn(db: State, open: Round?, coming: [(YearMonth, Cast)], id: Str, step: Step) -> When {
  if open is some(round) and round.cast.holder(step) == id and not round.is_taken(step) {
    return :now
  }

  if db.people.get(id)?.standing == some(:on_break) { return :on_break }
  (month, _) = coming.first_where(((_, cast)) => cast.holder(step) == id) else return :too_few
  :likely(month)
}

// Supposes that a round which can go on ends as it's cast, and that there's then one a month. It
// looks far enough ahead for everyone to have had each step.
fn forecast(db: State, now: Moment) -> List<(YearMonth, Cast)> {
  var writers = history.writers(db), first = history.free_months(db, now)[0]
  latest = history.latest_number(db)
  if round_to_finish(db) is some(round) {
    rotation.record(edit writers, round.cast, latest)
    if round.month >= first { first = history.months_after(round.month, 1) }
  }

  casts = rotation.forecast(writers, latest, max(months_shown, 2 * writers.size))
  List.filled_by(casts.size, i => (history.months_after(first, i), casts[i]))
}

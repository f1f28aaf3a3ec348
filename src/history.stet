// What follows from the rounds so far. There are only a dozen a year, so nothing here is cached.
import time { YearMonth }
import ../share/step { Step }
import ./prompt { Flagged }
import ./rotation { Writer }
import ./round { Round }
import ./state { State }
import ./wording

// Rounds are numbered from 1 with no gaps, so this is 0 before the first.
pub fn latest_number(db: State) -> Size { db.rounds.size() }

pub fn open_round(db: State) -> Round? {
  claim (result is not none)
    == (db.rounds.row(latest_number(db)) is some(last)
      and last.pick is none
      and last.called_off is none)

  latest = try db.rounds.get(latest_number(db))
  if latest.is_open() { latest } else { none }
}

// Every prompt that has been flagged, even in a round that was called off.
pub fn flagged(db: State) -> List<Flagged> {
  claim every (_, round) in db.rounds.entries() {
    if round.offer is some(offer) {
      every flag in round.flags {
        result.has(Flagged {
          wording: wording.of(offer.prompts[flag.position].text),
          theme: flag.theme,
        })
      }
    }
  }

  db.rounds.all().values().flat_map(round => round.flagged())
}

// The members who are taking turns, in the order that they joined.
pub fn writers(db: State) -> List<Writer> {
  claim every listed in result { db.people.row(listed.id)?.standing == some(:active) }
  claim every listed in result {
    every step: Step {
      is_last_taken(all_rounds(db), listed.id, step, listed.last(step))
    }
  }

  claim every (id, person) in db.people.entries() {
    if person.standing is :active {
      any listed in result { listed.id == id }
    }
  }

  rounds = db.rounds.all().values()
  active = db.people.all().to_list().filter(((_, person)) => person.standing is :active)
  active.sorted_by(((_, person)) => person.joined).map(((id, _)) => writer(rounds, id))
}

// Who would get the step if it were passed on.
pub fn stand_in(db: State, round: Round, step: Step) -> Text? {
  claim if result is some(id) {
    is_free(db, round, id) and every (other, _) in db.people.entries() {
      if is_free(db, round, other) { has_gone_as_long(all_rounds(db), step, id, other) }
    }
  }

  claim if result is none {
    every (id, _) in db.people.entries() { not is_free(db, round, id) }
  }

  rotation.next_up(writers(db), step, round.involved())
}

// Whether they're taking turns, and have neither had a step in this round nor passed one on.
spec fn is_free(db: State, round: Round, id: Text) -> Bool {
  db.people.row(id)?.standing == some(:active)
    and round.cast.offer != id
    and round.cast.cut != id
    and round.cast.pick != id
    and every pass in round.passes { pass.from != id }
}

// Whether `other` has taken the step since `id` last did, if `id` ever has.
spec fn has_gone_as_long(rounds: [Round], step: Step, id: Text, other: Text) -> Bool {
  every i, round in rounds {
    if took(round, id, step) {
      any later in i..rounds.size { took(rounds[later], other, step) }
    }
  }
}

spec fn all_rounds(db: State) -> [Round] { db.rounds.entries().map(row => row.1) }

pub fn writer(rounds: [Round], id: Str) -> Writer {
  claim result.id == id
  claim every step: Step { is_last_taken(rounds, id, step, result.last(step)) }

  Writer {
    id,
    offered: last_taken(rounds, id, :offer),
    cut: last_taken(rounds, id, :cut),
    picked: last_taken(rounds, id, :pick),
  }
}

// Returns the number of the last round in which they took the step, or 0 if they never have.
fn last_taken(rounds: [Round], id: Str, step: Step) -> Size {
  claim is_last_taken(rounds, id, step, result)

  at = rounds.find_last_where(round => round.is_taken(step) and round.cast.holder(step) == id)
    else return 0
  at + 1
}

spec fn is_last_taken(rounds: [Round], id: Str, step: Step, number: Size) -> Bool {
  number <= rounds.size
    and (number == 0 or took(rounds[number - 1], id, step))
    and every later in number..rounds.size { not took(rounds[later], id, step) }
}

spec fn took(round: Round, id: Str, step: Step) -> Bool {
  match step {
    :offer => round.offer is not none and round.cast.offer == id
    :cut => round.cut is not none and round.cast.cut == id
    :pick => round.pick is not none and round.cast.pick == id
  }
}

// The months that the next round may be for. There's always at least one.
pub fn free_months(db: State, now: Moment) -> List<YearMonth> {
  claim not result.is_empty()
  claim every (_, earlier) in db.rounds.entries() {
    earlier.pick is none or not result.has(earlier.month)
  }

  this_month = time.date(now).year_month()
  won = db.rounds.all().values().filter(round => round.pick is not none)
  if won.map(round => round.month).max() is some(latest) and latest >= this_month {
    return [months_after(latest, 1)]
  }

  [this_month, months_after(this_month, 1)]
}

pub fn months_after(month: YearMonth, count: Int) -> YearMonth {
  month.plus_months(count) else panic("the calendar goes on for thousands of years")
}

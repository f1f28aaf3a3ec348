// What every member sees of the rounds.
import time { YearMonth }
import server/backend { Now, User }
import ../share/reading_time { ReadingTime }
import ../share/step { Step }
import ./access { Member }
import ./history
import ./prompt { Card }
import ./rotation
import ./round { Flag, Pass, Position, Round }
import ./state { State }
import ./theme { Theme }

// Who has one step of a round. `taken` and `note` are there once they've acted.
pub data Turn {
  key step: Step,
  holder: Text,
  name: Text,
  is_mine: Bool,
  taken: Moment?,
  note: Text,
  passes: List<Passed>,
  may_pass: Bool,
}

// `by_host` names the host who passed for them, if one did.
pub data Passed { name: Text, by_host: Text? }

// A round, as far as it has got. `turns` has the three steps in order.
pub data Board {
  number: Int,
  month: YearMonth,
  due: Step?,
  is_my_turn: Bool,
  is_stuck: Bool,
  is_called_off: Bool,
  may_call_off: Bool,
  turns: List<Turn>,
  reading: ReadingTime,
  reading_ends: Moment?,
  is_reading: Bool,
  ruled_out: List<Theme>,
  offered: List<Card>,
  kept: List<Position>,
  winner: Position?,
  flags: List<Flag>,
  unflagged: List<Position>,  // of those in the running
  flags_left: Int?,           // the member's own, or none if nothing can be flagged
}

// `names` has who would get each step if it began now, and is empty if there are too few members.
pub data NextRound { months: List<YearMonth>, names: List<Text>, may_start: Bool }

export query latest(user: User, db: State, now: Now) -> Board? {
  member = access.member(db, user)
  number = history.latest_number(db)
  board(db, member, number, try db.rounds.get(number), now)
}

export query one(user: User, db: State, now: Now, number: Int) -> Board {
  member = access.member(db, user)
  board(db, member, number, access.round(db, member, number), now)
}

// This is none while a round is open.
export query next(user: User, db: State, now: Now) -> NextRound? {
  member = access.member(db, user)
  if history.open_round(db) is not none { return none }
  cast = rotation.assign(history.writers(db))
  NextRound {
    months: history.free_months(db, now),
    names: Step.all.filter_map(step => db.name_of((try cast).holder(step))),
    may_start: member.is_host and cast is not none,
  }
}

fn board(db: State, member: Member, number: Int, round: Round, now: Moment) -> Board {
  has_flagging = not round.unflagged().is_empty() and not round.ruled_out.is_empty()
  Board {
    number,
    month: round.month,
    due: round.due(),
    is_my_turn: round.due() is some(step) and round.cast.holder(step) == member.id,
    is_stuck: round.is_stuck(),
    is_called_off: round.called_off is not none,
    may_call_off: member.is_host and round.is_open(),
    turns: Step.all.map(step => turn(db, member, round, step, now)),
    reading: round.reading,
    reading_ends: round.reading_ends(),
    is_reading: round.is_reading(now),
    ruled_out: theme.merged(round.ruled_out),
    offered: round.offer?.prompts.map(prompt => prompt.card()) else [],
    kept: round.cut?.kept.sorted() else [],
    winner: round.pick?.winner,
    flags: round.flags,
    unflagged: round.unflagged(),
    flags_left: if has_flagging { access.flags_left(db, member, number) } else { none },
  }
}

fn turn(db: State, member: Member, round: Round, step: Step, now: Moment) -> Turn {
  holder = round.cast.holder(step)
  (taken, note) = match step {
    :offer => (round.offer?.at, round.offer?.note)
    :cut => (round.cut?.at, round.cut?.note)
    :pick => (round.pick?.at, round.pick?.note)
  }

  Turn {
    step,
    holder,
    name: db.name_of(holder),
    is_mine: holder == member.id,
    taken,
    note: note else "",
    passes: round.passes.filter(pass => pass.step == step).map(pass => passed(db, pass)),
    may_pass: access.pass_refusal(db, member, round, step, now) is none,
  }
}

fn passed(db: State, pass: Pass) -> Passed {
  by_host = if pass.by == pass.from { none } else { some(db.name_of(pass.by)) }
  Passed { name: db.name_of(pass.from), by_host }
}

// The terms in which rules and claims are stated. Each is written apart from the code that it's
// used to check, so don't merge one with the method that looks like it, or call one in its place.
import ../share/step { Step }
import ./prompt { Prompt }
import ./round { Position, Round }
import ./state { State }
import ./theme { Theme }

// ## Waiting

// This checks `access.pass_refusal` and `Round.waiting_since`.
pub fn has_waited_three_days(round: Round, step: Step, now: Moment) -> Bool {
  step_before = match step {
    :offer => some(round.began)
    :cut => round.offer?.at
    :pick => round.cut?.at
  }

  became_due = step_before else return false
  handed_over = round.passes.last_where(pass => pass.step == step)?.at else became_due
  now >= became_due + 72h
    and now >= handed_over + 72h
    and (step != :pick or has_had_time(round, now, 72h))
}

// Whether any reading time ended at least `more` ago. This checks `Round.reading_ends`.
pub fn has_had_time(round: Round, now: Moment, more: Duration) -> Bool {
  offered = round.offer?.at else return false
  match round.reading {
    :no_wait => true
    :one_day => now >= offered + 24h + more
    :two_days => now >= offered + 48h + more
  }
}

// ## Flags

pub const positions: List<Position> = [0, 1, 2, 3, 4]

// These three check `Round.in_running`, `Round.is_stuck` and `Round.is_flagged`.
pub fn is_in_running(round: Round, position: Int) -> Bool {
  round.offer is not none
    and round.pick is none
    and round.called_off is none
    and (round.cut is not some(cut) or cut.kept.any(kept => kept == position))
}

pub fn is_all_flagged(round: Round) -> Bool {
  positions.any(position => is_in_running(round, position))
    and positions.all(position => has_flag(round, position) or not is_in_running(round, position))
}

pub fn has_flag(round: Round, position: Int) -> Bool {
  not round.flags.all(flag => flag.position != position)
}

// Whether none of the prompts has ever been flagged as one of the themes.
pub fn respects_flags(db: State, ruled_out: [Theme], prompts: [Prompt]) -> Bool {
  db.rounds.all().values().all(earlier => {
    offer = earlier.offer else return true
    earlier.flags.all(flag => prompts.all(prompt => {
      not prompt.is_same(offer.prompts[flag.position])
        or ruled_out.all(avoided => not theme.is_same(flag.theme, avoided))
    }))
  })
}

// ## Activity

// Whether they did something that counts at this time. The hosts are shown the latest such time.
pub spec fn was_active(db: State, id: Text, time: Moment) -> Bool {
  db.saved_time_of(id) == time or any number: Int {
    db.rounds.row(number) is some(round) and acted_in(round, id, time)
  }
}

pub spec fn acted_in(round: Round, id: Text, time: Moment) -> Bool {
  (round.cast.offer == id and round.offer?.at == time)
    or (round.cast.cut == id and round.cut?.at == time)
    or (round.cast.pick == id and round.pick?.at == time)
    or any pass in round.passes { pass.by == id and pass.at == time }
}

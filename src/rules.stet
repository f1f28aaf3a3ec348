// The rules that every change has to keep, with a file in rules/ for each subject. A file words its
// rules first, and then has their checks in the same order. The `proved require` after a rule has
// `stet prove` show that no change breaks it.
//
// To a check, a row is none before it's added, and after it's removed.
part rules/people, rules/belongings, rules/rounds, rules/steps, rules/flags, rules/activity

import server/saved_state { Tx }
import server/store
import ../share/step { Step }
import ./access
import ./history
import ./membership
import ./names
import ./person { Standing }
import ./roles
import ./rotation
import ./round { Pass, Round }
import ./state { State }
import ./terms
import ./theme

fn all_new_rounds(before: State, after: State, holds: fn(Int, Round) -> Bool) -> Bool {
  after.rounds.all_changes(before.rounds, (number, was, now) => {
    (none, some(added)) = (was, now) else return true
    holds(number, added)
  })
}

// This is false if a round was erased.
fn all_edited_rounds(before: State, after: State, holds: fn(Round, Round) -> Bool) -> Bool {
  after.rounds.all_changes(before.rounds, (_, was, now) => {
    earlier = was else return true
    now is some(later) and holds(earlier, later)
  })
}

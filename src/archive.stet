// Every round so far, in brief.
import fields
import time { YearMonth }
import server/backend { Now, User }
import ./access
import ./round { Round }
import ./state { State }

// `prompt` and `themes` are the winner's, and are empty if there isn't one.
pub data Entry {
  number: Int,
  month: YearMonth,
  prompt: Text,
  themes: Text,
  stories: Int,
  is_called_off: Bool,
}

pub Entry is fields.Fields

// The newest comes first.
export query list(user: User, db: State) -> List<Entry> {
  _ = access.member(db, user)
  db.rounds.all().reversed().map(row => entry(db, row.key(), row.value()))
}

// The circle is still writing to this while it chooses the next month's.
export query this_month(user: User, db: State, now: Now) -> Entry? {
  _ = access.member(db, user)
  month = time.date(now).year_month()
  rounds = db.rounds.all().to_list()
  (number, round) = try rounds.last_where(((_, it)) => it.month == month and it.pick is not none)
  entry(db, number, round)
}

fn entry(db: State, number: Int, round: Round) -> Entry {
  winner = round.winner()
  Entry {
    number,
    month: round.month,
    prompt: winner?.text else "",
    themes: winner?.themes.join(", ") else "",
    stories: db.stories.count_under(number),
    is_called_off: round.called_off is not none,
  }
}

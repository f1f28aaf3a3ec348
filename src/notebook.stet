// A member's own prompts, which they collect for when it's their turn to offer.
import calls { Edit, Seen }
import server/backend { Tx, User }
import server/private_rows { Private }
import ./access { Member }
import ./history
import ./prompt { Card, Prompt }
import ./state { State }
import ./theme { Theme, ThemeSet }

const max_ideas = 100

// A prompt in a notebook, as it's saved.
data Entry { id: Text, prompt: Prompt }

// The same, as the page sees it.
pub data Idea { key id: Text, card: Card }

// `clashes` has the themes that rule it out of the round that's open, if one is.
pub data ListedIdea { idea: Idea, clashes: List<Theme> }

// The newest comes first.
export query list(user: User, db: State) -> List<ListedIdea> {
  newest_first = entries_of(db, access.member(db, user)).reversed()
  ruled_out = ThemeSet.of(history.open_round(db)?.ruled_out else [])
  flagged = history.flagged(db)
  newest_first.map(entry => ListedIdea {
    idea: Idea { id: entry.id, card: entry.prompt.card() },
    clashes: entry.prompt.clashes(ruled_out, flagged),
  })
}

export mutation add(user: User, edit db: State, edit tx: Tx, card: Card) -> Text {
  (entries, prompt) = (entries_of(db, access.member(db, user)), card.tidied())
  check_is_new(entries, prompt)
  if entries.size >= max_ideas {
    fail calls.invalid("A notebook can have {max_ideas} prompts. Delete one to make room.")
  }

  id = tx.new_id()
  db.ideas.insert((user.id, id), Private(user.id, prompt))
  id
}

export mutation update(user: User, edit db: State, id: Text, change: Edit<Card>) -> Card {
  member = access.member(db, user)
  saved = access.own_idea(db, member, id)
    else fail calls.not_found("That prompt is no longer in your notebook.")
  prompt = change.over(saved.card()).tidied()
  check_is_new(entries_of(db, member).filter(entry => entry.id != id), prompt)
  db.ideas.put((user.id, id), Private(user.id, prompt))
  prompt.card()
}

export mutation delete(user: User, edit db: State, seen: Seen<Idea>) {
  id = seen.value.id
  prompt = access.own_idea(db, access.member(db, user), id) else return
  seen.check_unchanged(Idea { id, card: prompt.card() })
  db.ideas.remove((user.id, id))
}

// The oldest comes first.
fn entries_of(db: State, member: Member) -> List<Entry> {
  claim every kept: Prompt {
    (any entry in result { entry.prompt == kept }) == is_in_notebook(db, member.id, kept)
  }

  rows = db.ideas.all().under(member.id).to_list()
  prove every row in db.ideas.entries() { rows.has(row) == (row.0.0 == member.id) }
  prove every row in rows { db.ideas.entries().has(row) }
  rows.filter_map((((_, id), stored)) => Entry { id, prompt: try access.own(member, stored) })
}

spec fn is_in_notebook(db: State, id: Text, kept: Prompt) -> Bool {
  any ((owner, _), stored) in db.ideas.entries() {
    owner == id and stored.read(private_rows.read_as(id)) == kept
  }
}

fn check_is_new(entries: [Entry], prompt: Prompt) {
  if entries.any(entry => entry.prompt.is_same(prompt)) {
    fail calls.invalid("That prompt is already in your notebook.")
  }
}

// ## Offering

// Takes the offered prompts out of the notebook, if they're in it. It refuses the offer if one of
// the cards that were `shown` is no longer there as it was, or if a prompt would lose a tag.
pub fn take_out(edit db: State, member: Member, offered: [Prompt], shown: [Card]) {
  claim if succeeds { keeps_tags(old db, member.id, offered) }
  claim if shown.is_empty() and keeps_tags(old db, member.id, offered) { succeeds }

  entries = entries_of(db, member)
  check_unchanged(entries, shown)
  check_tags(entries, offered)
  for entry in entries {
    if offered.any(prompt => prompt.is_same(entry.prompt)) {
      db.ideas.remove((member.id, entry.id))
    }
  }
}

fn check_unchanged(entries: [Entry], shown: [Card]) {
  saved = entries.map(entry => entry.prompt.card())
  changed = shown.filter(card => not saved.has(card)).map(card => "“{card.text}”")
  if changed.is_empty() { return }
  fail calls.invalid(
    "Nothing was offered, since you've changed or deleted {changed.join(" and ")}. Take another look."
  )
}

fn check_tags(entries: [Entry], offered: [Prompt]) {
  claim succeeds == every entry in entries { keeps_tags_of(entry.prompt, offered) }

  for entry in entries { check_tags_of(entry.prompt, offered) }
}

fn check_tags_of(kept: Prompt, offered: [Prompt]) {
  claim succeeds == keeps_tags_of(kept, offered)

  for prompt in offered {
    if not prompt.is_same(kept) { continue }
    sent = ThemeSet.of(prompt.themes)
    if kept.themes.first_where(tag => not sent.has(tag)) is some(tag) {
      fail calls.invalid("“{prompt.text}” has a tag in your notebook that was left off: {tag}.")
    }
  }
}

// Whether each of the prompts has every tag that the same prompt has in this member's notebook.
pub spec fn keeps_tags(db: State, id: Text, prompts: [Prompt]) -> Bool {
  every ((owner, _), stored) in db.ideas.entries() {
    if owner == id and stored.read(private_rows.read_as(id)) is some(kept) {
      keeps_tags_of(kept, prompts)
    }
  }
}

spec fn keeps_tags_of(kept: Prompt, prompts: [Prompt]) -> Bool {
  every prompt in prompts {
    if prompt.is_same(kept) { theme.has_all(prompt.themes, kept.themes) }
  }
}

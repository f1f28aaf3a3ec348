// A member's own prompts, which they collect for when it's their turn to offer.
import calls { Edit, Seen }
import server/backend { Tx, User }
import server/private_rows { Private }
import ./access { Member }
import ./history
import ./prompt { Card, Prompt }
import ./state { State }
import ./theme { Theme, ThemeSet }

const max_ideas = 100

pub data Idea { key id: Text, card: Card }

// `clashes` has the themes that rule it out of the round that's open, if one is.
pub data ListedIdea { idea: Idea, clashes: List<Theme> }

// The newest comes first.
export query list(user: User, db: State) -> List<ListedIdea> {
  newest_first = ideas_of(db, access.member(db, user)).reversed()
  ruled_out = ThemeSet.of(history.open_round(db)?.ruled_out else [])
  flagged = history.flagged(db)
  newest_first.map(idea => ListedIdea {
    idea,
    clashes: idea.card.tidied().clashes(ruled_out, flagged),
  })
}

export mutation add(user: User, edit db: State, edit tx: Tx, card: Card) -> Text {
  (ideas, prompt) = (ideas_of(db, access.member(db, user)), card.tidied())
  check_is_new(ideas, prompt)
  if ideas.size >= max_ideas {
    fail calls.invalid("A notebook can have {max_ideas} prompts. Delete one to make room.")
  }

  id = tx.new_id()
  db.ideas.insert((user.id, id), Private(user.id, prompt))
  id
}

export mutation update(user: User, edit db: State, id: Text, change: Edit<Card>) -> Card {
  member = access.member(db, user)
  saved = access.own_idea(db, member, id)
    else fail calls.not_found("That prompt is no longer in your notebook.")
  prompt = change.over(saved.card()).tidied()
  check_is_new(ideas_of(db, member).filter(idea => idea.id != id), prompt)
  db.ideas.put((user.id, id), Private(user.id, prompt))
  prompt.card()
}

export mutation delete(user: User, edit db: State, seen: Seen<Idea>) {
  id = seen.value.id
  prompt = access.own_idea(db, access.member(db, user), id) else return
  seen.check_unchanged(Idea { id, card: prompt.card() })
  db.ideas.remove((user.id, id))
}

// Refuses an offer unless each of these is in the notebook, exactly as it was shown.
pub fn check_unchanged(db: State, member: Member, shown: [Card]) {
  saved = ideas_of(db, member).map(idea => idea.card)
  changed = shown.filter(card => not saved.has(card)).map(card => "“{card.text}”")
  if changed.is_empty() { return }
  fail calls.invalid(
    "Nothing was offered, since you've changed or deleted {changed.join(" and ")}. Take another look."
  )
}

// Refuses an offer that leaves a tag off a prompt in the notebook.
pub fn check_tags(db: State, member: Member, offered: [Prompt]) {
  claim succeeds == keeps_tags(db, member.id, offered)

  rows = db.ideas.all().under(member.id).values()
  prove every ((owner, _), stored) in db.ideas.entries() { owner != member.id or rows.has(stored) }
  for at, stored in rows {
    invariant every earlier in rows[..at] {
      if earlier.read(private_rows.read_as(member.id)) is some(kept) {
        keeps_tags_of(kept, offered)
      }
    }

    check_tags_of(access.own(member, stored) else continue, offered)
  }
}

fn check_tags_of(kept: Prompt, offered: [Prompt]) {
  claim succeeds == keeps_tags_of(kept, offered)

  for prompt in offered {
    if not prompt.is_same(kept) { continue }
    sent = ThemeSet.of(prompt.themes)
    if kept.themes.first_where(tag => not sent.has(tag)) is some(tag) {
      fail calls.invalid("“{prompt.text}” has a tag in your notebook that was left off: {tag}.")
    }
  }
}

// Removes those of the prompts that are in the notebook, once they've been offered.
pub fn take_out(edit db: State, member: Member, offered: [Prompt]) {
  for idea in ideas_of(db, member) {
    kept = idea.card.tidied()
    if offered.any(prompt => prompt.is_same(kept)) { db.ideas.remove((member.id, idea.id)) }
  }
}

// Whether each of the prompts has every tag that the same prompt has in this member's notebook.
pub spec fn keeps_tags(db: State, id: Text, prompts: [Prompt]) -> Bool {
  every ((owner, _), stored) in db.ideas.entries() {
    if owner == id and stored.read(private_rows.read_as(id)) is some(kept) {
      keeps_tags_of(kept, prompts)
    }
  }
}

spec fn keeps_tags_of(kept: Prompt, prompts: [Prompt]) -> Bool {
  every prompt in prompts {
    if prompt.is_same(kept) { theme.has_all(prompt.themes, kept.themes) }
  }
}

fn ideas_of(db: State, member: Member) -> List<Idea> {
  db.ideas.all().under(member.id).keys().filter_map(((_, id)) => {
    Idea { id, card: (try access.own_idea(db, member, id)).card() }
  })
}

fn check_is_new(ideas: [Idea], prompt: Prompt) {
  if ideas.any(idea => idea.card.tidied().is_same(prompt)) {
    fail calls.invalid("That prompt is already in your notebook.")
  }
}

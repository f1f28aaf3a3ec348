// The stories that members link to a round, once it has its prompt.
import calls { Edit, Seen }
import server/backend { Tx, User }
import ./access
import ./state { State }
import ./story { Link, Story, Title }

pub data Details { title: Title, link: Link }

pub data Shared { key author_id: Text, details: Details }

pub data ListedStory { story: Shared, author: Text, is_mine: Bool, may_remove: Bool }

// They're in the order that they were shared.
export query list(user: User, db: State, number: Int) -> List<ListedStory> {
  member = access.member(db, user)
  rows = db.stories.all().under(number).to_list().sorted_by(((_, saved)) => saved.shared)
  rows.map((((_, author_id), saved)) => ListedStory {
    story: Shared { author_id, details: details(saved) },
    author: db.name_of(author_id),
    is_mine: author_id == member.id,
    may_remove: access.may_remove_story(member, author_id),
  })
}

export mutation add(
  user: User,
  edit db: State,
  edit tx: Tx,
  number: Int,
  title: Title,
  link: Link,
) {
  round = access.round(db, access.member(db, user), number)
  if round.pick is none {
    fail calls.invalid("This round has no winning prompt to write to.")
  }

  if db.stories.has((number, user.id)) {
    fail calls.invalid("You've already shared a story for this prompt. You can edit that one.")
  }

  db.stories.insert((number, user.id), Story { title, link, shared: tx.now })
}

export mutation update(user: User, edit db: State, number: Int, change: Edit<Details>) -> Details {
  key = (number, access.member(db, user).id)
  saved = db.stories.get(key) else fail calls.not_found("Your story's link has been taken down.")
  edited = change.over(details(saved))
  db.stories.put(key, Story { ..saved, title: edited.title, link: edited.link })
  edited
}

export mutation remove(user: User, edit db: State, number: Int, seen: Seen<Shared>) {
  author_id = seen.value.author_id
  if not access.may_remove_story(access.member(db, user), author_id) {
    fail calls.forbidden("Only its author or a host can take a story down.")
  }

  saved = db.stories.get((number, author_id)) else return
  seen.check_unchanged(Shared { author_id, details: details(saved) })
  db.stories.remove((number, author_id))
}

fn details(saved: Story) -> Details { Details { title: saved.title, link: saved.link } }

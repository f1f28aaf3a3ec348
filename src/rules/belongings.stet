// A member's list of themes, notebook and stories.
part of rules

pub fn about_belongings(before: State, after: State, edit tx: Tx) {
  var kept = tx.keeps_rule(
    "only its owner changes a notebook or a list of themes",
    only_own_private_rows(before, after, tx),
  )
  proved require kept

  kept = tx.keeps_rule(
    "only its author changes a story, though a host may take it down",
    only_own_stories(before, after, tx),
  )
  proved require kept

  kept =
    tx.keeps_rule("a story is for a round that has a winner", stories_have_winners(before, after))
  proved require kept
}

fn only_own_private_rows(before: State, after: State, tx: Tx) -> Bool {
  own_themes = after.avoided.all_changes(before.avoided, (id, _, list) => {
    id == tx.user_id and list?.owner == id
  })

  own_themes and after.ideas.all_changes(before.ideas, ((id, _), _, idea) => {
    id == tx.user_id and (idea is none or idea?.owner == id)
  })
}

fn only_own_stories(before: State, after: State, tx: Tx) -> Bool {
  after.stories.all_changes(before.stories, ((_, author_id), _, story) => {
    author_id == tx.user_id or (story is none and roles.is_host(tx.role))
  })
}

fn stories_have_winners(before: State, after: State) -> Bool {
  after.stories.all_changes(before.stories, ((number, _), was, now) => {
    was is not none or now is none or after.rounds.get(number)?.pick is not none
  })
}

// These tests break each rule in `State.rules` on purpose. The mutations never do, so nothing else
// would notice if a rule were weakened or removed.
import time { YearMonth }
import ./person { Standing }
import ./rotation { Cast }
import ./round { Offer, finished, five_prompts, march, offered, shortlisted }

pub fn empty_state() -> State { State {} }

// Ann, Bo, Cy and Di are members, who joined in that order, and Mal is waiting to be let in.
fn circle() -> State {
  var db = State {}
  for id in ["ann", "bo", "cy", "di"] { set_standing(edit db, id, :active) }
  set_standing(edit db, "mal", :waiting)
  db
}

fn set_standing(edit db: State, id: Str, standing: Standing) {
  db.people.put(id, Person { name: "Someone", standing, joined: Moment.epoch() })
}

fn first_of_march() -> Moment { march().month.first_day().start_of_day() }

// Returns whether the rules let `user_id` make this edit. Di is the host.
fn is_allowed(before: State, user_id: Str, make_edit: fn(edit State)) -> Bool {
  role = if user_id == "di" { Role.host } else { Role.member }
  var after = copy before, tx = saved_state.fake_tx(user_id, first_of_march(), role.rank())
  make_edit(edit after)
  saved_state.run_rules(before, after, edit tx)
  tx.broken_rule is none
}

test "only a host lets someone in, removes them or changes their details" {
  expect is_allowed(circle(), "di", db => set_standing(edit db, "mal", :active))
  expect is_allowed(circle(), "ann", db => set_standing(edit db, "ann", :on_break))
  expect is_allowed(circle(), "ed", db => set_standing(edit db, "ed", :waiting))
  expect not is_allowed(circle(), "ed", db => set_standing(edit db, "ed", :active))
  expect not is_allowed(circle(), "mal", db => set_standing(edit db, "mal", :active))
  expect not is_allowed(circle(), "ann", db => set_standing(edit db, "mal", :active))
  expect not is_allowed(circle(), "ann", db => set_standing(edit db, "bo", :on_break))
  expect not is_allowed(circle(), "ann", db => db.people.remove("bo"))
}

fn avoid(edit db: State, id: Str, owner: Str, avoided: Theme) {
  db.avoided.put(id, Private(owner, ThemeList { themes: [avoided] }))
}

test "only its owner changes a list of themes" {
  expect is_allowed(circle(), "ann", db => avoid(edit db, "ann", "ann", "gore"))
  expect not is_allowed(circle(), "di", db => avoid(edit db, "ann", each("ann", "di"), "gore"))
  expect not is_allowed(circle(), "ann", db => avoid(edit db, "ann", "di", "gore"))
}

test "only its owner changes a notebook" {
  idea = Private("ann", Prompt { text: "Snowed in", themes: ["fluff"] })
  var before = circle()
  before.ideas.insert(("ann", "1"), idea)
  expect is_allowed(before, "ann", db => db.ideas.put(("ann", "2"), idea))
  expect not is_allowed(before, "di", db => db.ideas.put((each("ann", "di"), "2"), idea))
  expect not is_allowed(before, "di", db => db.ideas.remove(("ann", "1")))
}

// Someone in it won't write non-con.
fn circle_with(rounds: [Round]) -> State {
  var db = circle()
  avoid(edit db, "bo", "bo", "non-con")
  for i, round in rounds { db.rounds.put(i + 1, round) }
  db
}

test "a host begins one round at a time, with the fair cast and everyone's themes" {
  expect is_allowed(circle_with([]), "di", db => db.rounds.put(1, march()))
  expect not is_allowed(circle_with([]), "ann", db => db.rounds.put(1, march()))
  expect not is_allowed(circle_with([]), "di", db => db.rounds.put(2, march()))
  expect not is_allowed(circle_with([march()]), "di", db => db.rounds.put(2, march()))

  improper = each(
    Round { ..march(), cast: Cast { offer: "ann", cut: "bo", pick: "di" } },
    Round { ..march(), ruled_out: [] },
    Round { ..march(), month: YearMonth { year: 2027, month: 2 } },
    offered(),
  )

  expect not is_allowed(circle_with([]), "di", db => db.rounds.put(1, improper))
}

test "a month gets one winning prompt" {
  again = Round { ..march(), cast: Cast { offer: "di", cut: "cy", pick: "bo" } }
  april = Round { ..again, month: YearMonth { year: 2027, month: 4 } }
  expect not is_allowed(circle_with([finished()]), "di", db => db.rounds.put(2, again))
  expect is_allowed(circle_with([finished()]), "di", db => db.rounds.put(2, april))
}

fn may_change(user_id: Str, was: Round, now: Round) -> Bool {
  is_allowed(circle_with([was]), user_id, db => db.rounds.put(1, now))
}

test "only the member whose step it is can take it" {
  stages = [march(), offered(), shortlisted(), finished()]
  for step, holder in ["ann", "bo", "cy"] {
    for id in ["ann", "bo", "cy", "di", ""] {
      expect may_change(id, stages[step], stages[step + 1]) == (id == holder)
    }
  }

  expect not may_change(each("ann", "bo"), march(), shortlisted())
}

test "a round is never erased, and what has happened in it never changes" {
  expect not is_allowed(circle_with([march()]), "di", db => db.rounds.remove(1))
  expect not may_change("di", march(), Round { ..march(), ruled_out: [] })
  expect not may_change(
    "ann",
    offered(),
    march().with_offer(five_prompts("war"), "", Moment.epoch()),
  )
  expect not may_change("bo", shortlisted(), offered().with_cut([0, 1, 2], "", Moment.epoch()))
  expect not may_change("cy", finished(), shortlisted().with_pick(1, "", Moment.epoch()))
}

test "an offer has no repeats, and no theme that was ruled out" {
  var repeated = five_prompts()
  repeated[0] = repeated[1]
  offer = Offer { prompts: each(repeated, five_prompts("noncon")), note: "", at: Moment.epoch() }
  expect not may_change("ann", march(), Round { ..march(), offer })
}

test "a step is only passed by its holder or a host, openly, to the next in line" {
  now = first_of_march()
  expect may_change("bo", march(), march().with_pass(:cut, "di", "bo", now))
  expect may_change("di", march(), march().with_pass(:cut, "di", "di", now))
  expect not may_change("ann", march(), march().with_pass(:cut, "di", "ann", now))
  expect not may_change("di", march(), march().with_pass(:cut, "di", "bo", now))
  expect not may_change("bo", march(), march().with_pass(:cut, "mal", "bo", now))
  expect not may_change("ann", offered(), offered().with_pass(:offer, "di", "ann", now))

  seized = Round { ..march(), cast: Cast { offer: "di", cut: "bo", pick: "cy" } }
  expect not may_change("di", march(), seized)
  expect not may_change("di", march().with_pass(:cut, "di", "di", now), march())
}

test "only a host calls off a round, and only an open one" {
  called_off = Round { ..march(), called_off: first_of_march() }
  expect may_change("di", march(), called_off) and not may_change("ann", march(), called_off)
  expect not may_change("di", called_off, march())
  expect not may_change("di", finished(), Round { ..finished(), called_off: first_of_march() })
  expect not may_change("ann", called_off, Round { ..offered(), called_off: first_of_march() })
}

test "only its author changes a story, though a host may take it down" {
  story = Story { title: "Thaw", link: "https://example.org/1", shared: Moment.epoch() }
  var before = circle_with([finished()])
  before.stories.insert((1, "ann"), story)
  expect is_allowed(before, each("ann", "di"), db => db.stories.remove((1, "ann")))
  expect not is_allowed(before, "bo", db => db.stories.remove((1, "ann")))
  expect not is_allowed(before, "di", db => db.stories.put((1, "bo"), story))
}

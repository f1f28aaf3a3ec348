// These tests break each rule in `State.rules` on purpose. The mutations never do, so nothing else
// would notice if a rule were weakened or removed.
import time { YearMonth }
import ../share/reading_time { ReadingTime }
import ../share/step { Step }
import ./person { Name, Standing }
import ./rotation { Cast }
import ./round {
  Flag, Offer, Pass, Position, finished, first_of_march, five_prompts, march, offered, shortlisted,
  with_flags,
}

pub fn empty_state() -> State { State {} }

// Ann, Bo, Cy and Di are members, who joined in that order, and Mal is waiting to be let in.
fn circle() -> State {
  var db = State {}
  for id in ["ann", "bo", "cy", "di"] { set_standing(edit db, id, :active) }
  set_standing(edit db, "mal", :waiting)
  db
}

fn set_standing(edit db: State, id: Str, standing: Standing) {
  name = db.people.get(id)?.name else Name(id)
  db.people.put(id, Person { name, standing, joined: Moment.epoch() })
}

// Returns the first rule that's broken when `user_id` makes this edit, if any is. Di is the host.
fn broken_rule(before: State, user_id: Str, at: Moment, make_edit: fn(edit State)) -> Text? {
  role = if user_id == "di" { Role.host } else { Role.member }
  var after = copy before, tx = saved_state.fake_tx(user_id, at, role.rank())
  make_edit(edit after)
  saved_state.run_rules(before, after, edit tx)
  Text((try tx.broken_rule).text())
}

fn is_allowed(before: State, user_id: Str, make_edit: fn(edit State)) -> Bool {
  broken_rule(before, user_id, first_of_march(), make_edit) is none
}

// `rule` is some words of its name, so that one rule can't cover for another that's too weak.
fn breaks(rule: Str, before: State, user_id: Str, make_edit: fn(edit State)) -> Bool {
  broken_rule(before, user_id, first_of_march(), make_edit)?.contains(rule) == true
}

test "only a host lets someone in, removes them or changes their details" {
  expect is_allowed(circle(), "di", db => set_openly(edit db, "mal", :waiting, :active))
  expect is_allowed(circle(), "ann", db => set_standing(edit db, "ann", :on_break))
  expect is_allowed(circle(), "ed", db => set_standing(edit db, "ed", :waiting))
  expect breaks("lets someone in", circle(), "ed", db => set_standing(edit db, "ed", :active))
  expect breaks("lets someone in", circle(), "mal", db => set_standing(edit db, "mal", :active))
  expect breaks("lets someone in", circle(), "ann", db => set_standing(edit db, "mal", :active))
  expect breaks("lets someone in", circle(), "ann", db => set_standing(edit db, "bo", :on_break))
  expect breaks("lets someone in", circle(), "ann", db => db.people.remove("bo"))
}

// Eve accepts an invitation from someone who now has this role and standing.
fn rule_for_accepting(role: Role, standing: Standing) -> Text {
  var tx = saved_state.fake_tx("eve", first_of_march(), Role.member.rank()), before = circle()
  sender = members.add_account(edit tx, "ed@example.com", members.no_password(), database).id
  members.set_role(edit tx, sender, role.rank(), members.allowed_by_app(), database)
  set_standing(edit before, sender, standing)
  invite_eve(edit before, sender)
  var after = copy before
  set_standing(edit after, "eve", :active)
  saved_state.run_rules(before, after, edit tx)
  tx.broken_rule?.text() else ""
}

fn invite_eve(edit db: State, invited_by: Text?) {
  db.people.put("eve", Person {
    name: "Eve",
    standing: :invited,
    joined: Moment.epoch(),
    invited_by,
  })
}

test "nobody comes into the circle but on the word of someone who is still a host" {
  (role, standing) = (each(Role.all), each(Standing.all))
  is_refused = rule_for_accepting(role, standing).contains("still a host")
  expect is_refused == (role is :member or standing is :invited | :waiting | :removed)
}

test "an invitation names whoever sent it, and one that doesn't lets nobody in" {
  expect is_allowed(circle(), "di", db => invite_eve(edit db, "di"))
  expect breaks("sent it", circle(), "di", db => invite_eve(edit db, each(some("ann"), none)))
  var before = circle()
  invite_eve(edit before, none)
  expect breaks("still a host", before, "eve", db => set_standing(edit db, "eve", :active))
}

test "a newcomer, or someone who was removed, changes nothing" {
  var before = circle_with([march()])
  set_standing(edit before, "ann", each(Standing.waiting, Standing.removed, Standing.invited))
  idea = Private("ann", Prompt { text: "Snowed in", themes: ["fluff"] })
  story = Story { title: "Thaw", link: "https://example.org/1", shared: Moment.epoch() }
  expect breaks("changes nothing", before, "ann", db => rename(edit db, "ann"))
  expect breaks("changes nothing", before, "ann", db => avoid(edit db, "ann", "ann", "gore"))
  expect breaks("changes nothing", before, "ann", db => db.ideas.put(("ann", "1"), idea))
  expect breaks("changes nothing", before, "ann", db => db.stories.put((1, "ann"), story))
  expect breaks("changes nothing", before, "ann", db => db.rounds.put(1, offered()))
}

test "a host who isn't in the circle can only arrive, as the first host does" {
  var before = circle()
  set_standing(edit before, "di", :removed)
  expect breaks("changes nothing", before, "di", db => set_standing(edit db, "di", :active))
  expect breaks("changes nothing", before, "di", db => set_standing(edit db, "mal", :active))
  expect is_allowed(State {}, "di", db => set_standing(edit db, "di", :active))
}

fn rename(edit db: State, id: Str, name: Name = "Inkwell") {
  _ = db.people.update(id, it => { it.name = name })
}

test "a member's name and mail are their own, their place is fixed, and they're never erased" {
  expect is_allowed(circle(), "ann", db => rename(edit db, "ann"))
  expect breaks("their own", circle(), "di", db => rename(edit db, "ann"))
  expect breaks("their own", circle(), "di", db => db.people.remove("mal"))
  expect breaks("their own", circle(), "di", db => set_standing(edit db, "mal", :invited))
  expect breaks("their own", circle(), "di", db => {
    _ = db.people.update("ann", it => { it.wants_mail = false })
  })

  expect breaks("their own", circle(), "ann", db => {
    _ = db.people.update("ann", it => { it.joined = it.joined - 1h })
  })
}

test "no two members, present or removed, come to share a name" {
  var before = circle()
  if each(false, true) { set_openly(edit before, "ann", :active, :removed) }
  expect breaks("share a name", before, "cy", db => rename(edit db, "cy", name: " ANN"))
  expect is_allowed(before, "cy", db => rename(edit db, "cy", name: each("CY", "mal")))

  rename(edit before, "mal", name: "Ann")
  expect is_allowed(before, "di", db => set_standing(edit db, "mal", :removed))

  // This is how the host in ADMIN_EMAIL arrives.
  before.people.remove("di")
  expect breaks("share a name", before, "di", db => {
    set_standing(edit db, "di", :active)
    rename(edit db, "di", name: "Ann")
  })
}

test "a host who lets someone in adds the lowest free number to a name in use, and does no more" {
  var before = circle()
  (asked, right) = each<(Name, Name)>(("Ann", "Ann 2"), ("Wren", "Wren"))
  given = Name(asked + each("", " 2", " 3", "well"))
  rename(edit before, "mal", name: asked)
  rule = broken_rule(before, "di", first_of_march(), db => {
    set_openly(edit db, "mal", :waiting, :active)
    rename(edit db, "mal", name: given)
  })

  expect if given == right { rule is none } else { rule?.contains("their own") == true }
}

test "members who already share a name are refused nothing for it" {
  var before = circle()
  rename(edit before, "cy", name: "ann")
  expect is_allowed(before, "cy", db => set_standing(edit db, "cy", :on_break))
  expect is_allowed(before, "cy", db => rename(edit db, "cy", name: each("ANN", "Inkwell")))
  set_openly(edit before, "cy", :active, :removed)
  expect is_allowed(before, "di", db => set_openly(edit db, "cy", :removed, :active))
}

fn by_di(member: Str, was: Standing, now: Standing) -> HostAction {
  HostAction { by: "di", member, was, now, at: first_of_march() }
}

fn set_openly(edit db: State, id: Str, was: Standing, now: Standing) {
  set_standing(edit db, id, now)
  db.host_actions.put(db.host_actions.size() + 1, by_di(id, was, now))
}

test "a change to another member's standing goes on the record" {
  (id, was, now) =
    each(("ann", Standing.active, Standing.on_break), ("mal", Standing.waiting, Standing.active))

  expect is_allowed(circle(), "di", db => set_openly(edit db, id, was, now))
  expect breaks("on the record", circle(), "di", db => set_standing(edit db, id, now))
  expect breaks("on the record", circle(), "di", db => {
    set_openly(edit db, id, was, now)
    set_standing(edit db, "bo", :on_break)
  })
}

test "the record of what hosts have done is true, and is only added to" {
  real = by_di("ann", :active, :on_break)
  untrue = each(
    HostAction { ..real, by: "bo" },
    HostAction { ..real, was: :removed },
    HostAction { ..real, now: :active },
    HostAction { ..real, at: Moment.epoch() },
  )

  expect breaks("is true", circle(), "di", db => {
    set_standing(edit db, "ann", :on_break)
    db.host_actions.put(1, untrue)
  })

  var before = circle()
  set_openly(edit before, "ann", :active, :on_break)
  expect breaks("only added to", before, "di", db => db.host_actions.remove(1))
  expect breaks("only added to", before, "di", db => db.host_actions.put(1, untrue))
}

// One change by a caller of this role. It moves someone between two standings, and gives them a
// role. They're the caller if `is_own`.
fn rule_for_role(
  by: Role,
  was: Standing,
  now: Standing,
  given: Role?,
  is_own: Bool = false,
) -> Text {
  var tx = saved_state.fake_tx("di", first_of_march(), by.rank())
  id = members.add_account(edit tx, "ed@example.com", members.no_password(), database).id
  if is_own { saved_state.act_as(edit tx, id) }
  if given is some(role) {
    members.set_role(edit tx, id, role.rank(), members.allowed_by_app(), database)
  }

  var before = circle(), after = circle()
  set_standing(edit before, id, was)
  set_standing(edit after, id, now)
  if was != now { after.host_actions.put(1, by_di(id, was, now)) }
  saved_state.run_rules(before, after, edit tx)
  tx.broken_rule?.text() else ""
}

test "only a host changes a role, never their own, and only a member is made a host" {
  expect rule_for_role(:host, :active, :active, each(Role.host, Role.member)) == ""
  expect rule_for_role(:member, :active, :active, Role.host).contains("changes a role")
  expect rule_for_role(:host, :waiting, :waiting, Role.host).contains("changes a role")
  expect rule_for_role(:host, :active, :active, Role.member, is_own: true)
    .contains("changes a role")
}

test "someone who is removed is no longer a host" {
  expect rule_for_role(:host, :active, :removed, Role.member) == ""
  expect rule_for_role(:host, :active, :removed, none).contains("no longer a host")
}

fn avoid(edit db: State, id: Str, owner: Str, avoided: Theme) {
  db.avoided.put(id, Private(owner, ThemeList { themes: [avoided] }))
}

test "only its owner changes a list of themes" {
  expect is_allowed(circle(), "ann", db => avoid(edit db, "ann", "ann", "gore"))
  expect breaks(
    "only its owner",
    circle(),
    "di",
    db => avoid(edit db, "ann", each("ann", "di"), "gore"),
  )
  expect breaks("only its owner", circle(), "ann", db => avoid(edit db, "ann", "di", "gore"))
}

test "only its owner changes a notebook" {
  idea = Private("ann", Prompt { text: "Snowed in", themes: ["fluff"] })
  var before = circle()
  before.ideas.insert(("ann", "1"), idea)
  expect is_allowed(before, "ann", db => db.ideas.put(("ann", "2"), idea))
  expect breaks("only its owner", before, "di", db => db.ideas.put((each("ann", "di"), "2"), idea))
  expect breaks("only its owner", before, "di", db => db.ideas.remove(("ann", "1")))
}

// Someone in it won't write non-con.
pub fn circle_with(rounds: [Round]) -> State {
  var db = circle()
  avoid(edit db, "bo", "bo", "non-con")
  for i, round in rounds { db.rounds.put(i + 1, round) }
  db
}

test "a host begins one round at a time, with the fair cast and everyone's themes" {
  expect is_allowed(circle_with([]), "di", db => db.rounds.put(1, march()))
  expect breaks("begins a round", circle_with([]), "ann", db => db.rounds.put(1, march()))
  expect breaks("begins a round", circle_with([]), "di", db => db.rounds.put(2, march()))
  expect breaks("begins a round", circle_with([march()]), "di", db => db.rounds.put(2, march()))

  (rule, improper) = each(
    ("gone longest", Round { ..march(), cast: Cast { offer: "ann", cut: "bo", pick: "di" } }),
    ("every member's themes", Round { ..march(), ruled_out: [] }),
    ("month that's free", Round { ..march(), month: YearMonth { year: 2027, month: 2 } }),
    ("begins a round", offered()),
    ("are dated", Round { ..march(), began: first_of_march() - 72h }),
  )

  expect breaks(rule, circle_with([]), "di", db => db.rounds.put(1, improper))
}

test "a removed member's list counts for 720 hours, and not at all if the removal has no date" {
  (ago, counts) =
    each<(Duration?, Bool)>((0ms, true), (720h - 1ms, true), (720h, false), (none, false))
  var before = circle()
  avoid(edit before, "ed", "ed", "non-con")
  set_standing(edit before, "ed", :removed)
  if ago is some(time) {
    before.host_actions.put(1, HostAction {
      ..by_di("ed", :active, :removed),
      at: first_of_march() - time,
    })
  }

  unprotected = Round { ..march(), ruled_out: [] }
  (right, wrong) = if counts { (march(), unprotected) } else { (unprotected, march()) }
  expect is_allowed(before, "di", db => db.rounds.put(1, right))
  expect breaks("every member's themes", before, "di", db => db.rounds.put(1, wrong))
}

test "a month gets one winning prompt" {
  again = Round { ..march(), cast: Cast { offer: "di", cut: "cy", pick: "bo" } }
  april = Round { ..again, month: YearMonth { year: 2027, month: 4 } }
  expect breaks("month that's free", circle_with([finished()]), "di", db => db.rounds.put(2, again))
  expect is_allowed(circle_with([finished()]), "di", db => db.rounds.put(2, april))
}

fn may_change(user_id: Str, was: Round, now: Round) -> Bool {
  is_allowed(circle_with([was]), user_id, db => db.rounds.put(1, now))
}

fn change_breaks(rule: Str, user_id: Str, was: Round, now: Round) -> Bool {
  breaks(rule, circle_with([was]), user_id, db => db.rounds.put(1, now))
}

test "only the member whose step it is can take it" {
  stages = [march(), offered(), shortlisted(), finished()]
  for step, holder in ["ann", "bo", "cy"] {
    for id in ["ann", "bo", "cy", "di", ""] {
      expect may_change(id, stages[step], stages[step + 1]) == (id == holder)
    }
  }

  expect change_breaks("whose step it is", each("ann", "bo"), march(), shortlisted())
}

test "a round is never erased, and what has happened in it never changes" {
  expect breaks("never erased", circle_with([march()]), "di", db => db.rounds.remove(1))
  expect change_breaks("never erased", "di", march(), Round { ..march(), ruled_out: [] })
  expect change_breaks(
    "never erased",
    "ann",
    offered(),
    march().with_offer(five_prompts("war"), "", first_of_march()),
  )
  expect change_breaks(
    "never erased",
    "bo",
    shortlisted(),
    offered().with_cut([0, 1, 2], "", first_of_march()),
  )
  expect change_breaks(
    "never erased",
    "cy",
    finished(),
    shortlisted().with_pick(1, "", first_of_march()),
  )
}

test "an offer has no repeats, and no theme that was ruled out" {
  var repeated = five_prompts()
  repeated[0] = repeated[1]
  offer = Offer { prompts: each(repeated, five_prompts("noncon")), note: "", at: first_of_march() }
  expect change_breaks("an offer has", "ann", march(), Round { ..march(), offer })
}

test "a step is only passed by its holder or a host, openly, to the next in line" {
  now = first_of_march()
  expect may_change("bo", march(), march().with_pass(:cut, "di", "bo", now))
  expect change_breaks("only passed by", "ann", march(), march().with_pass(:cut, "di", "ann", now))
  expect change_breaks("only passed by", "di", march(), march().with_pass(:cut, "di", "bo", now))
  expect change_breaks("only passed by", "bo", march(), march().with_pass(:cut, "mal", "bo", now))
  expect change_breaks(
    "only passed by",
    "ann",
    offered(),
    offered().with_pass(:offer, "di", "ann", now),
  )

  seized = Round { ..march(), cast: Cast { offer: "di", cut: "bo", pick: "cy" } }
  expect change_breaks("only passed by", "di", march(), seized)
  expect change_breaks("never erased", "di", march().with_pass(:cut, "di", "di", now), march())

  // A pass that never happened would keep Di out of the round.
  made_up = Round { ..march(), passes: [Pass { step: :cut, from: "di", by: "ann", at: now }] }
  expect change_breaks("only passed by", "ann", march(), made_up)

  // Ann would be free to take a second step.
  handed_on = offered().with_pass(:offer, "di", "ann", now)
  expect change_breaks("only passed by", "ann", march(), handed_on)
}

fn may_host_pass(before: State, step: Step, waited: Duration) -> Bool {
  at = first_of_march() + waited
  passed = (before.rounds.get(1) else never).with_pass(step, "di", "di", at)
  rule = broken_rule(before, "di", at, db => db.rounds.put(1, passed)) else return true
  expect rule.contains("three days")
  false
}

test "a member has three days for their step, from when it comes to them" {
  expect may_host_pass(circle_with([march()]), :offer, 72h)
  expect not may_host_pass(circle_with([march()]), :offer, 72h - 1ms)
  expect not may_host_pass(circle_with([march()]), each(Step.cut, Step.pick), 1000h)

  next_day = first_of_march() + 24h
  (round, step) = each(
    (march().with_offer(five_prompts(), "", next_day), Step.cut),
    (offered().with_cut([0, 1, 2], "", next_day), Step.pick),
    (march().with_pass(:offer, "ed", "ann", next_day), Step.offer),
  )

  var before = circle_with([round])
  set_standing(edit before, "ed", :on_break)
  expect may_host_pass(before, step, 96h) and not may_host_pass(before, step, 96h - 1ms)
}

test "nobody picks until the reading time is over, and the picker's three days begin then" {
  (reading, length) = each((ReadingTime.one_day, 24h), (ReadingTime.two_days, 48h))
  before = circle_with([Round { ..shortlisted(), reading }])
  for waited in [length - 1ms, length] {
    at = first_of_march() + waited
    picked = Round { ..shortlisted().with_pick(4, "", at), reading }
    rule = broken_rule(before, "cy", at, db => db.rounds.put(1, picked))
    expect if waited == length { rule is none } else { rule?.contains("reading time") == true }
  }

  expect may_host_pass(before, :pick, length + 72h)
  expect not may_host_pass(before, :pick, length + 72h - 1ms)
  expect may_host_pass(circle_with([Round { ..offered(), reading }]), :cut, 72h)
  expect change_breaks("never erased", "di", Round { ..offered(), reading }, offered())
}

test "a timer is set for the end of a reading time, and stays until then" {
  var before = circle_with([Round { ..offered(), reading: :one_day }])
  end = first_of_march() + 24h
  expect is_allowed(before, "ann", db => db.timers.put(1, end))
  expect breaks("a timer", before, "mal", db => db.timers.put(1, end))
  expect breaks("a timer", before, "ann", db => db.timers.put(1, end - 1h))

  before.timers.put(1, end)
  expect breaks("a timer", before, "ann", db => db.timers.remove(1))
  expect broken_rule(before, "", end, db => db.timers.remove(1)) is none
}

test "a host needn't wait for someone who has been removed" {
  var before = circle_with([march()])
  set_standing(edit before, "cy", :removed)
  expect may_host_pass(before, :pick, 0s)
}

test "a step is dated when it's taken" {
  at = first_of_march() + each(-72h, 72h)
  expect change_breaks("are dated", "ann", march(), march().with_offer(five_prompts(), "", at))
  expect change_breaks("are dated", "bo", offered(), offered().with_cut([0, 1, 2], "", at))
  expect change_breaks("are dated", "cy", shortlisted(), shortlisted().with_pick(1, "", at))
}

test "only a host calls off a round, and only an open one" {
  called_off = Round { ..march(), called_off: first_of_march() }
  expect may_change("di", march(), called_off)
    and change_breaks("calls off", "ann", march(), called_off)
  expect change_breaks("never erased", "di", called_off, march())
  expect change_breaks("calls off", "di", finished(), Round {
    ..finished(),
    called_off: first_of_march(),
  })

  expect change_breaks("whose step it is", "ann", called_off, Round {
    ..offered(),
    called_off: first_of_march(),
  })
}

// Bo changes the round, and uses one of his flags.
fn rule_for_flag(was: Round, now: Round) -> Text {
  rule = broken_rule(circle_with([was]), "bo", first_of_march(), db => {
    db.rounds.put(1, now)
    db.use_flag(1, "bo")
  })

  rule else ""
}

test "a flag is on an unflagged prompt in the running, and names a theme that was ruled out" {
  expect rule_for_flag(offered(), with_flags(offered(), [0])) == ""
  expect rule_for_flag(shortlisted(), with_flags(shortlisted(), [1])) == ""

  called_off = Round { ..offered(), called_off: first_of_march() }
  (was, now) = each(
    (march(), with_flags(march(), [0])),
    (shortlisted(), with_flags(shortlisted(), [0])),
    (finished(), with_flags(finished(), [1])),
    (called_off, with_flags(called_off, [0])),
    (with_flags(offered(), [0]), with_flags(offered(), [0, 0])),
    (offered(), with_flags(offered(), [0, 1])),
    (offered(), Round { ..offered(), flags: [Flag { position: 0, theme: "Non Con" }] }),
  )

  expect rule_for_flag(was, now).contains("in the running")
}

test "a flag is never undone, and a round begins with none" {
  was = with_flags(offered(), [0])
  expect change_breaks("never erased", "di", was, each(offered(), with_flags(offered(), [1, 0])))
  expect breaks("begins a round", circle_with([]), "di", db => {
    db.rounds.put(1, with_flags(march(), [0]))
  })
}

test "a flagged prompt never wins its round" {
  expect may_change("cy", with_flags(shortlisted(), [1]), with_flags(finished(), [1]))
  expect change_breaks(
    "never wins",
    "cy",
    with_flags(shortlisted(), [4]),
    with_flags(finished(), [4]),
  )
}

test "a flagged prompt isn't offered again in a round that rules its theme out" {
  earlier = Round { ..with_flags(offered(), [0]), called_off: first_of_march() }
  (ruled_out, is_barred) = each<(List<Theme>, Bool)>((["noncon"], true), (["gore"], false))
  before = circle_with([earlier, Round { ..march(), ruled_out }])
  again = Round { ..offered(), ruled_out }
  expect breaks("offered again", before, "ann", db => db.rounds.put(2, again)) == is_barred
}

// The shortlist is 4, 1 and 2.
test "a cut keeps as few flagged prompts as it can" {
  fair = each<List<Position>>([0, 3], [0, 3, 1], [0, 3, 1, 2])
  expect may_change("bo", with_flags(offered(), fair), with_flags(shortlisted(), fair))
  unfair = each<List<Position>>([4], [0, 1], [0, 1, 2], [1, 2, 3, 4])
  expect change_breaks(
    "as few",
    "bo",
    with_flags(offered(), unfair),
    with_flags(shortlisted(), unfair),
  )
}

test "once every prompt in the running is flagged, a round can only be called off" {
  (five, three) = (with_flags(offered(), [0, 1, 2, 3, 4]), with_flags(shortlisted(), [1, 2, 4]))
  expect change_breaks("only be called off", "bo", five, Round { ..five, cut: shortlisted().cut })
  stuck = each(five, three)
  expect change_breaks(
    "only be called off",
    "cy",
    stuck,
    stuck.with_pass(:pick, "di", "cy", first_of_march()),
  )
  expect may_change("di", stuck, Round { ..stuck, called_off: first_of_march() })
}

test "a flag changes no step, and nobody's place in line" {
  expect rule_for_flag(offered(), with_flags(shortlisted(), [0])).contains("changes no step")
  expect breaks("changes no step", circle_with([offered()]), "bo", db => {
    db.rounds.put(1, with_flags(offered(), [0]))
    set_standing(edit db, "bo", :on_break)
  })
}

test "a flag uses up one of its sender's two for the round, and nothing else does" {
  flagged = with_flags(offered(), [0])
  expect change_breaks("uses up", "bo", offered(), flagged)
  expect rule_for_flag(offered(), offered()).contains("uses up")

  var before = circle_with([offered()])
  before.flags_used.put((1, "bo"), 2)
  expect breaks("uses up", before, "bo", db => db.flags_used.remove((1, "bo")))
  expect breaks("uses up", before, "bo", db => {
    db.rounds.put(1, flagged)
    db.use_flag(1, each("bo", "cy"))
  })
}

test "only its author changes a story, though a host may take it down" {
  story = Story { title: "Thaw", link: "https://example.org/1", shared: Moment.epoch() }
  var before = circle_with([finished()])
  before.stories.insert((1, "ann"), story)
  expect is_allowed(before, each("ann", "di"), db => db.stories.remove((1, "ann")))
  expect breaks("only its author", before, "bo", db => db.stories.remove((1, "ann")))
  expect breaks("only its author", before, "di", db => db.stories.put((1, "bo"), story))
}

test "a story is for a round that has a winner" {
  story = Story { title: "Thaw", link: "https://example.org/1", shared: Moment.epoch() }
  expect is_allowed(circle_with([finished()]), "ann", db => db.stories.put((1, "ann"), story))
  before = each(circle(), circle_with([shortlisted()]))
  expect breaks("has a winner", before, "ann", db => db.stories.put((1, "ann"), story))
}

test "a member's time only moves forward, to the moment of a change that they make" {
  now = first_of_march()
  var before = circle()
  before.last_active.put("ann", now - 1h)
  before.last_active.put("bo", now + 1h)
  expect is_allowed(before, "ann", db => db.last_active.put("ann", now))
  expect breaks("moves forward", before, "di", db => db.last_active.put("ann", now))
  expect breaks("moves forward", before, "mal", db => db.last_active.put("mal", now))
  expect breaks("moves forward", before, "ann", db => db.last_active.put("ann", now + 1ms))
  expect breaks("moves forward", before, "bo", db => db.last_active.put("bo", now))
  expect breaks("moves forward", before, "ann", db => db.last_active.remove("ann"))
}

test "a flag, a list of themes or a notebook moves nobody's time" {
  secret = each("flag", "list", "notebook")
  expect breaks("nobody's time", circle_with([offered()]), "bo", db => {
    db.last_active.put("bo", first_of_march())
    match secret {
      "flag" => {
        db.rounds.put(1, with_flags(offered(), [0]))
        db.use_flag(1, "bo")
      }
      "list" => avoid(edit db, "bo", "bo", "gore")
      else => db.ideas.put(("bo", "1"), Private("bo", Prompt { text: "Thaw", themes: ["au"] }))
    }
  })
}

// Plays drawn histories on the server and on a plain model of NOTES.md, and compares the two. The
// model calls none of the server's code.
import server/scenarios { TestClient, checkpoint, move_clock }
import ../share/reading_time { ReadingTime }
import ../share/step { Step }
import ./account
import ./flags
import ./hosting
import ./main { play }
import ./people { Account }
import ./round { Position }
import ./rounds
import ./scene { five_with, flag, id_of, joined, signed_in, tagged }
import ./steps
import ./theme
import ./themes
import ./turns { Coming, NextTurn }

type Who = ann | bo | cy | di | ed

// Each is listed in one spelling, and tagged and removed in another.
table Word | listed: Str | tagged: Str {
  non_con  | "non-con"   | "Non Con"
  cafe     | "café"      | "CAFE"
  spiders  | "🕷"         | "🕷\u{fe0f}"
}

type Days = Int where 1 <= it <= 3

type Action =
  | move_on(Word)  // Starts a round, or takes the step that's due. An offer has this tag.
  | play_out       // Moves on until there's a winner, with new prompts that nobody minds.
  | start(ReadingTime)
  | choose(Position)  // Picks this prompt, or keeps it and the next two.
  | flag(Who, Position, Word)
  | pass(Step)
  | host_pass(Step)
  | host_pass_due(after: Days)
  | call_off
  | toggle_break(Who)
  | toggle_removal(Who)
  | toggle_theme(Who, Word)
  | wait_a_day
  | wait_ten_days

data Taken { round: Int, step: Step, who: Who }

// `due` and `days_waited` are about the step that it's waiting for.
data Open {
  cast: List<Who>,
  ruled_out: List<Word>,
  passed: List<Who> = [],
  due: Int = 0,
  days_waited: Int = 0,
  reading_days: Int,              // those that are left
  are_prompts_new: Bool = false,  // or else they're the usual five
  running: List<Position> = [],
  flags: List<(Who, Position, Word)> = [],
}

fn Open.unflagged(self) -> List<Position> {
  @running.filter(position => not @flags.any(flag => flag.1 == position))
}

fn Open.is_stuck(self) -> Bool { @due > 0 and @unflagged().is_empty() }

fn Open.may_choose(self, chosen: [Position]) -> Bool {
  unflagged = @unflagged()
  if @due == 2 { return @reading_days == 0 and unflagged.has(chosen[0]) }
  if unflagged.size >= 3 { return chosen.all(position => unflagged.has(position)) }
  unflagged.all(position => chosen.has(position))
}

// The unflagged come first.
fn Open.best_choice(self) -> List<Position> {
  in_order = (@unflagged() + @running.filter(position => not @unflagged().has(position)))
  in_order[..min(in_order.size, Step.all[@due].leaves)]
}

data Model {
  members: List<Who> = [:ann, :bo, :cy, :di, :ed],  // in the order that they were let in
  resting: Set<Who> = Set(),
  listed: Set<(Who, Word)> = Set(),
  today: Int = 0,
  last_removed: Map<Who, Int> = Map(),  // the day
  taken: List<Taken> = [],
  usual_five_flagged_as: Set<Word> = Set(),
  rounds: Int = 0,
  open: Open? = none,
  just_active: List<Text> = [],  // the names of those who did something in the latest action
}

fn Model.next_in_line(self, step: Step, busy: [Who]) -> Who? {
  free = @members.filter(who => not @resting.has(who) and not busy.has(who))
  longest_without = free.sorted_by(who => {
    this_step = @taken.last_where(it => it.who == who and it.step == step)?.round else 0
    any_step = @taken.last_where(it => it.who == who) else return (0, 0, 0)
    (this_step, any_step.round, -Int(any_step.step))
  })

  longest_without.first()
}

fn Model.start(edit self, reading: ReadingTime) -> Bool {
  var cast = List<Who>()
  for step in Step.all { cast.push(@next_in_line(step, cast) else return false) }
  protected = Who.all.filter(who => {
    @members.has(who) or (@last_removed.get(who) is some(day) and @today - day < 30)
  })

  ruled_out = Word.all.filter(word => protected.any(who => @listed.has((who, word))))
  @open = Open { cast, ruled_out, reading_days: Int(reading) }
  @rounds += 1
  @just_active.push("Host")
  true
}

fn Model.take_step(edit self, tag: Word?, chosen: List<Position>) -> Bool {
  var round = copy @open else never
  who = round.cast[round.due]
  if round.is_stuck() or not @members.has(who) { return false }
  if round.due == 0 {
    is_barred = round.ruled_out.any(word => tag == word or @usual_five_flagged_as.has(word))
    if tag is not none and is_barred { return false }
    round.are_prompts_new = tag is none
    round.running = [0, 1, 2, 3, 4]
  } else {
    if not round.may_choose(chosen) { return false }
    round.running = chosen
  }

  @taken.push(Taken { round: @rounds, step: Step.all[round.due], who })
  @just_active.push(who.name)
  @open = if round.due == 2 {
    none
  } else {
    some(Open { ..round, due: round.due + 1, days_waited: 0 })
  }

  true
}

fn Model.flag(edit self, who: Who, position: Position, word: Word) -> Bool {
  var round = copy @open else return false
  has_one_left = round.flags.count(flag => flag.0 == who) < 2
  if not @members.has(who) or not has_one_left { return false }
  if not round.unflagged().has(position) or not round.ruled_out.has(word) { return false }
  round.flags.push((who, position, word))
  if not round.are_prompts_new { _ = @usual_five_flagged_as.add(word) }
  @open = round
  true
}

fn Model.pass(edit self, step: Step, is_by_host: Bool) -> Bool {
  var round = copy @open else never
  who = round.cast[Int(step)]
  is_overdue = Int(step) == round.due and round.days_waited >= 3
  may_pass = if is_by_host { is_overdue or not @members.has(who) } else { @members.has(who) }
  if not may_pass or round.is_stuck() or Int(step) < round.due { return false }
  round.cast[Int(step)] = @next_in_line(step, round.cast + round.passed) else return false
  round.passed.push(who)
  @just_active.push(if is_by_host { "Host" } else { who.name })
  if Int(step) == round.due { round.days_waited = 0 }
  @open = round
  true
}

// The host is on a break throughout.
data Both {
  model: Model = Model {},
  host: TestClient,
  clients: List<TestClient>,
  ids: List<Text>,
  days_signed_in: Int = 0,
}

// A session lasts for 30 days, so everyone signs in again before then.
fn Both.let_days_pass(edit self, days: Int) {
  move_clock(24h * days)
  @model.today += days
  if edit @model.open is some(round) {
    for _ in 0..days {
      if round.due < 2 or round.reading_days == 0 { round.days_waited += 1 }
      if round.due > 0 and round.reading_days > 0 { round.reading_days -= 1 }
    }
  }

  @days_signed_in += days
  if @days_signed_in < 20 { return }
  @days_signed_in = 0
  @host = signed_in("host")
  for who in @model.members { @clients[Int(who)] = signed_in(who.name) }
}

fn Both.start(edit self, reading: ReadingTime) -> Bool {
  month = (@host.send(Server.rounds.next()) else never).months[0]
  reply = @host.post_call(Server.hosting.start(month, reading: reading))
  agree(reply.status(), @model.start(reading))
}

fn Both.move_on(edit self, tag: Word?) -> Bool {
  round = copy @model.open else return @start(:no_wait)
  @take_step(tag, round.best_choice())
}

fn Both.take_step(edit self, tag: Word?, chosen: List<Position>) -> Bool {
  (number, round) = (@model.rounds, copy @model.open else never)
  cards = match tag {
    some(word) => five_with(word.tagged)
    none => List.filled_by(5, i => tagged("Prompt {i} of round {number}", "au"))
  }

  client = copy @clients[Int(round.cast[round.due])]
  reply = match round.due {
    0 => client.post_call(Server.steps.offer(number, cards, ""))
    1 => client.post_call(Server.steps.cut(number, chosen, ""))
    else => client.post_call(Server.steps.pick(number, chosen[0], ""))
  }

  agree(reply.status(), @model.take_step(tag, chosen))
}

fn Both.pass(edit self, step: Step, is_by_host: Bool) {
  holder = Int((@model.open else return).cast[Int(step)])
  caller = if is_by_host { copy @host } else { copy @clients[holder] }
  reply = caller.post_call(Server.steps.pass(@model.rounds, step, @ids[holder]))
  _ = agree(reply.status(), @model.pass(step, is_by_host))
}

// What each member is told of their own turns, and of the year ahead.
fn Both.likely_turns(self) -> List<(List<NextTurn>, List<Coming>)> {
  ([copy @host] + @model.members.map(who => copy @clients[Int(who)])).map(member => {
    (member.send(Server.turns.mine()), member.send(Server.turns.coming()))
  })
}

fn agree(status: Int, is_accepted: Bool) -> Bool {
  expect if is_accepted { status == 200 } else { status is 400 | 401 | 403 }
  is_accepted
}

fn Both.act(edit self, action: Action) {
  match action {
    :move_on(word) => _ = @move_on(word)
    :play_out => while @move_on(none) and @model.open is not none {}
    :start(reading) => if @model.open is none { _ = @start(reading) }
    :choose(position) => if @model.open?.due is some(1 | 2) {
      _ = @take_step(none, List.filled_by(3, i => Position((position + i) % 5)))
    }
    :flag(who, position, word) => if @model.rounds > 0 {
      call = Server.flags.add(@model.rounds, position, theme.Theme(word.tagged))
      _ = agree(@clients[Int(who)].post_call(call).status(), @model.flag(who, position, word))
    }
    :pass(step) => @pass(step, false)
    :host_pass(step) => @pass(step, true)
    :host_pass_due(days) => if copy @model.open is some(round) {
      @let_days_pass(days)
      @pass(Step.all[round.due], true)
    }
    :call_off => if @model.open.take() is some(round) {
      @model.just_active.push("Host")
      likely = @likely_turns()
      @host.send(Server.hosting.call_off(@model.rounds, Step.all[round.due]))
      if round.is_stuck() { expect @likely_turns() == likely }
    }
    :toggle_break(who) => if @model.members.has(who) {
      is_on_break = toggle(edit @model.resting, who)
      @model.just_active.push(who.name)
      @clients[Int(who)].send(Server.account.set_break(is_on_break))
    }
    :toggle_removal(who) => if @model.members.has(who) {
      @model.members.retain(other => other != who)
      @model.last_removed[who] = @model.today
      @model.just_active.push("Host")
      _ = @model.resting.swap_remove(who)
      @host.send(Server.people.remove(@ids[Int(who)]))
    } else {
      @model.members.push(who)
      @model.just_active.push("Host")
      @host.send(Server.people.let_in(@ids[Int(who)]))
      @clients[Int(who)] = signed_in(who.name)
    }
    :toggle_theme(who, word) => if @model.members.has(who) {
      if toggle(edit @model.listed, (who, word)) {
        @clients[Int(who)].send(Server.themes.add(word.listed))
      } else {
        @clients[Int(who)].send(Server.themes.remove(theme.Theme(word.tagged)))
      }
    }
    :wait_a_day => @let_days_pass(1)
    :wait_ten_days => @let_days_pass(10)
  }
}

// Returns whether the item is now in the set.
fn toggle<T: Key + Copy + Owned>(edit set: Set<T>, item: T) -> Bool {
  if set.add(item) { return true }
  _ = set.swap_remove(item)
  false
}

fn Both.compare(self) {
  board = @host.send(Server.rounds.latest())
  expect (board?.number else 0) == @model.rounds
  expect board?.due == @model.open.map(round => Step.all[round.due])
  (some(shown), some(round)) = (board, @model.open) else return
  expect shown.turns.map(turn => turn.name) == round.cast.map(who => Text(who.name))
  expect shown.ruled_out.map(it => Text(it))
    == round.ruled_out.map(word => Text(word.listed)).sorted()
  expect shown.flags.map(it => (it.position, Text(it.theme)))
    == round.flags.map(it => (it.1, Text(it.2.listed)))
  expect shown.is_stuck == round.is_stuck()
  expect shown.is_reading == (round.due > 0 and round.reading_days > 0)
}

// `before` is the hosts' list from before the latest action, which began at `began` ms.
fn Both.compare_activity(self, before: [Account], began: Int) {
  for i, account in @host.send(Server.people.list()) {
    if @model.just_active.has(account.name) {
      expect account.last_active is :at(time) and began <= time.ms() <= checkpoint().at
    } else {
      expect account.last_active == before[i].last_active
    }
  }
}

type Actions = List<Action> where it.size <= 40

test "the server agrees with a plain model of the circle" (first: Actions, second: Actions)
    with scenarios {
  set_time_limit(5m)

  // Most actions need an open round, and show their effects as the next one begins.
  next_round = [Action.play_out, Action.move_on(:cafe)]
  compare_throughout([Action.move_on(:cafe)] + first + next_round + second + next_round)
}

type Absence = removed_or_back | ten_days | three_days
type Absences = List<Absence> where it.size <= 12

// A history that's drawn freely seldom has a list, its owner's removal and a month's wait.
test "the server agrees with the model about a member who comes and goes" (absences: Absences)
    with scenarios {
  set_time_limit(5m)
  var actions: List<Action> = [:toggle_theme(:ed, :cafe), :toggle_removal(:ed), :move_on(:cafe)]
  for absence in absences + [:ten_days, :ten_days, :ten_days] {
    meanwhile: Action = match absence {
      :removed_or_back => :toggle_removal(:ed)
      :ten_days => :wait_ten_days
      :three_days => :host_pass_due(3)
    }

    actions.extend([meanwhile, :call_off, :move_on(:cafe)])
  }

  compare_throughout(actions)
}

type Event = flag(Who, Position) | choose(Position) | a_day | pass | host_pass(after: Days)
type Events = List<Event> where it.size <= 20

// Nor does it often have a ruled-out theme, an offer and several flags.
test "the server agrees with the model about flags and reading time" (
  reading: ReadingTime,
  early: Events,
  later: Events,
) with scenarios {
  set_time_limit(5m)
  var actions: List<Action> = [:toggle_theme(:ed, :cafe), :start(reading), :move_on(:spiders)]
  actions.extend(early.map(as_action) + [:move_on(:spiders)] + later.map(as_action))
  compare_throughout(actions + [:call_off, :move_on(:spiders), :move_on(:spiders)])
}

fn as_action(event: Event) -> Action {
  match event {
    :flag(who, position) => :flag(who, position, :cafe)
    :choose(position) => :choose(position)
    :a_day => :wait_a_day
    :pass => :pass(:pick)
    :host_pass(days) => :host_pass_due(days)
  }
}

type Upset = toggle_break(Who) | toggle_removal(Who) | pass(Step) | a_month
type Upsets = List<Upset> where it.size <= 3
type Finished = Int where 0 <= it <= 4

// Nor does it often have every prompt in the running flagged.
test "calling off a round that can't go on changes nobody's likely turns" (
  finished: Finished,
  is_cut: Bool,
  before_flags: Upsets,
  after_flags: Upsets,
) with scenarios {
  set_time_limit(5m)
  var actions: List<Action> = [:toggle_theme(:ed, :cafe)]
  for _ in 0..finished { actions.push(:play_out) }
  actions.extend([:start(:no_wait), :move_on(:spiders)])
  if is_cut { actions.push(:choose(0)) }
  actions.extend(before_flags.flat_map(as_actions))
  for who in Who.all {
    for position in 0..5 { actions.push(:flag(who, Position(position), :cafe)) }
  }

  compare_throughout(actions + after_flags.flat_map(as_actions) + [:call_off])
}

fn as_actions(upset: Upset) -> List<Action> {
  match upset {
    :toggle_break(who) => [:toggle_break(who)]
    :toggle_removal(who) => [:toggle_removal(who)]
    :pass(step) => [:pass(step)]
    :a_month => [:wait_ten_days, :wait_ten_days, :wait_ten_days]
  }
}

fn compare_throughout(actions: [Action]) {
  play(() => {
    host = signed_in("host")
    host.send(Server.account.set_break(true))
    clients = Who.all.map(who => joined(who.name))
    var both = Both { ids: Who.all.map(who => id_of(host, who.name)), host, clients }
    for action in actions {
      (before, began) = (both.host.send(Server.people.list()), checkpoint().at)
      both.model.just_active.clear()
      both.act(action)
      both.compare()
      both.compare_activity(before, began)
    }
  })
}

// The helpers that scenes share. A scene runs inside `play`, which is in main.tests.
//
// `Server.FILE.NAME(…)` makes the call that the page would. A client's `send` sends it and returns
// the result, or fails as it would on the page. `post_call` returns the whole reply.
import calls { Edit }
import tasks
import test_tabs { BrowserTab }
import time { YearMonth }
import server/scenarios {
  Call, Checkpoint, Reply, TestClient, anonymous, as_user, becomes_true, checkpoint, last_as_reply,
  set_disk_fault, wait,
}
import ../share/reading_time { ReadingTime }
import ../share/step { Step }
import ./account
import ./flags
import ./hosting
import ./notebook
import ./people { Account }
import ./person { Name }
import ./prompt { Card, PromptText }
import ./reset
import ./round { Position }
import ./rounds { Board }
import ./steps
import ./theme { Theme }
import ./themes

// ## People

// The settings in `play` add a host, who is `signed_in("host")`.
pub fn signed_in(name: Str) -> TestClient {
  signing_in = Server.account.sign_in("{name}@example.com", "a-password")
  as_user(name).with_login(anonymous().post_call(signing_in))
}

// Returns someone who has asked to join, and hasn't been let in. `name` is the first part of their
// address, and also their pen name unless that's given.
pub fn newcomer(name: Str, pen_name: Str? = none, domain: Str = "example.com") -> TestClient {
  (since, email, shown) = (checkpoint(), Text("{name}@{domain}"), pen_name else name)
  _ = post_join(shown, email, none)
  as_user(name).with_login(post_join(shown, email, mailed_code(name, since, domain: domain)))
}

pub fn post_join(pen_name: Str, email: Str, code: Text?) -> Reply {
  anonymous().post_call(Server.account.join(pen_name, email, "a-password", code))
}

// Returns someone who asked to join, and whom the host has let in.
pub fn joined(name: Str) -> TestClient {
  client = newcomer(name)
  host = signed_in("host")
  host.send(Server.people.let_in(id_of(host, name)))
  client
}

// Returns someone whom the host has invited, and who has accepted.
pub fn invited(name: Str) -> TestClient {
  since = checkpoint()
  signed_in("host").send(Server.people.invite(name, "{name}@example.com"))
  anonymous().send(Server.reset.set_password(mailed_code(name, since), "a-password"))
  signed_in(name)
}

pub fn account_of(host: TestClient, name: Str) -> Account {
  address: Text = "{name}@example.com"
  everyone = host.send(Server.people.list())
  copy (everyone.first_where(it => it.email == address) else panic("not listed"))
}

pub fn id_of(host: TestClient, name: Str) -> Text { account_of(host, name).id }

pub fn name_of(member: TestClient) -> Name { member.send(Server.account.me()).name }

pub fn rename_to(member: TestClient, name: Name) {
  _ = member.send(Server.account.rename(Edit.of(name_of(member), name)))
}

// ## Prompts

pub fn tagged(text: Str, tag: Str = "fluff") -> Card {
  Card { text: PromptText(text), themes: [tag] }
}

pub fn five_cards() -> List<Card> {
  ["Snowed in", "Locked out", "Left behind", "Found out", "Sworn in"].map(text => tagged(text))
}

// The last of the five has this tag, and the others have "fluff".
pub fn five_with(tag: Str) -> List<Card> { five_cards()[..4] + [tagged("Low tide", tag)] }

pub fn add_to_notebook(member: TestClient, cards: [Card]) {
  for card in cards { _ = member.send(Server.notebook.add(card)) }
}

// ## A circle and its rounds

// The host joined first and is on a break, so the first round's steps go to Ann, Bo and Cy.
pub data Circle {
  host: TestClient,
  ann: TestClient,
  bo: TestClient,
  cy: TestClient,
  di: TestClient,
}

pub fn circle() -> Circle { circle_of(joined) }

// `arrive` brings each member in, as `joined` and `invited` do.
pub fn circle_of(arrive: fn(Str) -> TestClient fails calls.CallError) -> Circle {
  host = signed_in("host")
  host.send(Server.account.set_break(true))
  Circle { host, ann: arrive("ann"), bo: arrive("bo"), cy: arrive("cy"), di: arrive("di") }
}

// Scenes begin on 1 March 2027.
pub fn month(number: Int) -> YearMonth {
  YearMonth { year: 2027, month: 1 }.plus_months(number - 1) else never
}

pub fn Circle.start(self, month_number: Int = 3, reading: ReadingTime = :no_wait) {
  @host.send(Server.hosting.start(month(month_number), reading: reading))
}

pub fn Circle.board(self) -> Board { @host.send(Server.rounds.latest()) else panic("no round") }

// Who has each step of the latest round.
pub fn Circle.cast(self) -> List<Text> { @board().turns.map(turn => turn.name) }

// Has the latest round's cast take all three steps.
pub fn Circle.finish(self, winner: Position = 0) {
  (number, cast) = (@board().number, @cast())
  kept = [winner, Position((winner + 1) % 5), Position((winner + 2) % 5)]
  @named(cast[0]).send(Server.steps.offer(number, five_cards(), ""))
  @named(cast[1]).send(Server.steps.cut(number, kept, ""))
  @named(cast[2]).send(Server.steps.pick(number, winner, ""))
}

// Has `caller` pass on a step of the latest round, whoever holds it.
pub fn Circle.pass(self, caller: TestClient, step: Step) {
  board = @board()
  caller.send(Server.steps.pass(board.number, step, board.turns[Int(step)].holder))
}

fn Circle.named(self, name: Str) -> TestClient {
  match name {
    "ann" => @ann
    "bo" => @bo
    "cy" => @cy
    "di" => @di
    else => @host
  }
}

// Di lists spiders and non-con. Ann has offered just after 09:00 on 1 March, and Bo is to cut.
pub fn after_the_offer(
  cards: List<Card> = five_cards(),
  reading: ReadingTime = :no_wait,
) -> Circle {
  c = circle()
  c.di.send(Server.themes.add("spiders, non-con"))
  c.start(reading: reading)
  c.ann.send(Server.steps.offer(1, cards, ""))
  c
}

pub fn flag(member: TestClient, position: Position, named: Theme = "spiders", number: Int = 1) {
  member.send(Server.flags.add(number, position, named))
}

// ## On the page

pub const note_label = "A note to the circle, if you like"

pub fn join_by_form(tab: BrowserTab, name: Str) {
  tab.click("Create an account")
  tab.type("Email", "{name}@example.com")
  tab.type("Pen name", name)
  tab.type("Password", "a-password")
  since = checkpoint()
  tab.click("Join")
  tab.type("Code", mailed_code(name, since))
  tab.click("Join")
}

pub fn sign_in_by_form(tab: BrowserTab, name: Str, password: Str) {
  tab.type("Email", "{name}@example.com")
  tab.type("Password", password)
  tab.click("Sign in")
}

// Fills in the dialog that's open, and saves it.
pub fn write_prompt(tab: BrowserTab, text: Str, tags: [Str]) {
  tab.type("Prompt", text)
  for tag in tags {
    tab.type("Themes", tag)
    tab.press_in("Themes", "enter")
  }

  tab.click("Save")
}

pub fn confirm(tab: BrowserTab, button: Str) {
  tab.click(button)
  tab.click("Yes, I'm sure")
}

// ## Mail

// Returns who has been mailed, with a name for each mail.
pub fn mailed(since: Checkpoint) -> List<Text> {
  wait(1m)
  everyone: List<Text> = ["host", "ann", "bo", "cy", "di"]
  everyone.flat_map(name => since.outgoing_calls("MAIL {name}@example.com").map(_ => name))
}

pub fn newest_mail(since: Checkpoint, name: Str) -> Text {
  copy last_as_reply(since.outgoing_calls("MAIL {name}@example.com")).body
}

// Returns the code in the newest mail to them, which starts with that or with a link that ends in
// it.
pub fn mailed_code(name: Str, since: Checkpoint, domain: Str = "example.com") -> Text {
  to_them: Text = "MAIL {name.lower_ascii()}@{domain}"
  expect becomes_true(20s, () => not since.outgoing_calls(to_them).is_empty())
  line = copy last_as_reply(since.outgoing_calls(to_them)).body.lines()[0]
  Text(line.cut('#').1 else line)
}

// ## Calls at once

// Sends two calls at about the same time, and returns their replies. A simulation of a whole server
// tries few orders, so this also has each call arrive while the other is being saved, and after.
pub fn race(first: Call, second: Call) -> List<Reply> {
  delays = each([0ms, 0ms], [0ms, 20ms], [20ms, 0ms], [0ms, 500ms], [500ms, 0ms])
  calls = [copy first, copy second]
  set_disk_fault(:slow(100ms))
  replies = simulate(only: [], () => tasks.map_index(2, i => {
    wait(delays[i])
    calls[i].send()
  }))

  set_disk_fault(:ok)
  replies
}

import calls { Edit, Seen }
import test_tabs { BrowserTab, css, open_blank_tab }
import zone
import server/scenarios { TestClient, anonymous, becomes_true, checkpoint, kill, move_clock, start }
import ./account
import ./archive
import ./hosting
import ./main { play }
import ./notebook { Idea }
import ./people
import ./reset
import ./person { HostAction, Person }
import ./round { first_of_march, five_prompts, march }
import ./scene {
  Circle, account_of, after_the_offer, circle_of, five_cards, flag, id_of, invited, mailed,
  mailed_code, month, newcomer, race, rename_to, sign_in_by_form, signed_in, tagged,
}
import ./state { circle_with }
import ./steps
import ./stories { Details }
import ./story { Story }
import ./themes
import ./turns
import ./rounds

with scenarios

// Everyone has just accepted their invitation, and at 09:00 on 1 March the host starts a round.
fn round_at_nine() -> Circle {
  c = circle_of(invited)
  c.start()
  c
}

// Sets the server's clock. Day 32 is 1 April.
fn on_march(day: Int, time: Duration) {
  now = Moment.checked_from_ms(checkpoint().at) else never
  move_clock(first_of_march() + 24h * (day - 1) + time - now)
}

fn time_of(host: TestClient, name: Str) -> Text {
  match account_of(host, name).last_active {
    :never_in => ""
    :not_yet => "not yet"
    :at(time) => zone.format("%-d %b %H:%M", time)
  }
}

// The host's, and then Ann's, Bo's, Cy's and Di's.
fn times(c: Circle) -> List<Text> {
  ["host", "ann", "bo", "cy", "di"].map(name => time_of(c.host, name))
}

test "starting a round and taking a step count, and the times outlast a restart" {
  play(() => {
    c = round_at_nine()
    on_march(1, 10h)
    c.ann.send(Server.steps.offer(1, five_cards(), ""))
    on_march(1, 11h)
    c.bo.send(Server.steps.cut(1, [0, 1, 2], ""))
    expected: List<Text> = ["1 Mar 09:00", "1 Mar 10:00", "1 Mar 11:00", "not yet", "not yet"]
    expect times(c) == expected
    kill()
    start([])
    expect times(c) == expected
  })
}

test "signing in, reading, a new password and a refusal don't count, but a new pen name does" {
  play(() => {
    c = round_at_nine()
    on_march(1, 10h)
    di = signed_in("di")
    _ = (di.send(Server.rounds.latest()), di.send(Server.archive.list()))
    di.send(Server.account.change_password("a-password", "another-password"))
    on_march(1, 11h)
    again = anonymous().post_call(Server.account.sign_in("di@example.com", "another-password"))
    back = di.with_login(again)
    expect back.send(Server.steps.offer(1, five_cards(), "")) fails e and e.kind is :forbidden
    expect rename_to(back, "Ann") fails e and e.message == "A member already has that name."
    expect time_of(c.host, "di") == "not yet"
    on_march(1, 12h)
    rename_to(back, "Wren")
    expect time_of(c.host, "di") == "1 Mar 12:00"
  })
}

test "what a host does to a member counts for the host alone" {
  play(() => {
    c = round_at_nine()
    on_march(4, 10h)
    c.host.send(Server.steps.pass(1, :offer, id_of(c.host, "ann")))
    expect time_of(c.host, "host") == "4 Mar 10:00"
    on_march(4, 11h)
    c.host.send(Server.people.set_break(id_of(c.host, "ann"), true))
    expect c.cast() == ["di", "bo", "cy"]
    expect times(c) == ["4 Mar 11:00", "not yet", "not yet", "not yet", "not yet"]
    on_march(5, 8h)
    c.ann.send(Server.account.set_break(false))
    expect times(c) == ["4 Mar 11:00", "5 Mar 08:00", "not yet", "not yet", "not yet"]
  })
}

test "a member keeps their time when their story is taken down, and when they're removed" {
  play(() => {
    c = round_at_nine()
    c.finish()
    on_march(20, 18h + 30m)
    c.di.send(Server.stories.add(1, "Thaw", "https://example.org/1"))
    expect time_of(c.host, "di") == "20 Mar 18:30"
    (id, story) = (id_of(c.host, "di"), copy c.host.send(Server.stories.list(1))[0].story)
    for day in 21..=23 {
      on_march(day, 9h)
      match day {
        21 => c.host.send(Server.stories.remove(1, Seen.of(story)))
        22 => c.host.send(Server.people.remove(id))
        else => c.host.send(Server.people.let_in(id))
      }

      expect time_of(c.host, "di") == "20 Mar 18:30"
      expect time_of(c.host, "host") == "{day} Mar 09:00"
    }
  })
}

// Bo does this, as a host.
type Deed =
  | start
  | call_off
  | invite
  | invite_again
  | withdraw
  | let_in
  | turn_away
  | make_host
  | demote
  | own_pass
  | mail_setting
  | edit_story
  | remove_story

test "the rest of what a member or a host does counts too, and for nobody else" {
  play(() => {
    (c, deed, _) = (round_at_nine(), each(Deed.all), newcomer("mal"))
    c.finish()
    c.bo.send(Server.stories.add(1, "Thaw", "https://example.org/1"))
    c.host.send(Server.people.invite("ed", "ed@example.com"))
    c.host.send(Server.people.set_role(id_of(c.host, "bo"), :host))
    if deed is :call_off | :own_pass { c.start(4) }
    (bo, story) = (signed_in("bo"), copy c.host.send(Server.stories.list(1))[0].story)
    on_march(2, 15h)
    match deed {
      :start => bo.send(Server.hosting.start(month(4)))
      :call_off => bo.send(Server.hosting.call_off(2, :offer))
      :invite => bo.send(Server.people.invite("flo", "flo@example.com"))
      :invite_again => bo.send(Server.people.invite("ed", "ed@example.com"))
      :withdraw => bo.send(Server.people.withdraw(id_of(bo, "ed")))
      :let_in => bo.send(Server.people.let_in(id_of(bo, "mal")))
      :turn_away => bo.send(Server.people.turn_away(id_of(bo, "mal")))
      :make_host => bo.send(Server.people.set_role(id_of(bo, "di"), :host))
      :demote => bo.send(Server.people.set_role(id_of(bo, "host"), :member))
      :own_pass => bo.send(Server.steps.pass(2, :pick, id_of(bo, "bo")))
      :mail_setting => bo.send(Server.account.set_wants_mail(false))
      :edit_story => _ = bo.send(Server.stories.update(1, Edit.of(story.details, Details {
        ..story.details,
        title: "Melt",
      })))
      :remove_story => bo.send(Server.stories.remove(1, Seen.of(story)))
    }

    expect times(Circle { ..c, host: bo })
      == ["1 Mar 09:00", "1 Mar 09:00", "2 Mar 15:00", "1 Mar 09:00", "not yet"]
  })
}

test "a flag, a list of themes and a notebook don't count, not even a host's" {
  play(() => {
    c = after_the_offer()
    (member, before) = (each(c.di, c.ann, c.host), c.host.send(Server.people.list()))
    on_march(1, 10h)
    flag(member, 0)
    member.send(Server.themes.add("gore"))
    member.send(Server.themes.remove("gore"))
    id = member.send(Server.notebook.add(tagged("Low tide")))
    card = member.send(Server.notebook.update(id, Edit.of(tagged("Low tide"), tagged("Neap tide"))))
    member.send(Server.notebook.delete(Seen.of(Idea { id, card })))
    expect c.host.send(Server.people.list()) == before and time_of(c.host, "di") == "not yet"
  })
}

test "an offer counts although it takes its prompts out of the notebook" {
  play(() => {
    c = round_at_nine()
    _ = c.ann.send(Server.notebook.add(five_cards()[0]))
    on_march(1, 10h)
    c.ann.send(Server.steps.offer(1, five_cards(), ""))
    expect time_of(c.host, "ann") == "1 Mar 10:00"
  })
}

test "it's blank until someone has come in, and coming in doesn't count" {
  play(() => {
    (host, _, since) = (signed_in("host"), newcomer("mal"), checkpoint())
    expect time_of(host, "host") == "not yet" and time_of(host, "mal") == ""
    host.send(Server.people.invite("ed", "ed@example.com"))
    host.send(Server.people.turn_away(id_of(host, "mal")))
    expect time_of(host, "ed") == "" and time_of(host, "mal") == ""

    anonymous().send(Server.reset.set_password(mailed_code("ed", since), "a-password"))
    host.send(Server.people.let_in(id_of(host, "mal")))
    expect time_of(host, "ed") == "not yet" and time_of(host, "mal") == "not yet"
    host.send(Server.people.remove(id_of(host, "ed")))
    expect time_of(host, "ed") == "not yet"
  })
}

test "a time doesn't go back when the clock does" {
  play(() => {
    c = round_at_nine()
    on_march(1, 12h)
    rename_to(c.ann, "Wren")
    on_march(1, 10h)
    c.ann.send(Server.steps.offer(1, five_cards(), ""))
    expect time_of(c.host, "ann") == "1 Mar 12:00"
  })
}

test "of a member and a host who pass her step at once, only the one who succeeds was active" {
  play(() => {
    c = round_at_nine()
    on_march(4, 10h)
    pass = Server.steps.pass(1, :offer, id_of(c.host, "ann"))
    replies = race(c.ann.new_call(pass), c.host.new_call(pass))
    expect replies.count(reply => reply.status() == 200) == 1
    expect times(c)[..2]
      == if replies[0].status() == 200 {
        ["1 Mar 09:00", "4 Mar 10:00"]
      } else {
        ["4 Mar 10:00", "not yet"]
      }
  })
}

test "a time is saved just if what was done is, through a crash or a failing disk" {
  play(() => {
    c = round_at_nine()
    _ = simulate(() => c.di.post_call(Server.account.set_break(true)))
    expect (time_of(c.host, "di") != "not yet") == c.di.send(Server.account.me()).is_on_break
  })
}

test "being active or idle moves nobody in line, and sends no mail" {
  play(() => {
    c = round_at_nine()
    _ = mailed(checkpoint())
    (line, since) = (c.host.send(Server.turns.coming()), checkpoint())
    on_march(28, 10h)
    c.di.send(Server.account.set_wants_mail(false))
    expect mailed(since).is_empty() and c.host.send(Server.turns.coming()) == line
  })
}

// ## The page

// From top to bottom.
fn column(office: BrowserTab) -> List<Text> { office.texts(css("tbody td:nth-child(4)")) }

fn addresses(office: BrowserTab) -> List<Text> {
  office.texts(css("tbody td:nth-child(2)")).map(it => Text(it.cut('@').0))
}

test "an open list shows each new time, in the reader's zone" with test_tabs {
  play(() => {
    c = round_at_nine()
    office = c.host.open_tab("/people")
    nine: Text = "Mar 1, 2027, 9:00 AM"
    expect column(office) == ["Not yet", "Not yet", "Not yet", "Not yet", nine]
    on_march(1, 10h)
    c.ann.send(Server.steps.offer(1, five_cards(), ""))
    on_march(1, 11h)
    c.bo.send(Server.steps.cut(1, [0, 1, 2], ""))
    expect becomes_true(
      10s,
      () => column(office)
        == ["Mar 1, 2027, 10:00 AM", "Mar 1, 2027, 11:00 AM", "Not yet", "Not yet", nine],
    )

    abroad = open_blank_tab()
    abroad.set_time_zone("America/Los_Angeles")
    abroad.visit("/people")
    sign_in_by_form(abroad, "host", "a-password")
    expect column(abroad)[0] == "Mar 1, 2027, 2:00 AM"
  })
}

test "the list opens by name, and sorts by time with blanks and then those who have none first"
    with test_tabs {
  play(() => {
    c = round_at_nine()
    on_march(1, 10h)
    c.host.send(Server.people.invite("ed", "ed@example.com"))
    on_march(2, 9h)
    c.ann.send(Server.steps.offer(1, five_cards(), ""))
    on_march(10, 9h)
    c.bo.send(Server.steps.cut(1, [0, 1, 2], ""))
    on_march(32, 9h)
    signed_in("cy").send(Server.steps.pick(1, 0, ""))

    office = signed_in("host").open_tab("/people")
    expect addresses(office) == ["ann", "bo", "cy", "di", "ed", "host"]
    earliest_first: List<Text> = ["ed", "di", "host", "ann", "bo", "cy"]
    office.click("Last active")
    expect addresses(office) == earliest_first
    expect column(office)[..3] == ["", "Not yet", "Mar 1, 2027, 10:00 AM"]
    office.click("Last active")
    expect addresses(office) == earliest_first.reversed()
  })
}

fn sees_times(client: TestClient) -> Bool {
  tab = client.open_tab("/people")
  (is_on_page, reply) = (tab.is_visible("Last active"), client.post_call(Server.people.list()))
  tab.close()
  expect if is_on_page { reply.contains("last_active") } else { reply.status() is 401 | 403 }
  is_on_page
}

test "a member sees the times just while they're a host" with test_tabs {
  play(() => {
    (c, mal) = (round_at_nine(), newcomer("mal"))
    expect not [c.bo, mal, anonymous()].any(client => sees_times(client))
    c.host.send(Server.people.set_role(id_of(c.host, "bo"), :host))
    bo = signed_in("bo")
    expect sees_times(bo)

    left_open = bo.open_tab("/people")
    c.host.send(Server.people.set_role(id_of(c.host, "bo"), :member))
    expect becomes_true(10s, () => not left_open.is_visible("Last active"))
    expect not sees_times(bo) and not sees_times(signed_in("bo"))
  })
}

test "on a phone each card has its time, below an address that has a line to itself"
    with test_tabs {
  play(() => {
    c = round_at_nine()
    office = c.host.open_tab("/people")
    office.resize(360, 800)
    expect office.is_visible("Mar 1, 2027, 9:00 AM")
    expect not office.overflows_horizontally(css("html"))
    cell = office.bounding_box(css("td", text: "Mar 1, 2027, 9:00 AM"))
    address = office.bounding_box(css("td", text: "host@example.com"))
    expect cell.x + cell.width <= 360 and cell.y >= address.y + address.height
  })
}

// ## What earlier releases saved

fn hour(number: Int) -> Moment { first_of_march() + 1h * number }

fn times_in(db: State) -> List<LastActive> {
  everyone = of_everyone(db)
  ["ann", "bo", "cy", "di"].map(id => everyone[id])
}

test "a pass and a step that were saved with no time count, and nothing else does" {
  round = march().with_pass(:offer, "di", "ann", hour(10)).with_offer(five_prompts(), "", hour(11))
  var db = circle_with([Round { ..round, called_off: hour(12) }])
  db.stories.put((1, "cy"), Story {
    title: "Thaw",
    link: "https://example.org/1",
    shared: hour(13),
  })

  db.host_actions.put(1, HostAction {
    by: "bo",
    member: "cy",
    was: :on_break,
    now: :active,
    at: hour(14),
  })

  expect times_in(db) == [:at(hour(10)), :not_yet, :not_yet, :at(hour(11))]
}

test "an old pass counts for the host who made it, and the latest of anyone's times is shown" {
  first = march()
    .with_offer(five_prompts(), "", hour(1))
    .with_cut([0, 1, 2], "", hour(2))
    .with_pick(0, "", hour(3))
  second = march().with_offer(five_prompts(), "", hour(4)).with_pass(:cut, "ed", "di", hour(80))
  var db = circle_with([first, second])
  expect times_in(db) == [:at(hour(4)), :at(hour(2)), :at(hour(3)), :at(hour(80))]

  // The clock has been set back since Di's pass.
  for id in ["bo", "di"] { db.mark_active(id, hour(50)) }
  expect times_in(db) == [:at(hour(4)), :at(hour(50)), :at(hour(3)), :at(hour(80))]
}

test "someone removed before the record began is blank unless a round names them" {
  is_named = each(true, false)
  var db =
    circle_with([if is_named { march().with_pass(:cut, "ed", "bo", hour(1)) } else { march() }])
  db.people.put("ed", Person { name: "Ed", standing: :removed, joined: hour(0) })
  db.save_themes("ed", ["gore"])
  expect of_everyone(db)["ed"] == if is_named { :not_yet } else { :never_in }
}

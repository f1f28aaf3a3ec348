import test_tabs { css }
import server/scenarios { becomes_true, move_clock, wait }
import ./main { play }
import ./people
import ./rounds
import ./scene { circle, five_with, id_of, joined, month, newcomer, race, signed_in }
import ./steps
import ./themes

test "a host starts a round, and everyone sees who has each step" with scenarios, test_tabs {
  play(() => {
    c = circle()
    (office, bo) = (c.host.open_tab("/"), c.bo.open_tab("/"))
    expect bo.texts(css(".next-round small")) == [
      "is next to offer five prompts",
      "is next to cut them to three",
      "is next to pick the winner",
    ]
    expect bo.texts(css(".next-round .name")) == ["ann", "bo", "cy"]
    expect bo.count(css(".next-round button")) == 0
    expect office.texts(css(".next-round button")) == ["Start March's round", "Start April's round"]

    office.click("Start April's round")
    expect becomes_true(15s, () => bo.is_visible("Choosing for April 2027"))
    expect bo.texts(css(".funnel h2"))
      == ["ann is offering five", "You will keep three", "cy will pick one"]
    expect office.count(css(".next-round")) == 0
  })
}

test "a round needs a host, three members who are taking turns, and a free month" with scenarios {
  play(() => {
    (host, ann, _) = (signed_in("host"), joined("ann"), newcomer("mal"))
    host.send(Server.people.invite("eve", "eve@example.com"))
    start = Server.hosting.start(month(3))
    expect host.send(start) fails e and e.message.contains("needs three members")
    expect host.send(Server.rounds.next())?.may_start == false

    _ = joined("bo")
    expect ann.send(start) fails e and e.kind is :forbidden
    for number in [2, 5] {
      expect host.send(Server.hosting.start(month(number))) fails e and e.kind is :invalid
    }

    wait(24h * 25)
    host.send(start)
  })
}

test "of two hosts who start a round at once, just one does" with scenarios {
  play(() => {
    c = circle()
    c.host.send(Server.people.set_role(id_of(c.host, "di"), :host))
    replies = race(
      c.host.new_call(Server.hosting.start(month(3))),
      c.di.new_call(Server.hosting.start(month(4))),
    )

    saved = replies.find_where(reply => reply.status() == 200) else panic("neither was saved")
    expect replies[1 - saved].contains("A round is already under way.")
    expect c.board().number == 1 and c.board().month == month(3 + saved)
  })
}

test "a theme that's added as a round begins is either ruled out, or waits for the next"
    with scenarios {
  play(() => {
    c = circle()
    replies = race(
      c.di.new_call(Server.themes.add("war, ghosts")),
      c.host.new_call(Server.hosting.start(month(3))),
    )

    expect replies.all(reply => reply.status() == 200)
    is_ruled_out = not c.board().ruled_out.is_empty()
    expect not is_ruled_out or c.board().ruled_out == ["ghosts", "war"]
    is_refused = c.ann.send(Server.steps.offer(1, five_with("war"), "")) fails _
    expect is_refused == is_ruled_out
    expect c.di.send(Server.themes.mine()) == ["ghosts", "war"]
  })
}

test "a round rules out the themes of all who were in the circle when it began, or had just left"
    with scenarios, test_tabs {
  play(() => {
    c = circle()
    c.host.send(Server.themes.add("Zombies"))
    c.ann.send(Server.themes.add("non-con"))
    c.bo.send(Server.themes.add("non con"))
    c.di.send(Server.themes.add("war"))
    c.host.send(Server.people.remove(id_of(c.host, "di")))
    c.start()
    c.host.send(Server.themes.remove("zombies"))
    c.cy.send(Server.themes.add("gore"))
    expect c.cy.open_tab("/").texts(css(".ruled-out .badge")) == ["non con", "war", "zombies"]
  })
}

test "removing a member for a round neither drops their themes nor shows which they are"
    with scenarios {
  play(() => {
    c = circle()
    c.bo.send(Server.themes.add("miscarriage"))
    c.cy.send(Server.themes.add("zombies, gore"))
    c.start()
    first = c.board().ruled_out
    c.host.send(Server.hosting.call_off(1, :offer))
    c.host.send(Server.people.remove(id_of(c.host, "bo")))
    c.start()
    expect first == ["gore", "miscarriage", "zombies"] and c.board().ruled_out == first
    expect c.cast() == ["ann", "cy", "di"]

    offer = Server.steps.offer(2, five_with("miscarriage"), "")
    expect c.ann.send(offer) fails e and e.message.ends_with("won't write: miscarriage.")
    c.host.send(Server.people.let_in(id_of(c.host, "bo")))
    expect c.ann.send(offer) fails e and e.message.ends_with("won't write: miscarriage.")
  })
}

test "a removed member's list counts for 30 days from their latest removal" with scenarios {
  play(() => {
    c = circle()
    bo = id_of(c.host, "bo")
    c.bo.send(Server.themes.add("miscarriage"))
    c.host.send(Server.people.remove(bo))
    if each(false, true) {
      move_clock(24h * 9)
      c.host.send(Server.people.let_in(bo))
      move_clock(24h * 10)
      c.host.send(Server.people.remove(bo))
    }

    (waited, is_ruled_out) = each((720h - 1m, true), (720h, false))
    move_clock(waited)
    host = signed_in("host")
    host.send(Server.hosting.start((host.send(Server.rounds.next()) else never).months[0]))
    expect host.send(Server.rounds.latest())?.ruled_out.has("miscarriage") == is_ruled_out
  })
}

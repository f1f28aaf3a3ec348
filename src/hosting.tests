import tasks
import test_tabs { css }
import server/scenarios { becomes_true, wait }
import ./account { joined, newcomer, signed_in }
import ./main { play }
import ./people { id_of }
import ./scene { circle, month }
import ./rounds
import ./themes

test "a host starts a round, and everyone sees who has each step" with scenarios, test_tabs {
  play(() => {
    c = circle()
    (office, bo) = (c.host.open_tab("/"), c.bo.open_tab("/"))
    expect bo.texts(css(".next-round small")) == [
      "is next to offer five prompts",
      "is next to cut them to three",
      "is next to pick the winner",
    ]
    expect bo.texts(css(".next-round .name")) == ["ann", "bo", "cy"]
    expect bo.count(css(".next-round button")) == 0
    expect office.texts(css(".next-round button")) == ["Start March's round", "Start April's round"]

    office.click("Start April's round")
    expect becomes_true(15s, () => bo.is_visible("Choosing for April 2027"))
    expect bo.texts(css(".funnel h2"))
      == ["ann is offering five", "You will keep three", "cy will pick one"]
    expect office.count(css(".next-round")) == 0
  })
}

test "a round needs a host, three members who are taking turns, and a free month" with scenarios {
  play(() => {
    (host, ann, _) = (signed_in("host"), joined("ann"), newcomer("mal"))
    host.send(Server.people.invite("eve", "eve@example.com"))
    start = Server.hosting.start(month(3))
    expect host.send(start) fails e and e.message.contains("needs three members")
    expect host.send(Server.rounds.next())?.may_start == false

    _ = joined("bo")
    expect ann.send(start) fails e and e.kind is :forbidden
    for number in [2, 5] {
      expect host.send(Server.hosting.start(month(number))) fails e and e.kind is :invalid
    }

    wait(24h * 25)
    host.send(start)
  })
}

test "of two hosts who start a round at once, just one does" with scenarios {
  play(() => {
    c = circle()
    c.host.send(Server.people.set_role(id_of(c.host, "di"), :host))
    simulate(only: [], () => {
      hosts = [copy c.host, copy c.di]
      replies = tasks.map_index(2, i => hosts[i].post_call(Server.hosting.start(month(3 + i))))
      expect replies.count(reply => reply.contains("A round is already under way.")) == 1
      expect c.board().number == 1
    })
  })
}

test "a round rules out the themes of all who were in the circle when it began"
    with scenarios, test_tabs {
  play(() => {
    c = circle()
    c.host.send(Server.themes.add("Zombies"))
    c.ann.send(Server.themes.add("non-con"))
    c.bo.send(Server.themes.add("non con"))
    c.di.send(Server.themes.add("war"))
    c.host.send(Server.people.remove(id_of(c.host, "di")))
    c.start()
    c.host.send(Server.themes.remove("zombies"))
    c.cy.send(Server.themes.add("gore"))
    expect c.cy.open_tab("/").texts(css(".ruled-out .badge")) == ["non con", "zombies"]
  })
}

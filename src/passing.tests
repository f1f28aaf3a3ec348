// What happens when a member can't take their step.
import test_tabs { css }
import server/scenarios { move_clock, wait }
import ./hosting
import ./main { play }
import ./people
import ./scene { circle, five_cards, id_of, joined, race }
import ./steps

with scenarios

test "a member passes to the next in line, and everyone sees that" with test_tabs {
  play(() => {
    c = circle()
    c.start()
    expect c.di.open_tab("/").count(css(".funnel button")) == 0
    bo = c.bo.open_tab("/")
    bo.click("Pass this time")
    bo.click("Pass it on")
    expect c.cast() == ["ann", "di", "cy"]
    expect c.cy.open_tab("/").texts(css(".stage-cut .passed")) == ["bo passed"]

    c.ann.send(Server.steps.offer(1, five_cards(), ""))
    expect c.bo.send(Server.steps.cut(1, [0, 1, 2], "")) fails e and e.kind is :forbidden
    c.di.send(Server.steps.cut(1, [0, 1, 2], ""))
  })
}

test "a step isn't passed to someone who has a step, has passed one or is on a break" {
  play(() => {
    c = circle()
    c.start()
    c.pass(c.ann, :offer)
    expect c.pass(c.cy, :pick) fails e and e.message.starts_with("Nobody else is free")
    _ = joined("ed")
    c.pass(c.cy, :pick)
    expect c.cast() == ["di", "bo", "ed"]
  })
}

test "nobody passes another member's step, or one that's been taken" {
  play(() => {
    c = circle()
    c.start()
    expect c.pass(c.di, :offer) fails e and e.message == "That isn't your step."
    c.ann.send(Server.steps.offer(1, five_cards(), ""))
    expect c.pass(c.ann, :offer) fails e and e.message == "That step has already been taken."
  })
}

test "a host passes for someone only after three days, and then has to wait again" with test_tabs {
  play(() => {
    c = circle()
    c.start()
    wait(48h)
    c.ann.send(Server.steps.offer(1, five_cards(), ""))
    wait(71h + 59m)
    expect c.pass(c.host, :cut) fails e and e.message.contains("three days")
    expect not c.board().turns.any(turn => turn.may_pass)

    wait(1m)
    expect c.pass(c.host, :pick) fails e and e.message.contains("three days")
    expect c.pass(c.di, :cut) fails e and e.kind is :forbidden
    office = c.host.open_tab("/")
    office.click("Pass for bo")
    office.click("Pass it on")
    expect office.texts(css(".passed")) == ["Host passed for bo"] and c.cast()[1] == "di"
    expect c.pass(c.host, :cut) fails e and e.message.contains("three days")
  })
}

test "a host passes at once for someone who has been removed, but not for one on a break" {
  play(() => {
    c = circle()
    c.start()
    c.host.send(Server.people.set_break(id_of(c.host, "ann"), true))
    expect c.pass(c.host, :offer) fails e and e.kind is :forbidden
    c.host.send(Server.people.remove(id_of(c.host, "cy")))
    c.pass(c.host, :pick)
    expect c.cast() == ["ann", "bo", "di"]
    c.ann.send(Server.steps.offer(1, five_cards(), ""))
  })
}

test "a member's offer races a host's pass, and just one of them happens" {
  play(() => {
    c = circle()
    c.start()
    move_clock(72h)
    passing = Server.steps.pass(1, :offer, id_of(c.host, "ann"))
    replies =
      race(c.ann.new_call(Server.steps.offer(1, five_cards(), "")), c.host.new_call(passing))
    has_offered = replies[0].status() == 200
    expect has_offered != (replies[1].status() == 200)
    expect (c.board().offered.size, c.cast()[0]) == if has_offered { (5, "ann") } else { (0, "di") }
    expect c.host.send(passing) fails e and e.message.contains("already been")
  })
}

test "of two members who pass at once, just one reaches the only member who is free" {
  play(() => {
    c = circle()
    c.start()
    replies = race(
      c.bo.new_call(Server.steps.pass(1, :cut, id_of(c.host, "bo"))),
      c.cy.new_call(Server.steps.pass(1, :pick, id_of(c.host, "cy"))),
    )

    saved = replies.find_where(reply => reply.status() == 200) else panic("neither was saved")
    expect replies[1 - saved].contains("Nobody else is free")
    expect c.cast().join(" ") == ["ann di cy", "ann bo di"][saved]
  })
}

test "a round that's called off takes no more steps, and leaves its month free" with test_tabs {
  play(() => {
    c = circle()
    c.start()
    c.ann.send(Server.steps.offer(1, five_cards(), ""))
    expect not c.bo.open_tab("/").is_visible("Call off the round")
    expect c.bo.send(Server.hosting.call_off(1, :cut)) fails e and e.kind is :forbidden
    expect c.host.send(Server.hosting.call_off(1, :offer)) fails e
      and e.message.contains("moved on")

    office = c.host.open_tab("/")
    office.click("Call off the round")
    office.click("Call it off")
    expect office.is_visible("Called off: March 2027")
    expect c.bo.send(Server.steps.cut(1, [0, 1, 2], "")) fails e
      and e.message == "This round has been called off."
    expect c.pass(c.bo, :cut) fails e and e.message == "This round is over."

    // Ann's offer counts, and the others are where they were.
    office.click("Start March's round")
    expect c.cast() == ["bo", "cy", "di"]
  })
}

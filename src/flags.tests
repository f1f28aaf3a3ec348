// What the server does with a flag in its own round, by direct calls.
import test_tabs
import server/scenarios { TestClient, anonymous, checkpoint, kill, move_clock, start, wait }
import ../share/step { Step }
import ../share/stuck { stuck_message }
import ./account
import ./hosting
import ./main { play }
import ./people
import ./round { Flag }
import ./rounds
import ./scene {
  Circle, after_the_offer, circle, five_cards, flag, id_of, mailed, newcomer, newest_mail, race,
  signed_in, tagged,
}
import ./steps
import ./themes
import ./turns

with scenarios

fn flags_left(member: TestClient) -> Int? { member.send(Server.rounds.latest())?.flags_left }

test "a prompt in the running can be flagged, and is then neither kept nor picked" {
  play(() => {
    c = after_the_offer()
    flag(c.di, 4)
    expect c.bo.send(Server.steps.cut(1, [0, 1, 4], "")) fails e
      and e.message
        == "“Sworn in” has been flagged, so it can't be kept in place of one that hasn't."
    c.bo.send(Server.steps.cut(1, [0, 1, 2], ""))
    expect flag(c.di, 3) fails e and e.message == "That prompt is no longer in the running."
    flag(c.di, 0)
    expect c.cy.send(Server.steps.pick(1, 0, "")) fails e
      and e.message == "“Snowed in” has been flagged, so it can't be picked."
    c.cy.send(Server.steps.pick(1, 1, ""))
    expect flag(c.host, each(1, 2)) fails e
      and e.message == "The winner has been picked, so it's too late to flag."

    kill()
    start([])
    expect c.board().offered == five_cards()
    expect c.board().flags
      == [Flag { position: 4, theme: "spiders" }, Flag { position: 0, theme: "spiders" }]
  })
}

test "a flag names a theme that the round rules out, and shows in the round's spelling" {
  play(() => {
    c = after_the_offer()
    c.di.send(Server.themes.add("angst"))
    expect flag(c.di, 0, named: each("angst", "spider", "fluff")) fails e
      and e.message == "Name one of the themes that this round rules out."
    flag(c.di, 0, named: "Non Con")
    expect c.board().flags == [Flag { position: 0, theme: "non-con" }]
  })
}

test "a flag names one theme, in which a comma is refused and a line break is just a gap" {
  play(() => {
    c = after_the_offer()
    with_a_comma =
      c.di.post("/_calls/flags/add", `{"number":1,"position":0,"named":"spiders, non-con"}`)
    expect with_a_comma.status() == 400
      and with_a_comma.contains("Enter a theme of up to 40 characters.")
    expect flag(c.di, 0, named: "spiders\nnon-con") fails e
      and e.message == "Name one of the themes that this round rules out."
    flag(c.di, 0, named: "non\ncon")
    expect c.board().flags == [Flag { position: 0, theme: "non-con" }] and flags_left(c.di) == 1
  })
}

test "a flag doesn't show which of two members' spellings it was sent in" {
  play(() => {
    c = circle()
    c.bo.send(Server.themes.add("non con"))
    c.di.send(Server.themes.add("non-con"))
    c.start()
    c.ann.send(Server.steps.offer(1, five_cards(), ""))
    flag(c.di, 0, named: "non-con")
    expect c.board().flags.map(it => it.theme) == c.board().ruled_out
  })
}

test "there's no flagging if nothing was ruled out" {
  play(() => {
    c = circle()
    c.start()
    c.ann.send(Server.steps.offer(1, five_cards(), ""))
    expect flag(c.di, 0) fails e and e.kind is :invalid
    expect flags_left(c.di) is none
  })
}

test "a member has two flags a round, which a refusal doesn't use and a return doesn't give back" {
  play(() => {
    c = after_the_offer()
    flag(c.di, 0)
    expect flag(each(c.di, c.bo), 0, named: "non-con") fails e
      and e.message == "That prompt has already been flagged."
    expect flags_left(c.di) == 1 and flags_left(c.bo) == 2
    flag(c.di, 1)
    expect flag(c.di, 2) fails e and e.message == "You've used both of your flags in this round."

    c.host.send(Server.people.remove(id_of(c.host, "di")))
    c.host.send(Server.people.let_in(id_of(c.host, "di")))
    di = signed_in("di")
    expect flag(di, 2) fails e and e.message == "You've used both of your flags in this round."

    c.host.send(Server.hosting.call_off(1, :cut))
    expect flag(each(di, c.host, c.ann), 2) fails e
      and e.message == "This round has been called off."
    c.start()
    expect flag(di, 0, number: 2) fails e and e.message == "Nothing has been offered yet."
    c.bo.send(Server.steps.offer(2, ["F", "G", "H", "I", "J"].map(text => tagged(text)), ""))
    expect flags_left(di) == 2
    for position in [Position(0), Position(1)] { flag(di, position, number: 2) }
  })
}

test "any member can flag, whatever their step or their list, and nobody else can" {
  play(() => {
    (c, mal) = (after_the_offer(), newcomer("mal"))
    c.host.send(Server.people.remove(id_of(c.host, "di")))
    expect flag(mal, 0) fails e and e.kind is :forbidden
    expect flag(each(c.di, anonymous()), 0) fails e and e.kind is :signed_out
    for i, member in [copy c.host, copy c.ann, copy c.bo, copy c.cy] { flag(member, Position(i)) }
    expect c.board().flags.size == 4
  })
}

// Di flags the first two and the host the third, so Bo has to keep one of those.
fn after_three_flags() -> Circle {
  c = after_the_offer()
  flag(c.di, 0)
  flag(c.di, 1)
  flag(c.host, 2)
  expect c.bo.send(Server.steps.cut(1, [0, 1, 3], "")) fails e and e.message.contains("flagged")
  c.bo.send(Server.steps.cut(1, [0, 3, 4], ""))
  c
}

test "if fewer than three are unflagged, the cut keeps them all, and only they can be picked" {
  play(() => {
    c = after_three_flags()
    expect c.cy.send(Server.steps.pick(1, each(0, 1, 2), "")) fails e and e.kind is :invalid
    c.cy.send(Server.steps.pick(1, each(3, 4), ""))
  })
}

test "if all three are flagged, the host is mailed and calls it off, and the picker keeps her place" {
  play(() => {
    c = after_three_flags()
    move_clock(72h)
    line = c.cy.send(Server.turns.coming())
    since = checkpoint()
    flag(c.ann, 3)
    expect mailed(since).is_empty() and not c.board().is_stuck
    expect c.cy.send(Server.turns.coming()) == line
    flag(c.ann, 4)
    expect c.board().is_stuck
    once_stuck = c.cy.send(Server.turns.coming())

    expect c.cy.send(Server.steps.pick(1, 3, "")) fails e and e.message == stuck_message
    for caller in [copy c.cy, copy c.host] {
      expect caller.send(Server.steps.pass(1, :pick, id_of(c.host, "cy"))) fails e
        and e.message == stuck_message
    }

    expect flag(c.bo, 4) fails _
    expect mailed(since) == ["host"] and newest_mail(since, "host").starts_with(stuck_message)

    c.host.send(Server.hosting.call_off(1, :pick))
    expect c.cy.send(Server.turns.coming()) == once_stuck
    had = c.cy.send(Server.turns.past())
      .map(it => [it.offer, it.cut, it.pick].count(month => month is not none))
    expect had.sum() == 2
    c.start()
    expect c.cast() == ["cy", "di", "bo"]
  })
}

test "if all five are flagged, each host who wants mail is told, and no step moves" {
  play(() => {
    c = after_the_offer()
    for name in ["ann", "di"] {
      c.host.send(Server.people.set_role(id_of(c.host, name), :host))
    }

    (ann, di) = (signed_in("ann"), signed_in("di"))
    ann.send(Server.account.set_wants_mail(false))
    for i, member in [copy c.bo, copy c.bo, copy c.cy, copy di] { flag(member, Position(i)) }
    wait(1m)
    since = checkpoint()
    flag(di, 4)
    expect mailed(since) == ["host", "di"]

    expect c.bo.send(Server.steps.cut(1, [0, 1, 2], "")) fails e and e.message == stuck_message
    c.host.send(Server.people.remove(id_of(c.host, "cy")))
    for (caller, step, name) in [(copy c.bo, Step.cut, "bo"), (copy c.host, Step.pick, "cy")] {
      expect caller.send(Server.steps.pass(1, step, id_of(c.host, name))) fails e
        and e.message == stuck_message
    }
  })
}

test "of a pick and a flag on the same prompt at once, just one succeeds and the other is told why" {
  play(() => {
    c = after_the_offer()
    c.bo.send(Server.steps.cut(1, [0, 1, 3], ""))
    replies = race(
      c.cy.new_call(Server.steps.pick(1, 0, "")),
      c.di.new_call(Server.flags.add(1, 0, "spiders")),
    )

    saved = replies.find_where(reply => reply.status() == 200) else panic("neither was saved")
    expect replies[1 - saved].contains(
      ["too late to flag", "flagged, so it can't be picked"][saved]
    )
    expect (c.board().winner is none) == (saved == 1) and c.board().flags.size == saved
  })
}

test "a cut that races a flag only keeps that prompt if the cut came first" {
  play(() => {
    c = after_the_offer()
    replies = race(
      c.bo.new_call(Server.steps.cut(1, [0, 1, 2], "")),
      c.di.new_call(Server.flags.add(1, 2, "spiders")),
    )

    expect replies[1].status() == 200
    expect replies[0].status() == 200 or replies[0].contains("can't be kept")
    expect c.board().unflagged == if replies[0].status() == 200 { [0, 1] } else { [0, 1, 3, 4] }
  })
}

// What the host, Ann and Bo are shown and mailed, once this member has flagged the last prompt and
// the other three have flagged the rest. The host's flag is the one that leaves none.
fn seen_by_others(is_di: Bool) -> List<Text> {
  var seen = List<Text>()
  play(() => {
    c = after_the_offer()
    wait(1m)
    since = checkpoint()
    flag(if is_di { c.di } else { c.cy }, 4)
    for i, member in [copy c.ann, copy c.ann, copy c.bo, copy c.host] { flag(member, Position(i)) }
    seen.extend(mailed(since) + [newest_mail(since, "host")])
    for member in [copy c.host, copy c.ann, copy c.bo] {
      tab = member.open_tab("/")
      for path in ["/", "/turns", "/archive", "/archive/1", "/people"] {
        tab.visit(path)
        seen.push(tab.screen())
      }
    }
  })

  seen
}

test "the others' screens and mail are the same whoever flags" with test_tabs {
  seen = seen_by_others(true)
  expect seen == seen_by_others(false) and seen.any(it => it.contains("Flagged: spiders"))
}

test "of two members who flag one prompt at once, just one uses a flag" {
  play(() => {
    c = after_the_offer()
    replies = race(
      c.di.new_call(Server.flags.add(1, 0, "spiders")),
      c.cy.new_call(Server.flags.add(1, 0, "non-con")),
    )

    saved = replies.find_where(reply => reply.status() == 200) else panic("neither was saved")
    expect replies[1 - saved].contains("already been flagged") and c.board().flags.size == 1
    expect flags_left(c.di) == 1 + saved and flags_left(c.cy) == 2 - saved
  })
}

test "a member's last flag can't be used from two devices at once" {
  play(() => {
    c = after_the_offer()
    flag(c.di, 0)
    replies = race(
      c.di.new_call(Server.flags.add(1, 1, "spiders")),
      c.di.new_call(Server.flags.add(1, 2, "spiders")),
    )

    expect replies.map(reply => reply.status()).sorted() == [200, 400]
    expect c.board().flags.size == 2
  })
}

test "a flag that's sent again after a crash or a failing disk is used once" {
  play(() => {
    c = after_the_offer()
    same_call = c.di.with_header("idempotency-key", "the-flag")
    _ = simulate(() => same_call.post_call(Server.flags.add(1, 0, "spiders")))
    flag(same_call, 0)
    expect c.board().flags.size == 1 and flags_left(c.di) == 1
  })
}

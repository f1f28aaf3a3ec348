// Offering, cutting and picking, by direct calls. rounds.tests takes the same steps on the page.
import server/scenarios { anonymous, kill, start }
import ./main { play }
import ./scene { circle, five_cards, five_with, newcomer, race, tagged }
import ./themes

with scenarios

test "three members narrow five prompts to one, and it lasts through a restart" {
  play(() => {
    c = circle()
    c.start()
    c.ann.send(Server.steps.offer(1, five_cards(), "All wintry."))
    c.bo.send(Server.steps.cut(1, [4, 0, 3], ""))
    c.cy.send(Server.steps.pick(1, 3, "It had to be."))
    kill()
    start([])
    board = c.board()
    expect board.offered == five_cards() and board.kept == [0, 3, 4] and board.winner == 3
    expect board.turns.map(turn => turn.note) == ["All wintry.", "", "It had to be."]
    expect board.due is none
  })
}

test "nobody else can take a step, whether a host, a member or a stranger" {
  play(() => {
    (c, mal) = (circle(), newcomer("mal"))
    c.start()
    calls = [
      Server.steps.offer(1, five_cards(), ""),
      Server.steps.cut(1, [0, 1, 2], ""),
      Server.steps.pick(1, 0, ""),
    ]
    (members, names) =
      ([copy c.ann, copy c.bo, copy c.cy, copy c.di, copy c.host], ["ann", "bo", "cy"])
    for step, call in calls {
      for other, member in members {
        if other == step { continue }
        expect member.send(call) fails e and e.message.starts_with("It's up to {names[step]} to ")
      }

      expect mal.send(call) fails e and e.kind is :forbidden
      expect anonymous().send(call) fails e and e.kind is :signed_out
      members[step].send(call)
    }
  })
}

test "a step can't be taken early, twice, or in another round" {
  play(() => {
    c = circle()
    c.start()
    expect c.bo.send(Server.steps.cut(1, [0, 1, 2], "")) fails e
      and e.message == "The step before yours hasn't been taken yet."
    c.ann.send(Server.steps.offer(1, five_cards(), ""))
    expect c.cy.send(Server.steps.pick(1, 0, "")) fails e and e.kind is :invalid
    expect c.ann.send(Server.steps.offer(1, five_cards(), "Again")) fails e
      and e.message == "You've already taken that step, and it can't be changed."
    expect c.bo.send(Server.steps.cut(each(0, 2, -1), [0, 1, 2], "")) fails e
      and e.kind is :not_found
  })
}

test "an offer goes by the lists as they were when the round began" {
  play(() => {
    c = circle()
    c.di.send(Server.themes.add("Time Loop"))
    c.start()
    c.di.send(Server.themes.remove("time loop"))
    c.di.send(Server.themes.add("heist"))

    var cards = five_cards()
    cards[2] = tagged("Tuesday again", "TIME-LOOP")
    expect c.ann.send(Server.steps.offer(1, cards, "")) fails e
      and e.message == "“Tuesday again” has a theme that someone won't write: time-loop."

    cards[2] = tagged("One last job", "heist")
    c.ann.send(Server.steps.offer(1, cards, ""))
  })
}

test "a tag that's sent with commas is offered as several, and each can rule it out" {
  play(() => {
    c = circle()
    c.di.send(Server.themes.add("non-con"))
    c.start()
    expect c.ann.send(Server.steps.offer(1, five_with("angst, non-con"), "")) fails e
      and e.message == "“Low tide” has a theme that someone won't write: non-con."
    c.ann.send(Server.steps.offer(1, five_with("angst, fluff"), ""))
    expect c.board().offered[4].themes == ["angst", "fluff"]
  })
}

test "of two picks that are sent at once, one wins and the other is told" {
  play(() => {
    c = circle()
    c.start()
    c.ann.send(Server.steps.offer(1, five_cards(), ""))
    c.bo.send(Server.steps.cut(1, [0, 1, 2], ""))
    replies =
      race(c.cy.new_call(Server.steps.pick(1, 0, "")), c.cy.new_call(Server.steps.pick(1, 1, "")))

    saved = c.board().winner else panic("neither was saved")
    expect replies[saved].status() == 200 and replies[1 - saved].contains("already taken")
  })
}

test "a cut that's sent again after a crash or a failing disk is saved once" {
  play(() => {
    c = circle()
    c.start()
    c.ann.send(Server.steps.offer(1, five_cards(), ""))
    same_call = c.bo.with_header("idempotency-key", "the-cut")
    _ = simulate(() => same_call.post_call(Server.steps.cut(1, [1, 2, 3], "")))
    same_call.send(Server.steps.cut(1, [1, 2, 3], ""))
    expect c.board().kept == [1, 2, 3] and c.board().due == :pick
  })
}

test "a theme that's an emoji rules out a prompt, whatever the punctuation round it" {
  play(() => {
    c = circle()
    c.di.send(Server.themes.add("🕷!!"))
    c.start()
    expect c.ann.send(Server.steps.offer(1, five_with("🕷"), "")) fails e
      and e.message.ends_with("won't write: 🕷.")
  })
}

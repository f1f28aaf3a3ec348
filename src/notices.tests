import test_tabs
import server/scenarios { checkpoint, wait }
import ./main { play }
import ./people
import ./person { Person }
import ./round { first_of_march, march, offered, with_flags }
import ./scene { circle, five_cards, id_of, mailed, newest_mail }
import ./steps

with scenarios

test "each member is mailed when their step is due, and not before" {
  play(() => {
    c = circle()
    since = checkpoint()
    c.start()
    expect mailed(since) == ["ann"]
    expect newest_mail(since, "ann").contains("waiting for you to offer five prompts")
    expect newest_mail(since, "ann").contains("https://app.example/archive/1")

    c.cy.send(Server.steps.pass(1, :pick, id_of(c.host, "cy")))
    expect mailed(since) == ["ann"]
    c.ann.send(Server.steps.offer(1, five_cards(), ""))
    expect mailed(since) == ["ann", "bo"]
    c.bo.send(Server.steps.cut(1, [0, 1, 2], ""))
    expect mailed(since) == ["ann", "bo", "di"]
  })
}

test "whoever is passed the step that's due is mailed" {
  play(() => {
    c = circle()
    c.start()
    wait(1m)
    since = checkpoint()
    c.ann.send(Server.steps.pass(1, :offer, id_of(c.host, "ann")))
    expect mailed(since) == ["di"]
  })
}

test "the winner is mailed to all but those who have left or have turned mail off" with test_tabs {
  play(() => {
    c = circle()
    c.ann.open_tab("/account").click("Email me about rounds")
    c.host.send(Server.people.remove(id_of(c.host, "di")))
    c.start()
    c.ann.send(Server.steps.offer(1, five_cards(), ""))
    c.bo.send(Server.steps.cut(1, [0, 1, 2], ""))
    wait(1m)
    since = checkpoint()
    c.cy.send(Server.steps.pick(1, 1, ""))
    expect mailed(since) == ["host", "bo", "cy"]
    expect newest_mail(since, "bo").starts_with("cy picked this one:\n\nLocked out\n")
  })
}

test "a mail that has been held up is dropped if the turn has moved on" {
  var db = state.empty_state()
  db.people.put("ann", Person { name: "Ann", standing: :active, joined: Moment.epoch() })
  notice = Notice { kind: :your_turn, number: 1, to: "ann" }
  db.rounds.put(1, march())
  expect words(db, notice, first_of_march()) is not none
  db.rounds.put(1, each(offered(), Round { ..march(), called_off: Moment.epoch() }))
  expect words(db, notice, first_of_march()) is none
}

test "a stuck round's mail asks nobody to take a step, and is dropped once it's called off" {
  var db = state.empty_state()
  db.people.put("bo", Person { name: "Bo", standing: :active, joined: Moment.epoch() })
  (notice, stuck) =
    (Notice { kind: :stuck, number: 1, to: "bo" }, with_flags(offered(), [0, 1, 2, 3, 4]))
  db.rounds.put(1, stuck)
  expect words(db, notice, first_of_march()) is not none
    and words(db, Notice { ..notice, kind: :your_turn }, first_of_march()) is none
  db.rounds.put(1, Round { ..stuck, called_off: Moment.epoch() })
  expect words(db, notice, first_of_march()) is none
}

test "a mail about the reading time is dropped if it's held up until that's over" {
  var db = state.empty_state()
  db.people.put("di", Person { name: "Di", standing: :active, joined: Moment.epoch() })
  (notice, end) = (Notice { kind: :reading, number: 1, to: "di" }, first_of_march() + 24h)
  db.rounds.put(1, Round { ..offered(), reading: :one_day })
  expect words(db, notice, end - 1ms) is not none and words(db, notice, end) is none
  db.rounds.put(1, Round { ..offered(), reading: :one_day, called_off: first_of_march() })
  expect words(db, notice, first_of_march()) is none
}

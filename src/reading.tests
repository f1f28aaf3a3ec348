// The time that a round gives its members to read the five.
import test_tabs { css }
import server/scenarios { TestClient, becomes_true, checkpoint, kill, move_clock, start, wait }
import ../share/reading_time { ReadingTime }
import ./account
import ./flags
import ./hosting
import ./main { play }
import ./people
import ./scene {
  Circle, after_the_offer, circle, confirm, five_cards, flag, id_of, mailed, month, newcomer,
  newest_mail, note_label, race,
}
import ./steps

with scenarios

fn cut(c: Circle) { c.bo.send(Server.steps.cut(1, [0, 1, 2], "")) }

fn pick(member: TestClient) { member.send(Server.steps.pick(1, 1, "")) }

test "the pick is refused until the reading time is over, though the cut and flags aren't" {
  play(() => {
    (reading, length) = each((ReadingTime.one_day, 24h), (ReadingTime.two_days, 48h))
    c = after_the_offer(reading: reading)
    expect c.board().reading_ends == c.board().turns[0].taken.map(at => at + length)
    wait(1h)
    cut(c)
    kill()
    start([])
    wait(length - 1h - 1m)
    expect pick(c.cy) fails e
      and e.message == "The pick has to wait until the reading time is over."
    wait(1m)
    flag(c.di, 0)
    pick(c.cy)
  })
}

test "the reading time runs from the offer, however late that is" {
  play(() => {
    c = circle()
    c.host.send(Server.hosting.start(month(3), reading: :one_day))
    move_clock(30h)
    expect c.board().reading_ends is none
    c.ann.send(Server.steps.offer(1, five_cards(), ""))
    cut(c)
    expect pick(c.cy) fails e and e.message.contains("reading time")
  })
}

test "a round has no reading time if the host chose none, or didn't choose" {
  play(() => {
    c = circle()
    c.host.send(
      each(Server.hosting.start(month(3), reading: :no_wait), Server.hosting.start(month(3)))
    )
    c.finish()
    expect c.board().reading_ends is none
  })
}

test "the picker's three days begin when she can pick" {
  play(() => {
    c = after_the_offer(reading: :one_day)

    // From 5 March at 09:00, or from 6 March at 12:00.
    (cut_after, overdue_after) = each((1h, 96h), (51h, 123h))
    move_clock(cut_after)
    cut(c)
    move_clock(overdue_after - cut_after - 1m)
    expect c.pass(c.host, :pick) fails e and e.message.contains("three days")
    move_clock(1m)
    c.pass(c.host, :pick)
    pick(c.di)
  })
}

test "the pick can be passed during the reading time, and its new holder waits too" {
  play(() => {
    c = after_the_offer(reading: :one_day)
    cut(c)
    if each(false, true) {
      c.host.send(Server.people.remove(id_of(c.host, "cy")))
      c.pass(c.host, :pick)
    } else {
      c.pass(c.cy, :pick)
    }

    expect pick(c.di) fails e and e.message.contains("reading time")
    move_clock(96h - 1m)
    expect not c.board().turns[2].may_pass
    move_clock(1m)
    expect c.board().turns[2].may_pass
    pick(c.di)
  })
}

test "as it begins, all but the offerer and the cutter are told how long they have, and no more" {
  play(() => {
    (c, _) = (circle(), newcomer("mal"))
    (reading, words) = each(
      (
        ReadingTime.one_day,
        "You have 24 hours to read them before one can be picked, until 2 March at 09:01 UTC.",
      ),
      (
        ReadingTime.two_days,
        "You have 48 hours to read them before one can be picked, until 3 March at 09:01 UTC.",
      ),
    )

    c.host.send(Server.hosting.start(month(3), reading: reading))
    wait(1m)
    since = checkpoint()
    c.ann.send(Server.steps.offer(1, five_cards(), "All wintry."))
    expect mailed(since) == ["host", "bo", "cy", "di"]
    expect since.outgoing_calls("MAIL mal@example.com").is_empty()
    expect newest_mail(since, "bo").starts_with("The circle is waiting for you to cut")
    for name in ["host", "cy", "di"] {
      mail = newest_mail(since, name)
      expect mail.contains(words) and mail.contains("https://app.example/archive/1")
      expect not five_cards().any(card => mail.contains(card.text)) and not mail.contains("wintry")
    }
  })
}

test "the picker is mailed once, when the reading time ends, even after a restart" {
  play(() => {
    c = after_the_offer(reading: :one_day)
    wait(1h)
    since = checkpoint()
    cut(c)
    kill()
    start([])
    wait(23h - 2m)
    expect mailed(since).is_empty()
    expect mailed(since) == ["cy"] and newest_mail(since, "cy").contains("to pick the winner")
    wait(24h)
    expect mailed(since) == ["cy"]
  })
}

test "a reading time that ends while the server is down is noticed when it's back" {
  play(() => {
    c = after_the_offer(reading: :one_day)
    cut(c)
    wait(1m)
    since = checkpoint()
    kill()
    wait(25h)
    start([])
    expect mailed(since) == ["cy"]
  })
}

test "if the cut comes after the reading time, the picker is mailed then, and can pick at once" {
  play(() => {
    c = after_the_offer(reading: :one_day)
    wait(1m)
    since = checkpoint()
    wait(51h)
    expect mailed(since).is_empty()
    cut(c)
    expect mailed(since) == ["cy"]
    pick(c.cy)
  })
}

test "a cut that comes just as the reading time ends gets the picker one mail" {
  play(() => {
    c = after_the_offer(reading: :one_day)
    wait(1m)
    since = checkpoint()
    move_clock(24h - 1m + each(-1s, -50ms, 0ms, 50ms))
    _ = race(
      c.bo.new_call(Server.steps.cut(1, [0, 1, 2], "")),
      c.di.new_call(Server.flags.add(1, 4, "spiders")),
    )

    expect mailed(since) == ["cy"]
  })
}

test "the turn's mail goes to whoever holds the pick as the reading time ends, if they can pick" {
  play(() => {
    c = after_the_offer(reading: :one_day)
    cut(c)
    wait(1m)
    since = checkpoint()
    expected: List<Text> = match each("passed", "called off", "stuck") {
      "passed" => {
        c.pass(c.cy, :pick)
        expect mailed(since).is_empty()
        ["di"]
      }
      "called off" => {
        c.host.send(Server.hosting.call_off(1, :pick))
        []
      }
      else => {
        flag(c.ann, 0)
        flag(c.bo, 1)
        flag(c.di, 2)
        ["host"]
      }
    }

    wait(24h)
    expect mailed(since) == expected
  })
}

test "a member who has turned mail off, or has been removed, gets none of it" {
  play(() => {
    c = circle()
    c.cy.send(Server.account.set_wants_mail(false))
    c.host.send(Server.people.remove(id_of(c.host, "di")))
    since = checkpoint()
    c.host.send(Server.hosting.start(month(3), reading: :one_day))
    wait(1m)
    c.ann.send(Server.steps.offer(1, five_cards(), ""))
    wait(1m)
    cut(c)
    wait(24h)
    expect mailed(since) == ["host", "ann", "bo"]
  })
}

test "the page suggests 24 hours, and a host can choose otherwise" with test_tabs {
  play(() => {
    c = circle()
    office = c.host.open_tab("/")
    (choice, shown) = each<(Text?, List<Text>)>(
      (none, ["There will be 24 hours to read the five before one can be picked."]),
      ("48 hours", ["There will be 48 hours to read the five before one can be picked."]),
      ("None", []),
    )

    if choice is some(title) { office.type(css("select"), title) }
    office.click("Start March's round")
    expect c.di.open_tab("/").texts(css(".reading")) == shown
  })
}

test "everyone sees when it ends, and the picker's open screen then lets her pick" with test_tabs {
  play(() => {
    c = after_the_offer(reading: :one_day)
    cut(c)
    wait(24h - 1m)
    (cy, di) = (c.cy.open_tab("/"), c.di.open_tab("/"))
    for tab in [cy, di] {
      expect tab.is_visible("The reading time ends on Mar 2, 2027, 9:00 AM.")
    }

    expect di.is_visible("cy can pick once the reading time is over.")
    expect cy.is_visible("You will pick one") and cy.is_visible("Pass this time")
    cy.click("Choose Locked out")
    cy.type(note_label, "Worth the wait.")
    expect cy.is_disabled("Pick this one") and cy.is_visible("The reading time isn't over yet.")

    expect becomes_true(75s, () => cy.is_visible("Your turn to pick one"))
    expect cy.is_visible("The reading time ended on Mar 2, 2027, 9:00 AM.")
    confirm(cy, "Pick this one")
    expect c.board().winner == 1 and c.board().turns[2].note == "Worth the wait."
  })
}

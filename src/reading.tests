// The time that a round gives its members to read the five.
import server/scenarios { TestClient, kill, move_clock, start, wait }
import ../share/reading_time { ReadingTime }
import ./flags { flag }
import ./hosting
import ./main { play }
import ./people { id_of }
import ./scene { Circle, circle, five_cards, month }
import ./steps
import ./themes

with scenarios

// Ann offers just after 09:00 on 1 March.
fn offered_with(reading: ReadingTime) -> Circle {
  c = circle()
  c.di.send(Server.themes.add("spiders"))
  c.host.send(Server.hosting.start(month(3), reading: reading))
  c.ann.send(Server.steps.offer(1, five_cards(), ""))
  c
}

fn cut(c: Circle) { c.bo.send(Server.steps.cut(1, [0, 1, 2], "")) }

fn pick(member: TestClient) { member.send(Server.steps.pick(1, 1, "")) }

fn pass_the_pick(c: Circle, caller: TestClient) {
  caller.send(Server.steps.pass(1, :pick, id_of(c.host, "cy")))
}

test "the pick is refused until the reading time is over, though the cut and flags aren't" {
  play(() => {
    (reading, length) = each((ReadingTime.one_day, 24h), (ReadingTime.two_days, 48h))
    c = offered_with(reading)
    expect c.board().reading_ends == c.board().turns[0].taken.map(at => at + length)
    wait(1h)
    cut(c)
    kill()
    start([])
    wait(length - 1h - 1m)
    expect pick(c.cy) fails e
      and e.message == "The pick has to wait until the reading time is over."
    wait(1m)
    flag(c.di, 0)
    pick(c.cy)
  })
}

test "the reading time runs from the offer, however late that is" {
  play(() => {
    c = circle()
    c.host.send(Server.hosting.start(month(3), reading: :one_day))
    move_clock(30h)
    expect c.board().reading_ends is none
    c.ann.send(Server.steps.offer(1, five_cards(), ""))
    cut(c)
    expect pick(c.cy) fails e and e.message.contains("reading time")
  })
}

test "a round has no reading time if the host chose none, or didn't choose" {
  play(() => {
    c = circle()
    c.host.send(
      each(Server.hosting.start(month(3), reading: :no_wait), Server.hosting.start(month(3)))
    )
    c.finish()
    expect c.board().reading_ends is none
  })
}

test "the picker's three days begin when she can pick" {
  play(() => {
    c = offered_with(:one_day)

    // From 5 March at 09:00, or from 6 March at 12:00.
    (cut_after, overdue_after) = each((1h, 96h), (51h, 123h))
    move_clock(cut_after)
    cut(c)
    move_clock(overdue_after - cut_after - 1m)
    expect pass_the_pick(c, c.host) fails e and e.message.contains("three days")
    move_clock(1m)
    pass_the_pick(c, c.host)
    pick(c.di)
  })
}

test "the pick can be passed during the reading time, and its new holder waits too" {
  play(() => {
    c = offered_with(:one_day)
    cut(c)
    if each(false, true) {
      c.host.send(Server.people.remove(id_of(c.host, "cy")))
      pass_the_pick(c, c.host)
    } else {
      pass_the_pick(c, c.cy)
    }

    expect pick(c.di) fails e and e.message.contains("reading time")
    move_clock(96h - 1m)
    expect not c.board().turns[2].may_pass
    move_clock(1m)
    expect c.board().turns[2].may_pass
    pick(c.di)
  })
}

// The circle that most scenes begin with.
import tasks
import time { YearMonth }
import server/scenarios { Call, Reply, TestClient, set_disk_fault, wait }
import ./account { joined, signed_in }
import ./hosting
import ./notebook { tagged }
import ./prompt { Card }
import ./round { Position }
import ./rounds { Board }
import ./steps

// The host joined first and is on a break, so the first round's steps go to Ann, Bo and Cy.
pub data Circle {
  host: TestClient,
  ann: TestClient,
  bo: TestClient,
  cy: TestClient,
  di: TestClient,
}

pub fn circle() -> Circle {
  host = signed_in("host")
  host.send(Server.account.set_break(true))
  Circle { host, ann: joined("ann"), bo: joined("bo"), cy: joined("cy"), di: joined("di") }
}

// Scenes begin on 1 March 2027.
pub fn month(number: Int) -> YearMonth {
  YearMonth { year: 2027, month: 1 }.plus_months(number - 1) else never
}

pub fn Circle.start(self, month_number: Int = 3) {
  @host.send(Server.hosting.start(month(month_number)))
}

pub fn Circle.board(self) -> Board { @host.send(Server.rounds.latest()) else panic("no round") }

// Who has each step of the latest round.
pub fn Circle.cast(self) -> List<Text> { @board().turns.map(turn => turn.name) }

// Has the latest round's cast take all three steps.
pub fn Circle.finish(self, winner: Position = 0) {
  (number, cast) = (@board().number, @cast())
  kept = [winner, Position((winner + 1) % 5), Position((winner + 2) % 5)]
  @named(cast[0]).send(Server.steps.offer(number, five_cards(), ""))
  @named(cast[1]).send(Server.steps.cut(number, kept, ""))
  @named(cast[2]).send(Server.steps.pick(number, winner, ""))
}

fn Circle.named(self, name: Str) -> TestClient {
  match name {
    "ann" => @ann
    "bo" => @bo
    "cy" => @cy
    "di" => @di
    else => @host
  }
}

pub fn five_cards() -> List<Card> {
  ["Snowed in", "Locked out", "Left behind", "Found out", "Sworn in"].map(text => tagged(text))
}

// The last of the five has this tag, and the others have "fluff".
pub fn five_with(tag: Str) -> List<Card> { five_cards()[..4] + [tagged("Low tide", tag)] }

// Sends two calls at about the same time, and returns their replies. A simulation of a whole server
// tries few orders, so this also has each call arrive while the other is being saved, and after.
pub fn race(first: Call, second: Call) -> List<Reply> {
  delays = each([0ms, 0ms], [0ms, 20ms], [20ms, 0ms], [0ms, 500ms], [500ms, 0ms])
  calls = [copy first, copy second]
  set_disk_fault(:slow(100ms))
  replies = simulate(only: [], () => tasks.map_index(2, i => {
    wait(delays[i])
    calls[i].send()
  }))

  set_disk_fault(:ok)
  replies
}

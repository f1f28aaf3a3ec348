import calls { Edit }
import server/access_test { Customer }
import server/scenarios { TestClient, anonymous }
import server/two_worlds
import ./account { joined, newcomer, signed_in }
import ./main { play }
import ./notebook { tagged }
import ./people { id_of }
import ./scene { five_cards }
import ./stories { Details }
import ./story { Title }
import ./themes
import ./hosting
import ./rounds
import ./steps

// This fails if a member can see or change what's another's, or use what's only for hosts, or if a
// newcomer can use anything. It finds each export by itself.
test "each route keeps users apart" with scenarios {
  set_time_limit(5m)
  access_test.run(play, set_up_users, [
    :shared("/_calls/account/join"),
    :shared("/_calls/reset/*"),
    :shared("/_calls/archive/*"),
    :shared("/_calls/rounds/*"),
    :shared("/_calls/stories/list"),
    :shared("/_calls/themes/known"),
    :shared("/_calls/turns/*"),
    :shared_input("/_calls/steps/* /_calls/stories/*", "number"),
  ])
}

// The test above lets a `:shared` route send anything. Those below play a scene twice, changing
// only a secret, and fail if any route then sends an outsider something different.
test "only a host can tell what a member's email address is" with scenarios {
  set_time_limit(5m)
  two_worlds.run(play, worlds => {
    (host, bo) = (signed_in("host"), joined("bo"))
    _ = worlds.secretly_either(
      owner: host,
      outsiders: [bo, anonymous()],
      () => host.post_call(Server.people.invite("Ann", "ann@example.com")),
      () => host.post_call(Server.people.invite("Ann", "amy@example.com")),
    )
  })
}

test "not even a host can tell what's in a member's notebook, or whose a theme is" with scenarios {
  set_time_limit(5m)
  two_worlds.run(play, worlds => {
    (host, ann, bo, cy) = (signed_in("host"), joined("ann"), joined("bo"), joined("cy"))
    _ = worlds.secretly_either(
      owner: ann,
      outsiders: [host, cy],
      () => {
        _ = ann.send(Server.notebook.add(tagged("Snowed in")))
        ann.post_call(Server.themes.add("spiders"))
      },
      () => {
        _ = bo.send(Server.notebook.add(tagged("Locked out")))
        bo.post_call(Server.themes.add("Spiders"))
      },
    )
  })
}

test "nobody can tell that a theme has been listed until a round begins" with scenarios {
  set_time_limit(5m)
  two_worlds.run(
    play,
    worlds => {
      (host, ann, bo) = (signed_in("host"), joined("ann"), joined("bo"))
      _ = worlds.secretly(owner: ann, outsiders: [host, bo], () => {
        ann.post_call(Server.themes.add("spiders"))
      })
    },
    except: ["POST /_calls/hosting/start"],
  )
}

// What a newcomer may use comes after `except`, so that a route that's added later is refused too.
const only_for_members = """
  /_calls/* except /_calls/account/join /_calls/account/sign_in /_calls/account/change_password
  /_calls/reset/* /_calls/session /_calls/sign_out
  """

// This is called for each of two members, on one server.
fn set_up_users(name: Str) -> Customer {
  (member, signed_out, host) = (joined(name), joined("old-{name}"), signed_in("host"))
  waiting = newcomer("new-{name}")
  (leaver, leaver_id) = (joined("left-{name}"), id_of(host, "left-{name}"))

  // The winner's mail tells the whole circle who picked, so that name isn't marked as a customer's.
  (passer, picker) = (joined("passes-{name}"), joined("picks-{name.first_bytes(2)}"))
  for resting in [copy signed_out, copy host] { resting.send(Server.account.set_break(true)) }
  expect signed_out.post("/_calls/sign_out", "").status() == 204
  play_round(name, host, [copy member, copy leaver, copy passer, copy picker])
  Customer {
    people: [member, passer, picker],
    staff: [copy host],
    staff_only: ["/_calls/people/*", "/_calls/hosting/*"],
    refused: [(signed_out, "/_calls/account/me"), (waiting, only_for_members)],
    leavers: [(leaver, host.new_call(Server.people.remove(leaver_id)))],
  }
}

// This shows the test a request that works for each step. The four are the only ones taking turns,
// and afterward they take a break, so that the next round goes to the other customer's.
fn play_round(name: Str, host: TestClient, four: [TestClient]) {
  [offerer, cutter, passer, picker] = four else never
  host.send(Server.hosting.start((host.send(Server.rounds.next()) else never).months[0]))
  board = host.send(Server.rounds.latest()) else never
  offerer.send(Server.steps.offer(board.number, five_cards(), ""))
  passer.send(Server.steps.pass(board.number, :pick, board.turns[2].holder))
  cutter.send(Server.steps.cut(board.number, [0, 1, 2], ""))
  picker.send(Server.steps.pick(board.number, 0, ""))

  details = Details { title: Title("By {name}"), link: "https://example.org/1" }
  offerer.send(Server.stories.add(board.number, "Untitled", details.link))
  _ = offerer.send(
    Server.stories.update(board.number, Edit.of(Details { ..details, title: "Untitled" }, details))
  )
  for member in four { member.send(Server.account.set_break(true)) }
}

import calls { Edit }
import json
import server/access_test { Customer }
import server/scenarios { TestClient, anonymous, checkpoint }
import server/two_worlds
import ./account
import ./flags
import ./person { Name }
import ./main { play }
import ./notebook
import ./people
import ./prompt { Card }
import ./reset
import ./scene {
  Circle, circle, five_cards, five_with, id_of, joined, mailed_code, newcomer, signed_in, tagged,
}
import ./stories { Details }
import ./story { Title }
import ./themes
import ./hosting
import ./rounds
import ./steps
import ./archive

// This fails if a member can see or change what's another's, or use what's only for hosts, or if a
// newcomer can use anything. It finds each export by itself.
test "each route keeps users apart" with scenarios {
  set_time_limit(5m)
  access_test.run(play, set_up_users, [
    :shared("/_calls/account/join"),
    :shared("/_calls/reset/*"),
    :shared("/_calls/archive/*"),
    :shared("/_calls/rounds/*"),
    :shared("/_calls/stories/list"),
    :shared("/_calls/themes/known"),
    :shared("/_calls/turns/*"),
    :shared_input("/_calls/flags/* /_calls/steps/* /_calls/stories/*", "number"),
  ])
}

// The test above lets a `:shared` route send anything. Those below play a scene twice, changing
// only a secret, and fail if any route then sends an outsider something different.
test "only a host can tell what a member's email address is" with scenarios {
  set_time_limit(5m)
  two_worlds.run(play, worlds => {
    c = circle_with_a_winner()
    _ = worlds.secretly_either(
      owner: c.host,
      outsiders: [c.bo, anonymous()],
      () => c.host.post_call(Server.people.invite("Eve", "eve@example.com")),
      () => c.host.post_call(Server.people.invite("Eve", "amy@example.com")),
    )

    eve = c.host.send(Server.people.list()).first_where(it => it.name == "Eve")?.id else never
    for outsider in [copy c.bo, anonymous()] { try_other_writes(outsider, eve, "no idea") }
    reset_mals_password()
  })
}

test "only a host can tell when a member was last active" with scenarios {
  set_time_limit(5m)
  two_worlds.run(play, worlds => {
    c = circle_with_a_winner()
    _ = worlds.secretly_either(
      owner: c.host,
      outsiders: [c.bo, anonymous()],
      () => c.ann.post_call(Server.account.set_wants_mail(false)),
      () => c.cy.post_call(Server.account.set_wants_mail(false)),
    )

    for outsider in [copy c.bo, anonymous()] {
      try_other_writes(outsider, id_of(c.host, "ann"), "no idea")
    }

    reset_mals_password()
  })
}

test "not even a host can tell what's in a member's notebook, or whose a theme is" with scenarios {
  set_time_limit(5m)
  two_worlds.run(play, worlds => {
    c = circle_with_a_winner()
    added = worlds.secretly_either(
      owner: c.ann,
      outsiders: [c.host, c.cy, anonymous()],
      () => {
        c.ann.send(Server.themes.add("spiders"))
        c.ann.post_call(Server.notebook.add(secret_card()))
      },
      () => {
        c.bo.send(Server.themes.add("Spiders"))
        c.bo.post_call(Server.notebook.add(tagged("Locked out")))
      },
    )

    for outsider in [copy c.host, copy c.cy] {
      try_other_writes(outsider, id_of(c.host, "ann"), json.decode<Text>(added.body))
    }

    c.start(4)
    c.host.send(Server.hosting.call_off(2, :offer))
    reset_mals_password()
    c.host.send(Server.people.turn_away(id_of(c.host, "mal")))
  })
}

test "nobody can tell that a theme has been listed until a round begins" with scenarios {
  set_time_limit(5m)
  two_worlds.run(
    play,
    worlds => {
      c = circle_with_a_winner()
      c.bo.send(Server.themes.add("gore"))
      c.start(4)
      _ = worlds.secretly(owner: c.ann, outsiders: [c.host, c.di, anonymous()], () => {
        c.ann.post_call(Server.themes.add("spiders"))
      })

      c.di.send(Server.steps.offer(2, five_with("spiders"), ""))
      c.host.send(Server.flags.add(2, 1, "gore"))
      for outsider in [copy c.host, copy c.di] {
        try_other_writes(outsider, id_of(c.host, "ann"), "no idea")
      }

      c.di.send(Server.account.change_password("a-password", "another-password"))
      c.host.send(Server.hosting.call_off(2, :cut))
      reset_mals_password()
      c.host.send(Server.people.turn_away(id_of(c.host, "mal")))
    },
    except: ["POST /_calls/hosting/start"],
  )
}

test "not even a host can tell who flagged a prompt" with scenarios {
  set_time_limit(5m)
  two_worlds.run(play, worlds => {
    c = circle_with_a_winner()
    c.di.send(Server.themes.add("spiders, non-con"))
    c.start(4)
    c.di.send(Server.steps.offer(2, five_cards(), ""))
    _ = worlds.secretly_either(
      owner: c.di,
      outsiders: [c.host, c.bo, anonymous()],
      () => c.di.post_call(Server.flags.add(2, 4, "non-con")),
      () => c.cy.post_call(Server.flags.add(2, 4, "Non Con")),
    )

    for member in [copy c.di, copy c.host, copy c.bo] {
      _ = member.send(Server.rounds.latest())
      _ = member.send(Server.rounds.one(2))
    }

    for outsider in [copy c.host, copy c.bo] {
      _ = outsider.post_call(Server.flags.add(2, 4, "spiders"))
      try_other_writes(outsider, id_of(c.host, "di"), "no idea")
    }

    c.bo.send(Server.account.change_password("a-password", "another-password"))
    c.host.send(Server.hosting.call_off(2, :cut))
    reset_mals_password()
    c.host.send(Server.people.turn_away(id_of(c.host, "mal")))
  })
}

test "nobody outside the circle can tell which names it has" with scenarios {
  set_time_limit(5m)
  two_worlds.run(play, worlds => {
    (c, asker) = (circle_with_a_winner(), newcomer("early", pen_name: "Wren"))
    c.host.send(Server.people.remove(id_of(c.host, "di")))
    since = checkpoint()
    c.host.send(Server.people.invite("Wren", "guest@example.com"))
    _ = worlds.secretly_either(
      owner: c.ann,
      outsiders: [asker, c.di, anonymous()],
      () => c.ann.post_call(Server.account.rename(Edit.of(Name("ann"), "Wren"))),
      () => c.ann.post_call(Server.account.rename(Edit.of(Name("ann"), "Lark"))),
    )

    _ = newcomer("late", pen_name: "Wren")
    for outsider in [copy asker, copy c.di, anonymous()] {
      _ = outsider.post_call(Server.account.rename(Edit.of(Name("Wren"), "Lark")))
      _ = outsider.post_call(Server.people.invite("Wren", "wren@example.com"))
      try_other_writes(outsider, id_of(c.host, "ann"), "no idea")
    }

    anonymous().send(Server.reset.set_password(mailed_code("guest", since), "a-password"))
    c.host.send(Server.people.turn_away(id_of(c.host, "late")))
  })
}

// Everyone has a story, and Mal is waiting to be let in.
fn circle_with_a_winner() -> Circle {
  (c, _) = (circle(), newcomer("mal"))
  c.start()
  c.finish()
  for member in [copy c.host, copy c.bo, copy c.cy, copy c.di] {
    member.send(Server.stories.add(1, "Thaw", "https://example.org/1"))
  }

  c
}

fn reset_mals_password() {
  since = checkpoint()
  anonymous().send(Server.reset.send_link("mal@example.com"))
  anonymous().send(Server.reset.set_password(mailed_code("mal", since), "another-password"))
}

fn secret_card() -> Card { tagged("Up the waterspout", "spiders") }

// Sends the writes that two_worlds can't make up, aimed at the secret. It compares their replies.
fn try_other_writes(outsider: TestClient, person_id: Text, idea_id: Text) {
  story = Details { title: "Thaw", link: "https://example.org/1" }
  _ = outsider.post_call(Server.stories.update(1, Edit.of(story, Details {
    ..story,
    title: "Spiders",
  })))

  _ = outsider.post_call(Server.flags.add(2, 0, "spiders"))
  _ = outsider.post_call(Server.people.turn_away(person_id))
  _ = outsider.post_call(Server.account.change_password("a-wrong-one", "another-password"))

  own_card = tagged("Low tide")
  own_id = outsider.send(Server.notebook.add(own_card)) catch _ { "none" }
  _ = outsider.post_call(Server.notebook.update(own_id, Edit.of(own_card, secret_card())))
  _ = outsider.post_call(Server.notebook.update(idea_id, Edit.of(secret_card(), own_card)))
}

// What a newcomer may use comes after `except`, so that a route that's added later is refused too.
const only_for_members = """
  /_calls/* except /_calls/account/join /_calls/account/sign_in /_calls/account/change_password
  /_calls/reset/* /_calls/session /_calls/sign_out
  """

// This is called for each of two members, on one server.
fn set_up_users(name: Str) -> Customer {
  (member, signed_out, host) = (joined(name), joined("old-{name}"), signed_in("host"))
  waiting = newcomer("new-{name}")
  (leaver, leaver_id) = (joined("left-{name}"), id_of(host, "left-{name}"))

  // The winner's mail tells the whole circle who picked, so that name isn't marked as a customer's.
  (passer, picker) = (joined("passes-{name}"), joined("picks-{name.first_bytes(2)}"))
  for resting in [copy signed_out, copy host] { resting.send(Server.account.set_break(true)) }
  expect signed_out.post("/_calls/sign_out", "").status() == 204
  play_round(name, host, [copy member, copy leaver, copy passer, copy picker])
  Customer {
    people: [member, passer, picker],
    staff: [copy host],
    staff_only: ["/_calls/people/*", "/_calls/hosting/*"],
    refused: [(signed_out, "/_calls/account/me"), (waiting, only_for_members)],
    leavers: [(leaver, host.new_call(Server.people.remove(leaver_id)))],
  }
}

// This shows the test a request that works for each step. The four are the only ones taking turns,
// and afterward they take a break, so that the next round goes to the other customer's.
fn play_round(name: Str, host: TestClient, four: [TestClient]) {
  [offerer, cutter, passer, picker] = four else never

  // The test only has someone try the start if no later reply names them, so these come first.
  passer_id = id_of(host, "passes-{name}")
  number = host.send(Server.archive.list()).size + 1
  cutter.send(Server.themes.add("spiders"))
  host.send(Server.hosting.start((host.send(Server.rounds.next()) else never).months[0]))

  // A prompt that was flagged in the other customer's round couldn't be offered again.
  offerer.send(Server.steps.offer(number, five_cards()[..4] + [tagged("Low tide {number}")], ""))
  offerer.send(Server.flags.add(number, 4, "spiders"))
  passer.send(Server.steps.pass(number, :pick, passer_id))
  cutter.send(Server.steps.cut(number, [0, 1, 2], ""))
  picker.send(Server.steps.pick(number, 0, ""))

  details = Details { title: Title("By {name}"), link: "https://example.org/1" }
  offerer.send(Server.stories.add(number, "Untitled", details.link))
  _ = offerer.send(
    Server.stories.update(number, Edit.of(Details { ..details, title: "Untitled" }, details))
  )
  for member in four { member.send(Server.account.set_break(true)) }
}

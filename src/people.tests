import test_tabs { css, open_tab }
import server/scenarios { TestClient, anonymous, becomes_true, checkpoint, wait }
import ./account
import ./main { play }
import ./people
import ./reset
import ./rounds
import ./scene {
  account_of, circle, id_of, invited, join_by_form, joined, mailed_code, newcomer, race, signed_in,
}
import ./turns

test "a newcomer waits until a host lets them in" with scenarios, test_tabs {
  play(() => {
    tab = open_tab("/")
    join_by_form(tab, "ann")
    expect tab.is_visible("You've asked to join")

    office = signed_in("host").open_tab("/")
    office.click("People, 1 waiting")
    office.click("Let ann in")
    expect becomes_true(15s, () => tab.is_visible("Your account"))
    expect office.is_visible("People") and tab.count(css("a[href='/people']")) == 0
  })
}

test "a host invites someone, rests them, removes them and lets them back in"
    with scenarios, test_tabs {
  play(() => {
    (office, since) = (signed_in("host").open_tab("/people"), checkpoint())
    office.type("Their pen name", "ann")
    office.type("Their email", "ann@example.com")
    office.click("Send invitation")
    expect office.texts(css("tbody .status")) == ["Invited", "Taking turns"]
    anonymous().send(Server.reset.set_password(mailed_code("ann", since), "a-password"))
    ann = signed_in("ann")
    office.reload()
    expect office.texts(css("tbody .status")) == ["Taking turns", "Taking turns"]

    office.click("Manage ann")
    office.click("Start their break")
    expect ann.send(Server.account.me()).is_on_break

    office.click("Manage ann")
    office.click("Remove from the circle")
    expect office.has_text(css("dialog"), "Their list of themes goes on counting for 30 days.")
    office.click("Remove")
    expect office.texts(css("tbody .status")) == ["Removed", "Taking turns"]
    expect ann.send(Server.account.me()) fails e and e.kind is :signed_out

    office.click("Manage ann")
    office.click("Let back in")
    expect not signed_in("ann").send(Server.account.me()).is_on_break
  })
}

test "a host is warned before making another, and a change of role isn't on the record"
    with scenarios, test_tabs {
  play(() => {
    c = circle()
    (office, record) = (c.host.open_tab("/people"), c.host.send(Server.turns.by_hosts()))
    office.click("Manage di")
    office.click("Make a host")
    expect office.is_visible("A host can demote or remove any other host, including you.")
    office.click("Make host")
    expect account_of(c.host, "di").is_host

    office.click("Manage di")
    office.click("Make an ordinary member")
    expect not account_of(c.host, "di").is_host
    expect c.host.send(Server.turns.by_hosts()) == record
  })
}

test "a member who is removed is offered a sign-in, with no reload" with scenarios, test_tabs {
  play(() => {
    c = circle()
    tab = c.di.open_tab("/notebook")
    c.host.send(Server.people.remove(id_of(c.host, "di")))
    expect becomes_true(15s, () => tab.is_visible("Your session has ended."))
    expect tab.is_visible("Sign in") and tab.title() == "Sign in again"
  })
}

test "an invitation can be withdrawn until it's accepted" with scenarios {
  play(() => {
    (host, _) = (signed_in("host"), invited("ann"))
    host.send(Server.people.invite("bo", "bo@example.com"))
    expect host.send(Server.people.let_in(id_of(host, "bo"))) fails e and e.kind is :invalid
    host.send(Server.people.withdraw(id_of(host, "bo")))
    expect host.send(Server.people.withdraw(id_of(host, "ann"))) fails e
      and e.message == "They've already joined."
    expect host.send(Server.people.list()).map(it => it.name).sorted() == ["Host", "ann"]
  })
}

test "a newcomer can't get in by a break, a role or a new password" with scenarios {
  play(() => {
    (host, mal, since) = (signed_in("host"), newcomer("mal"), checkpoint())
    id = id_of(host, "mal")
    expect mal.send(Server.account.set_break(each(true, false))) fails e and e.kind is :forbidden
    expect mal.send(Server.people.let_in(id)) fails e and e.kind is :forbidden
    expect host.send(Server.people.set_break(id, false)) fails e and e.kind is :invalid
    expect host.send(Server.people.set_role(id, :host)) fails e and e.kind is :invalid

    anonymous().send(Server.reset.send_link("mal@example.com"))
    anonymous().send(Server.reset.set_password(mailed_code("mal", since), "a-password"))
    expect account_of(host, "mal").standing is :waiting
  })
}

test "a host can remove another, even the first, but not themselves" with scenarios {
  play(() => {
    (first, ann) = (signed_in("host"), joined("ann"))
    (first_id, ann_id) = (id_of(first, "host"), id_of(first, "ann"))
    first.send(Server.people.set_role(ann_id, :host))
    ann.send(Server.people.remove(first_id))
    expect first.send(Server.people.list()) fails e and e.kind is :signed_out
    expect ann.send(Server.people.remove(ann_id)) fails e and e.kind is :forbidden
    expect ann.send(Server.people.set_role(ann_id, :member)) fails e and e.kind is :forbidden

    ann.send(Server.people.let_in(first_id))
    expect not account_of(ann, "host").is_host
  })
}

test "of two hosts who remove or demote each other at once, one is still a host" with scenarios {
  play(() => {
    hosts = [signed_in("host"), joined("ann")]
    others = [id_of(hosts[0], "ann"), id_of(hosts[0], "host")]
    hosts[0].send(Server.people.set_role(others[0], :host))
    is_removal = each(true, false)
    calls = [0, 1].map(i => if is_removal {
      hosts[i].new_call(Server.people.remove(others[i]))
    } else {
      hosts[i].new_call(Server.people.set_role(others[i], :member))
    })

    replies = race(calls[0], calls[1])
    left = replies.find_where(reply => reply.status() == 200) else panic("neither was saved")
    expect replies[1 - left].status() is 401 | 403
    still_hosts = hosts[left].send(Server.people.list()).filter(it => it.is_host)
    expect still_hosts.map(it => it.is_me) == [true]
  })
}

test "inviting an address that has joined changes nothing" with scenarios {
  play(() => {
    (host, _, _, _) = (signed_in("host"), joined("ann"), newcomer("mal"), invited("bo"))
    before = host.send(Server.people.list())
    for name in ["ann", "mal", "bo"] {
      reply = host.post_call(Server.people.invite("Someone", "{name}@example.com"))
      expect reply.status() == 409 and reply.contains("That email address already has an account.")
    }

    expect host.send(Server.people.list()) == before
  })
}

test "an invitation for a name or an address that's taken says which, and sends nothing"
    with scenarios, test_tabs {
  play(() => {
    (host, _) = (signed_in("host"), joined("Ann"))
    (office, before, since) =
      (host.open_tab("/people"), host.send(Server.people.list()), checkpoint())
    (name, email, reason) = each(
      ("ann", "guest@example.com", "A member already has that name."),
      ("Wren", "Ann@example.com", "That email address already has an account."),
    )

    office.type("Their pen name", name)
    office.type("Their email", email)
    office.click("Send invitation")
    expect office.is_visible(reason)
    expect office.value("Their pen name") == name and office.value("Their email") == email
    wait(1m)
    expect since.outgoing_calls("MAIL").is_empty() and host.send(Server.people.list()) == before
  })
}

test "an invitation's link still works after a second one is refused for its name" with scenarios {
  play(() => {
    (host, since) = (signed_in("host"), checkpoint())
    host.send(Server.people.invite("Wren", "wren@example.com"))
    code = mailed_code("wren", since)
    expect host.send(Server.people.invite("host", "wren@example.com")) fails e
      and e.kind is :invalid
    anonymous().send(Server.reset.set_password(code, "a-password"))
    expect account_of(host, "wren").name == "Wren"
  })
}

test "a host turns a newcomer away, unless they've just been let in" with scenarios, test_tabs {
  play(() => {
    (host, ann, mal) = (signed_in("host"), newcomer("ann"), newcomer("mal"))
    office = host.open_tab("/people")
    office.click("Turn mal away")
    expect mal.send(Server.account.me()) fails e and e.kind is :signed_out

    office.set_network(:late_request(2s))
    office.click("Turn ann away")
    host.send(Server.people.let_in(id_of(host, "ann")))
    expect becomes_true(10s, () => office.has_text(css("body"), "ann is no longer waiting."))
    expect ann.send(Server.account.me()).name == "ann"
  })
}

test "a host who is removed can't come back by an invitation that they sent" with scenarios {
  play(() => {
    (first, ann) = (signed_in("host"), joined("ann"))
    code = ann_invites_bo(first, ann)
    first.send(Server.people.remove(id_of(first, "ann")))
    expect account_of(first, "bo").standing is :invited
    anonymous().send(Server.reset.set_password(code, "a-password"))
    bo = signed_in("bo")
    expect bo.send(Server.rounds.latest()) fails e and e.code == "waiting"

    first.send(Server.people.let_in(id_of(first, "bo")))
    expect not bo.send(Server.account.me()).is_host
  })
}

// Ann is a host, and has invited Bo. Returns the code that Bo was mailed.
fn ann_invites_bo(first: TestClient, ann: TestClient) -> Text {
  since = checkpoint()
  first.send(Server.people.set_role(id_of(first, "ann"), :host))
  ann.send(Server.people.invite("bo", "bo@example.com"))
  mailed_code("bo", since)
}

test "an invitation lets someone in just if whoever last sent it is a host" with scenarios {
  play(() => {
    (first, ann) = (signed_in("host"), joined("ann"))
    (ann_id, is_removed, is_sent_again) =
      (id_of(first, "ann"), each(true, false), each(true, false))
    var code = ann_invites_bo(first, ann)
    if is_removed {
      first.send(Server.people.remove(ann_id))
      first.send(Server.people.let_in(ann_id))
    } else {
      first.send(Server.people.set_role(ann_id, :member))
    }

    if is_sent_again {
      since = checkpoint()
      first.send(Server.people.invite("bo", "bo@example.com"))
      code = mailed_code("bo", since)
    }

    anonymous().send(Server.reset.set_password(code, "a-password"))
    expect account_of(first, "bo").standing == if is_sent_again { :active } else { :waiting }
  })
}

test "an invitation is accepted as its sender is removed, and neither call fails" with scenarios {
  play(() => {
    (first, ann) = (signed_in("host"), joined("ann"))
    code = ann_invites_bo(first, ann)
    replies = race(
      anonymous().new_call(Server.reset.set_password(code, "a-password")),
      first.new_call(Server.people.remove(id_of(first, "ann"))),
    )

    expect replies.all(reply => reply.status() == 200)
    expect account_of(first, "bo").standing is :active | :waiting
    expect account_of(first, "ann").standing is :removed
  })
}

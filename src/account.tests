// Scenes get their users from `joined`, `signed_in` and `join_by_form`, and from people.tests.
import calls { Edit }
import test_tabs { BrowserTab, open_tab }
import server/scenarios {
  Checkpoint, Reply, TestClient, anonymous, as_user, becomes_true, checkpoint, last_as_reply,
}
import ./main { play }
import ./people { id_of }
import ./person { Name }
import ./scene { race }

// `Server.FILE.NAME(…)` makes the call that the page would. A client's `send` sends it and returns
// the result, or fails as it would on the page. `post_call` returns the whole reply.
pub fn joined(name: Str) -> TestClient {
  client = newcomer(name)
  host = signed_in("host")
  host.send(Server.people.let_in(id_of(host, name)))
  client
}

// Returns someone who has asked to join, and hasn't been let in.
pub fn newcomer(name: Str, pen_name: Str? = none) -> TestClient {
  since = checkpoint()
  _ = post_join(name, none, pen_name)
  as_user(name).with_login(post_join(name, mailed_code(name, since), pen_name))
}

fn post_join(name: Str, code: Text?, pen_name: Str? = none) -> Reply {
  anonymous()
    .post_call(Server.account.join(pen_name else name, "{name}@example.com", "a-password", code))
}

// Returns the code in the newest mail to them, which starts with that or with a link that ends in
// it.
pub fn mailed_code(name: Str, since: Checkpoint, domain: Str = "example.com") -> Text {
  to_them: Text = "MAIL {name.lower_ascii()}@{domain}"
  expect becomes_true(20s, () => not since.outgoing_calls(to_them).is_empty())
  line = copy last_as_reply(since.outgoing_calls(to_them)).body.lines()[0]
  Text(line.cut('#').1 else line)
}

// The settings in `play` add a host, who is `signed_in("host")`.
pub fn signed_in(name: Str) -> TestClient {
  signing_in = Server.account.sign_in("{name}@example.com", "a-password")
  as_user(name).with_login(anonymous().post_call(signing_in))
}

pub fn join_by_form(tab: BrowserTab, name: Str) {
  tab.click("Create an account")
  tab.type("Email", "{name}@example.com")
  tab.type("Pen name", name)
  tab.type("Password", "a-password")
  since = checkpoint()
  tab.click("Join")
  tab.type("Code", mailed_code(name, since))
  tab.click("Join")
}

pub fn sign_in_by_form(tab: BrowserTab, name: Str, password: Str) {
  tab.type("Email", "{name}@example.com")
  tab.type("Password", password)
  tab.click("Sign in")
}

test "signing in takes the right password, which its owner can change" with scenarios, test_tabs {
  play(() => {
    (_, tab) = (joined("ann"), open_tab("/"))
    sign_in_by_form(tab, "ann", "a-wrong-one")
    expect tab.is_visible("Those details don't match an account.")
    sign_in_by_form(tab, "ann", "a-password")
    tab.visit("/account")
    tab.type("Current password", "a-password")
    tab.type("New password", "another-password")
    tab.click("Change password")
    expect tab.is_visible("Your password has been changed.")
  })
}

test "nobody joins without the code that was mailed to their address" with scenarios {
  play(() => {
    since = checkpoint()
    _ = post_join("ann", none)
    expect post_join("bo", mailed_code("ann", since)).contains("That code is wrong")
    expect anonymous().send(Server.account.sign_in("bo@example.com", "a-password")) fails _
  })
}

test "a member changes their pen name, but not to a blank, and takes a break"
    with scenarios, test_tabs {
  play(() => {
    ann = joined("ann")
    tab = ann.open_tab("/account")
    tab.type("Pen name", " ")
    tab.click("Save name")
    expect tab.is_visible("Enter a name of up to 40 characters.")
    tab.type("Pen name", "inkwell")
    tab.click("Save name")
    tab.click("Take a break from turns")
    shown = ann.send(Server.account.me())
    expect shown.name == "inkwell" and shown.is_on_break
    tab.click("Take a break from turns")
    expect not ann.send(Server.account.me()).is_on_break
  })
}

test "a member can't take another's pen name, and what they typed stays" with scenarios, test_tabs {
  play(() => {
    (_, cy) = (joined("Ann"), joined("cy"))
    (tab, typed) = (cy.open_tab("/account"), each("Ann", " aNN "))
    tab.type("Pen name", typed)
    tab.click("Save name")
    expect cy.send(Server.account.me()).name == "cy"
    expect tab.is_visible("A member already has that name.") and tab.value("Pen name") == typed
  })
}

pub fn rename_to(member: TestClient, name: Name) {
  _ = member.send(Server.account.rename(Edit.of(name_of(member), name)))
}

pub fn name_of(member: TestClient) -> Name { member.send(Server.account.me()).name }

test "a name stays a member's own while they're removed, and is free once they change it"
    with scenarios {
  play(() => {
    (host, ann, cy) = (signed_in("host"), joined("Ann"), joined("cy"))
    rename_to(ann, "ANN")
    host.send(Server.people.remove(id_of(host, "Ann")))
    expect rename_to(cy, "Ann") fails e and e.message == "A member already has that name."

    host.send(Server.people.let_in(id_of(host, "Ann")))
    back = signed_in("Ann")
    expect name_of(back) == "ANN"
    rename_to(back, "Annie")
    rename_to(cy, "Ann")
    expect name_of(cy) == "Ann"
  })
}

test "of two members who ask for a name at once, one gets it and the other is told why"
    with scenarios {
  play(() => {
    (bo, cy) = (joined("bo"), joined("cy"))
    replies = race(
      bo.new_call(Server.account.rename(Edit.of(Name("bo"), "Robin"))),
      cy.new_call(Server.account.rename(Edit.of(Name("cy"), "Robin"))),
    )

    saved = replies.find_where(reply => reply.status() == 200) else panic("neither was saved")
    expect replies[1 - saved].contains("A member already has that name.")
    expect (name_of(bo), name_of(cy)) == if saved == 0 { ("Robin", "cy") } else { ("bo", "Robin") }
  })
}

import calls { Edit }
import test_tabs { open_tab }
import server/scenarios { anonymous, checkpoint }
import ./main { play }
import ./people
import ./person { Name }
import ./scene {
  id_of, joined, mailed_code, name_of, post_join, race, rename_to, sign_in_by_form, signed_in,
}

test "signing in takes the right password, which its owner can change" with scenarios, test_tabs {
  play(() => {
    (_, tab) = (joined("ann"), open_tab("/"))
    sign_in_by_form(tab, "ann", "a-wrong-one")
    expect tab.is_visible("Those details don't match an account.")
    sign_in_by_form(tab, "ann", "a-password")
    tab.visit("/account")
    tab.type("Current password", "a-password")
    tab.type("New password", "another-password")
    tab.click("Change password")
    expect tab.is_visible("Your password has been changed.")
  })
}

test "nobody joins without the code that was mailed to their address" with scenarios {
  play(() => {
    since = checkpoint()
    _ = post_join("ann", "ann@example.com", none)
    expect post_join("bo", "bo@example.com", mailed_code("ann", since))
      .contains("That code is wrong")
    expect anonymous().send(Server.account.sign_in("bo@example.com", "a-password")) fails _
  })
}

test "a member changes their pen name, but not to a blank, and takes a break"
    with scenarios, test_tabs {
  play(() => {
    ann = joined("ann")
    tab = ann.open_tab("/account")
    tab.type("Pen name", " ")
    tab.click("Save name")
    expect tab.is_visible("Enter a name of up to 40 characters.")
    tab.type("Pen name", "inkwell")
    tab.click("Save name")
    tab.click("Take a break from turns")
    shown = ann.send(Server.account.me())
    expect shown.name == "inkwell" and shown.is_on_break
    tab.click("Take a break from turns")
    expect not ann.send(Server.account.me()).is_on_break
  })
}

test "a member can't take another's pen name, and what they typed stays" with scenarios, test_tabs {
  play(() => {
    (_, cy) = (joined("Ann"), joined("cy"))
    (tab, typed) = (cy.open_tab("/account"), each("Ann", " aNN "))
    tab.type("Pen name", typed)
    tab.click("Save name")
    expect cy.send(Server.account.me()).name == "cy"
    expect tab.is_visible("A member already has that name.") and tab.value("Pen name") == typed
  })
}

test "a name stays a member's own while they're removed, and is free once they change it"
    with scenarios {
  play(() => {
    (host, ann, cy) = (signed_in("host"), joined("Ann"), joined("cy"))
    rename_to(ann, "ANN")
    host.send(Server.people.remove(id_of(host, "Ann")))
    expect rename_to(cy, "Ann") fails e and e.message == "A member already has that name."

    host.send(Server.people.let_in(id_of(host, "Ann")))
    back = signed_in("Ann")
    expect name_of(back) == "ANN"
    rename_to(back, "Annie")
    rename_to(cy, "Ann")
    expect name_of(cy) == "Ann"
  })
}

test "of two members who ask for a name at once, one gets it and the other is told why"
    with scenarios {
  play(() => {
    (bo, cy) = (joined("bo"), joined("cy"))
    replies = race(
      bo.new_call(Server.account.rename(Edit.of(Name("bo"), "Robin"))),
      cy.new_call(Server.account.rename(Edit.of(Name("cy"), "Robin"))),
    )

    saved = replies.find_where(reply => reply.status() == 200) else panic("neither was saved")
    expect replies[1 - saved].contains("A member already has that name.")
    expect (name_of(bo), name_of(cy)) == if saved == 0 { ("Robin", "cy") } else { ("bo", "Robin") }
  })
}

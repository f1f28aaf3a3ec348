import test_tabs { css }
import server/scenarios { anonymous, checkpoint, start }
import ./account { joined, mailed_code, name_of, newcomer, rename_to, signed_in }
import ./main { play }
import ./people { id_of }
import ./reset
import ./scene { race }

test "whoever is let in with a name in use gets the lowest number that makes it free"
    with scenarios, test_tabs {
  play(() => {
    (host, _) = (signed_in("host"), joined("Ann"))
    (first, _) = (newcomer("first", pen_name: "Ann"), newcomer("second", pen_name: "ann"))
    office = host.open_tab("/people")
    office.click("Let Ann in")
    office.click("Let ann in")
    expect first.open_tab("/turns").has_text(css("main"), "Host let ann 3 in")
    expect name_of(first) == "Ann 2"

    rename_to(first, "Wren")
    third = newcomer("third", pen_name: "ANN")
    host.send(Server.people.let_in(id_of(host, "third")))
    expect name_of(third) == "ANN 2"
  })
}

test "being invited or asking to join reserves nothing" with scenarios {
  play(() => {
    (host, bo, cy, _) = (signed_in("host"), joined("bo"), joined("cy"), newcomer("Lark"))
    since = checkpoint()
    host.send(Server.people.invite("Wren", "wren@example.com"))
    host.send(Server.people.turn_away(id_of(host, "Lark")))
    rename_to(cy, "Wren")
    rename_to(bo, "Lark")
    anonymous().send(Server.reset.set_password(mailed_code("wren", since), "a-password"))
    host.send(Server.people.let_in(id_of(host, "Lark")))
    expect [bo, cy, signed_in("wren"), signed_in("Lark")].map(it => name_of(it))
      == ["Lark", "Wren", "Wren 2", "Lark 2"]
  })
}

test "each new ADMIN_EMAIL adds a host with a name of their own" with scenarios {
  play(() => {
    for name in ["second", "third"] { start(["ADMIN_EMAIL={name}@example.com"]) }
    expect ["host", "second", "third"].map(it => name_of(signed_in(it)))
      == ["Host", "Host 2", "Host 3"]
  })
}

test "two newcomers with one name who are let in at once end up with two" with scenarios {
  play(() => {
    host = signed_in("host")
    both = [newcomer("first", pen_name: "Ann"), newcomer("second", pen_name: "Ann")]
    replies = race(
      host.new_call(Server.people.let_in(id_of(host, "first"))),
      host.new_call(Server.people.let_in(id_of(host, "second"))),
    )

    expect replies.all(reply => reply.status() == 200)
    expect both.map(it => name_of(it)).sorted() == ["Ann", "Ann 2"]
  })
}

test "a number takes the place of a long name's end" {
  letter = each("a", "é", "死")
  expect numbered(Name(letter.repeat(each(38, 39, 40))), 2) == "{letter.repeat(38)} 2"
  expect numbered(Name(letter.repeat(40)), 10) == "{letter.repeat(37)} 10"
}

test "names are the same whatever their capitals, their gaps and what doesn't show" {
  expect is_same("Ann Lee", each(" aNN  lee ", "Ann\u{a0}Lee", "A\u{200b}nn\tLee"))
  expect not is_same("Ann Lee", each("AnnLee", "Ann-Lee", "Ánn Lee", "\u{410}nn Lee"))
}

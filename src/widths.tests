// What has to be readable at any width from 320 pixels. These run in Chromium.
import test_tabs { BrowserTab, css, in_row }
import server/scenarios { anonymous, checkpoint }
import ./account { mailed_code, signed_in }
import ./main { play }

with scenarios, test_tabs

fn ask_to_join(name: Str, email: Str) {
  since = checkpoint()
  _ = anonymous().post_call(Server.account.join(name, email, "a-password", none))
  (mailbox, domain) = email.cut('@')
  code = mailed_code(mailbox, since, domain: domain else never)
  _ = anonymous().post_call(Server.account.join(name, email, "a-password", code))
}

test "on a phone, a host reads each newcomer's name and address in full, and answers them" {
  play(() => {
    asking: List<(Text, Text)> = [
      ("Wren", "wren.harper@example.com"),
      ("Wren", "wren.harper@example.org"),
      ("w".repeat(40), "{"w".repeat(48)}@example.com"),
    ]
    for (name, email) in asking { ask_to_join(name, email) }
    office = signed_in("host").open_tab("/people")
    office.resize(each(320, 390), 800)
    expect office.texts(css(".list small")).sorted() == asking.map(it => it.1)
    is_letting_in = each(true, false)
    for (name, email) in asking {
      expect not office.overflows_horizontally(css("html, .list, .list *"))
      office.click(in_row(email, if is_letting_in { "Let {name} in" } else { "Turn {name} away" }))
    }

    expect not office.is_visible("Asking to join")
      and not office.overflows_horizontally(css("html"))
  })
}

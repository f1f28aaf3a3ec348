import test_tabs { BrowserTab, css }
import server/scenarios
import ./account { joined, signed_in }
import ./main { play }
import ./notebook { tagged }
import ./scene { circle, five_cards, five_with }
import ./steps

fn add_line(tab: BrowserTab, line: Str) {
  tab.type("Theme", line)
  tab.click("Add")
}

fn rows(tab: BrowserTab) -> List<Text> { tab.texts(css(".list li div")) }

test "a member adds themes, removes one and takes that back" with scenarios, test_tabs {
  play(() => {
    tab = joined("ann").open_tab("/themes")
    expect tab.is_visible("Your list is empty, so anything goes.")
    for typed in ["Spiders ", "Non Con"] {
      tab.type("Theme", typed)
      tab.click("Add")
    }

    tab.click("Add infidelity")
    tab.click("Add non-con")
    expect tab.texts(css(".list li div")) == ["infidelity", "non con", "spiders"]
    expect tab.value("Theme") == ""

    tab.click("Remove non con")
    expect tab.texts(css(".list li div")) == ["infidelity", "spiders"]
    tab.click("Undo")
    expect tab.texts(css(".list li div")) == ["infidelity", "non con", "spiders"]
  })
}

test "each member has a list of their own, of up to 50 themes" with scenarios {
  play(() => {
    ann = joined("ann")
    for number in 1..=50 { ann.send(Server.themes.add("theme {number}")) }
    expect ann.send(Server.themes.add("one more")) fails e and e.message.contains("50 themes")

    host = signed_in("host")
    host.send(Server.themes.remove("theme 1"))
    expect host.send(Server.themes.mine()).is_empty()
    expect ann.send(Server.themes.mine()).size == 50
  })
}

test "the themes that rounds have shown are suggested, and private ones aren't"
    with scenarios, test_tabs {
  play(() => {
    c = circle()
    c.di.send(Server.themes.add("sea monsters"))
    c.start()
    c.di.send(Server.themes.add("seagulls"))
    _ = c.di.send(Server.notebook.add(tagged("Adrift", "seasickness")))
    c.ann.send(Server.steps.offer(1, five_cards()[..4] + [tagged("Low tide", "seaside")], ""))

    tab = c.bo.open_tab("/themes")
    tab.type("Theme", "sea")
    expect tab.texts(css("[role=option]")) == ["sea monsters", "seaside"]
    tab.visit("/notebook")
    tab.click("New prompt")
    tab.type("Themes", "sea")
    expect tab.texts(css("[role=option]")) == ["sea", "sea monsters", "seaside"]
  })
}

test "each theme on a line rules out the prompts that are tagged with it"
    with scenarios, test_tabs {
  play(() => {
    c = circle()
    tab = c.di.open_tab("/themes")
    add_line(tab, "Spiders, non-con")
    c.start()
    expect c.ann.send(Server.steps.offer(1, five_with("spiders"), "")) fails e
      and e.message.ends_with("won't write: spiders.")
    expect c.ann.send(Server.steps.offer(1, five_with("Non Con"), "")) fails e
      and e.message.ends_with("won't write: non con.")
    c.ann.send(Server.steps.offer(1, five_cards(), ""))
    expect rows(tab) == ["non-con", "spiders"]
  })
}

// There are few of these, so that a line often has a repeat, or another spelling of a theme.
table Part    | typed: Str {
  spiders     | "spiders"
  shouted     | " SPIDERS "
  hyphenated  | "non-con"
  spaced      | "Non  Con"
  slashed     | "hurt/comfort"
  other_marks | `a;b.c|d&e "f`
  longest     | " the forty characters of a very long name "
  emoji       | "🕷"
  empty       | ""
  wide_space  | "\u{3000}"
}

table Comma   | typed: Str {
  plain       | ","
  wide        | "，"
  ideographic | "、"
  arabic      | "،"
}

type Line = List<(Comma, Part)> where it.size <= 6

test "a line leaves a list as adding its themes one at a time would" (
  listed: Part,
  first: Part,
  rest: Line,
) with scenarios, test_tabs {
  set_time_limit(5m)
  play(() => {
    (ann, bo) = (joined("ann"), joined("bo"))
    for part in [listed, first] + rest.map(it => it.1) {
      if Theme.of(part.typed.trim()) is some(one) { bo.send(Server.themes.add(one)) }
    }

    tab = ann.open_tab("/themes")
    add_line(tab, listed.typed)
    add_line(tab, first.typed + rest.map(((comma, part)) => "{comma.typed}{part.typed}").join(""))
    expect ann.send(Server.themes.mine()) == bo.send(Server.themes.mine())
  })
}

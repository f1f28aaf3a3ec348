// Flags, as each person sees them on the page.
import test_tabs { BrowserTab, css }
import server/scenarios { becomes_true }
import ./flags { after_the_offer }
import ./main { play }
import ./scene { circle, five_cards }
import ./steps

with scenarios, test_tabs

const question = "Which ruled-out theme does it have?"

fn begin_flag(tab: BrowserTab, text: Str, named: Str) {
  tab.click("Flag {text}")
  tab.type(question, named)
  tab.press_in(question, "tab")
}

fn flaggable(tab: BrowserTab) -> List<Text> {
  five_cards().map(card => Text(card.text)).filter(text => tab.is_visible("Flag {text}"))
}

test "a member confirms a flag, and everyone sees it at once and in the archive" {
  play(() => {
    c = after_the_offer()
    (di, ann) = (c.di.open_tab("/"), c.ann.open_tab("/"))
    expect flaggable(di).size == 5 and di.is_visible("You have 2 flags left in this round.")
    begin_flag(di, "Sworn in", "spiders")
    di.click("Cancel")
    expect c.board().flags.is_empty()

    begin_flag(di, "Sworn in", "spiders")
    di.click("Flag it")
    expect becomes_true(15s, () => ann.texts(css(".flagged > p")) == ["Sworn in"])
    expect ann.texts(css(".flagged .badge")) == ["fluff"] and ann.is_visible("Flagged: spiders")
    expect di.is_visible("You have 1 flag left in this round.") and not di.is_visible("Flag it")
    expect ann.is_visible("You have 2 flags left in this round.") and flaggable(ann).size == 4

    c.bo.send(Server.steps.cut(1, [0, 1, 2], ""))
    expect becomes_true(15s, () => flaggable(di) == ["Snowed in", "Locked out", "Left behind"])
    di.click("Flag Snowed in")
    di.click(question)
    di.click(css("[role=option]", text: "non-con"))
    di.click("Flag it")
    expect flaggable(di).is_empty()
      and di.is_visible("You've used both of your flags in this round.")

    c.cy.send(Server.steps.pick(1, 1, ""))
    archive = c.host.open_tab("/archive/1")
    expect archive.texts(css(".stage-offer .flagged > p")) == ["Snowed in", "Sworn in"]
    expect archive.texts(css(".stage-offer .flag")) == ["Flagged: non-con", "Flagged: spiders"]
    expect archive.texts(css(".stage-cut .flag")) == ["Flagged: non-con"]
    expect flaggable(archive).is_empty() and archive.count(css(".flags-left")) == 0
  })
}

test "the page offers no flagging if nothing was ruled out" {
  play(() => {
    c = circle()
    c.start()
    c.ann.send(Server.steps.offer(1, five_cards(), ""))
    di = c.di.open_tab("/")
    expect flaggable(di).is_empty() and di.count(css(".flags-left")) == 0
  })
}

test "a member who is confirming a flag as the round moves on is told why it's refused" {
  play(() => {
    c = after_the_offer()
    c.bo.send(Server.steps.cut(1, [0, 1, 2], ""))
    di = c.di.open_tab("/")
    begin_flag(di, "Snowed in", "spiders")
    c.cy.send(Server.steps.pick(1, 0, ""))
    expect becomes_true(15s, () => di.count(css(".winner")) == 1)
    di.click("Flag it")
    expect di.has_text(css("dialog"), "The winner has been picked, so it's too late to flag.")
  })
}

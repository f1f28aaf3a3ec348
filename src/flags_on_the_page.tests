// Flags, as each person sees them on the page.
import test_tabs { BrowserTab, css }
import server/scenarios { becomes_true }
import ../share/stuck { stuck_message }
import ./main { play }
import ./round { Position }
import ./scene { after_the_offer, circle, confirm, five_cards, flag, note_label }
import ./steps
import ./hosting

with scenarios, test_tabs

const question = "Which ruled-out theme does it have?"

fn begin_flag(tab: BrowserTab, text: Str, named: Str) {
  tab.click("Flag {text}")
  tab.type(question, named)
  tab.press_in(question, "tab")
}

fn flaggable(tab: BrowserTab) -> List<Text> {
  five_cards().map(card => Text(card.text)).filter(text => tab.is_visible("Flag {text}"))
}

fn choosable(tab: BrowserTab) -> List<Text> {
  five_cards().map(card => Text(card.text)).filter(text => tab.is_visible("Choose {text}"))
}

test "a member confirms a flag, and everyone sees it at once and in the archive" {
  play(() => {
    c = after_the_offer()
    (di, ann) = (c.di.open_tab("/"), c.ann.open_tab("/"))
    expect flaggable(di).size == 5 and di.is_visible("You have 2 flags left in this round.")
    begin_flag(di, "Sworn in", "spiders")
    di.click("Cancel")
    expect c.board().flags.is_empty()

    begin_flag(di, "Sworn in", "spiders")
    di.click("Flag it")
    expect becomes_true(15s, () => ann.texts(css(".flagged > p")) == ["Sworn in"])
    expect ann.texts(css(".flagged .badge")) == ["fluff"] and ann.is_visible("Flagged: spiders")
    expect di.is_visible("You have 1 flag left in this round.") and not di.is_visible("Flag it")
    expect ann.is_visible("You have 2 flags left in this round.") and flaggable(ann).size == 4

    c.bo.send(Server.steps.cut(1, [0, 1, 2], ""))
    expect becomes_true(15s, () => flaggable(di) == ["Snowed in", "Locked out", "Left behind"])
    di.click("Flag Snowed in")
    di.click(question)
    di.click(css("[role=option]", text: "non-con"))
    di.click("Flag it")
    expect flaggable(di).is_empty()
      and di.is_visible("You've used both of your flags in this round.")

    c.cy.send(Server.steps.pick(1, 1, ""))
    archive = c.host.open_tab("/archive/1")
    expect archive.texts(css(".stage-offer .flagged > p")) == ["Snowed in", "Sworn in"]
    expect archive.texts(css(".stage-offer .flag")) == ["Flagged: non-con", "Flagged: spiders"]
    expect archive.texts(css(".stage-cut .flag")) == ["Flagged: non-con"]
    expect flaggable(archive).is_empty() and archive.count(css(".flags-left")) == 0
  })
}

test "a theme can be typed in any spelling, and stays in its field if it's refused" {
  play(() => {
    di = after_the_offer().di.open_tab("/")
    begin_flag(di, "Snowed in", "angst")
    di.click("Flag it")
    expect di.has_text(css("dialog"), "Name one of the themes that this round rules out.")
    expect di.value(question) == "angst"

    di.type(question, "Non Con")
    di.press_in(question, "enter")
    expect di.is_visible("Flagged: non-con")
      and di.is_visible("You have 1 flag left in this round.")
  })
}

test "the page offers no flagging if nothing was ruled out" {
  play(() => {
    c = circle()
    c.start()
    c.ann.send(Server.steps.offer(1, five_cards(), ""))
    di = c.di.open_tab("/")
    expect flaggable(di).is_empty() and di.count(css(".flags-left")) == 0
  })
}

test "a member who is confirming a flag as the round moves on is told why it's refused" {
  play(() => {
    c = after_the_offer()
    c.bo.send(Server.steps.cut(1, [0, 1, 2], ""))
    di = c.di.open_tab("/")
    begin_flag(di, "Snowed in", "spiders")
    c.cy.send(Server.steps.pick(1, 0, ""))
    expect becomes_true(15s, () => di.count(css(".winner")) == 1)
    di.click("Flag it")
    expect di.has_text(css("dialog"), "The winner has been picked, so it's too late to flag.")
  })
}

test "a cutter whose ticked prompt is flagged is shown why he can't keep it, and keeps his note" {
  play(() => {
    c = after_the_offer()
    bo = c.bo.open_tab("/")
    for text in ["Snowed in", "Locked out", "Left behind"] { bo.click("Choose {text}") }
    bo.type(note_label, "Hard choices.")
    flag(c.di, 2)
    why = "“Left behind” has been flagged, so you can't keep it. Untick it and choose another."
    expect becomes_true(15s, () => bo.is_visible(why)) and bo.is_disabled("Keep these three")
    expect bo.has_text(css("hgroup"), "of those that aren't flagged")

    bo.click("Choose Left behind")
    expect choosable(bo) == ["Snowed in", "Locked out", "Found out", "Sworn in"]
    bo.click("Choose Found out")
    confirm(bo, "Keep these three")
    expect c.board().kept == [0, 1, 3] and c.board().turns[1].note == "Hard choices."
  })
}

test "a picker who is confirming as her prompt is flagged is told why, and keeps her note" {
  play(() => {
    c = after_the_offer()
    c.bo.send(Server.steps.cut(1, [0, 1, 3], ""))
    cy = c.cy.open_tab("/")
    cy.click("Choose Snowed in")
    cy.type(note_label, "It had to be.")
    cy.click("Pick this one")
    flag(c.di, 0)
    if each(false, true) {
      expect becomes_true(15s, () => cy.count(css(".obstacle")) == 1)
    }

    cy.click("Yes, I'm sure")
    expect cy.has_text(css("body"), "“Snowed in” has been flagged, so it can't be picked.")
    expect becomes_true(15s, () => cy.has_text(css("hgroup"), "A flagged prompt can't be picked."))

    cy.click("Choose Locked out")
    expect choosable(cy) == ["Locked out", "Found out"]
    confirm(cy, "Pick this one")
    expect c.board().winner == 1 and c.board().turns[2].note == "It had to be."
  })
}

test "with two unflagged, the cutter is told to keep both and make up the three" {
  play(() => {
    c = after_the_offer()
    flag(c.di, 0)
    flag(c.di, 1)
    flag(c.host, 2)
    bo = c.bo.open_tab("/")
    expect bo.has_text(css("hgroup"), "Tick every prompt that isn't flagged, and make up the three")
    for text in ["Snowed in", "Locked out", "Found out"] { bo.click("Choose {text}") }
    expect bo.is_visible("“Sworn in” isn't flagged, so you have to keep it before one that is.")
    expect bo.is_disabled("Keep these three")

    for text in ["Locked out", "Sworn in"] { bo.click("Choose {text}") }
    confirm(bo, "Keep these three")
    expect choosable(c.cy.open_tab("/")) == ["Found out", "Sworn in"]
  })
}

test "once all three are flagged, everyone sees that a host has to call the round off" {
  play(() => {
    c = after_the_offer()
    c.bo.send(Server.steps.cut(1, [0, 1, 2], ""))
    (cy, ann, office) = (c.cy.open_tab("/"), c.ann.open_tab("/"), c.host.open_tab("/"))
    cy.type(note_label, "Half a thought")
    flag(c.di, 0)
    flag(c.di, 1)
    flag(c.bo, 2)
    for tab in [cy, ann, office] {
      expect becomes_true(15s, () => tab.is_visible(stuck_message))
    }

    expect choosable(cy).is_empty() and not cy.is_visible("Pass this time")
    expect cy.is_disabled("Pick this one") and cy.value(note_label) == "Half a thought"

    office.click("Call off the round")
    office.click("Call it off")
    expect office.is_visible("Called off: March 2027") and not office.is_visible(stuck_message)
    expect office.count(css(".stage-cut .flagged")) == 3
  })
}

test "the picker's column says that the round can't go on, and then that it was called off" {
  play(() => {
    c = after_the_offer()
    c.bo.send(Server.steps.cut(1, [0, 1, 2], ""))
    for i, member in [copy c.di, copy c.di, copy c.bo] { flag(member, Position(i)) }
    (cy, column) =
      (c.cy.open_tab("/"), css(".stage-pick :is(h2, header span:not(.avatar), .obstacle)"))
    expect cy.texts(column)
      == ["You would have picked one", "Can't go on", "There's nothing left to choose from."]
    expect cy.texts(css("hgroup .danger"))
      == ["Every prompt in the running has been flagged, so a host has to call the round off."]

    c.host.send(Server.hosting.call_off(1, :pick))
    expect becomes_true(15s, () => {
      cy.is_visible("A host called this round off before it had a winner.")
    })

    expect cy.texts(column) == ["You would have picked one", "Called off"]
  })
}

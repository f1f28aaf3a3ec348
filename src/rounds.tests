// A round, as each person sees it on the page.
import test_tabs { BrowserTab, css }
import server/scenarios { becomes_true, wait }
import ./main { play }
import ./scene { add_to_notebook, circle, confirm, five_cards, note_label, tagged, write_prompt }
import ./steps
import ./themes

with scenarios, test_tabs

fn column(tab: BrowserTab, step: Step) -> List<Text> {
  tab.texts(css(".stage-{step.name} .prompt > p"))
}

test "the offerer chooses five from their notebook, but not one that's ruled out" {
  play(() => {
    c = circle()
    c.di.send(Server.themes.add("zombies"))
    add_to_notebook(c.ann, five_cards()[..4] + [tagged("Braaains", "Zombies"), tagged("Unused")])

    c.start()
    (ann, di) = (c.ann.open_tab("/"), c.di.open_tab("/"))
    expect ann.texts(css(".barred small")) == ["Ruled out this round: zombies"]
    expect not ann.is_visible("Offer Braaains") and di.count(css("main input")) == 0
    for text in ["Found out", "Snowed in", "Locked out", "Left behind"] {
      ann.click("Offer {text}")
    }

    expect ann.is_visible("4 of 5 chosen") and ann.is_disabled("Offer these five")

    ann.click("New prompt")
    write_prompt(ann, "Fresh", ["heist"])
    ann.type(note_label, "Mostly doors.")
    expect column(di, :offer).is_empty()
    confirm(ann, "Offer these five")
    expect becomes_true(15s, () => di.is_visible("We're waiting for bo to cut them to three."))
    expect column(di, :offer) == ["Found out", "Snowed in", "Locked out", "Left behind", "Fresh"]
    expect di.has_text(css("blockquote"), "Mostly doors.") and ann.count(css(".desk")) == 0
  })
}

test "a ticked prompt stops counting when it's given a ruled-out tag" {
  play(() => {
    c = circle()
    c.di.send(Server.themes.add("war"))
    c.start()
    ann = c.ann.open_tab("/")
    ann.click("New prompt")
    write_prompt(ann, "Letters home", ["epistolary"])
    expect ann.is_visible("1 of 5 chosen")
    ann.click("Edit Letters home")
    write_prompt(ann, "Letters home", ["War"])
    expect ann.is_visible("0 of 5 chosen") and ann.is_visible("Ruled out this round: war")
  })
}

test "everyone watches five become three, and three become one" {
  play(() => {
    c = circle()
    c.start()
    c.ann.send(Server.steps.offer(1, five_cards(), ""))
    (bo, cy, di) = (c.bo.open_tab("/"), c.cy.open_tab("/"), c.di.open_tab("/"))
    for text in ["Sworn in", "Snowed in", "Locked out", "Found out"] { bo.click("Choose {text}") }
    expect bo.is_visible("4 of 3 chosen") and bo.is_disabled("Keep these three")
    bo.click("Choose Snowed in")
    expect column(bo, :cut) == ["Locked out", "Found out", "Sworn in"]
    expect cy.count(css("main input")) == 0 and column(cy, :cut).is_empty()
    confirm(bo, "Keep these three")

    expect becomes_true(15s, () => column(di, :cut) == ["Locked out", "Found out", "Sworn in"])
    expect di.texts(css(".dropped > p")) == ["Snowed in", "Left behind"]
    expect becomes_true(15s, () => cy.count(css("main input")) == 3)
    cy.click("Choose Locked out")
    cy.click("Choose Found out")
    expect column(cy, :pick) == ["Found out"]
    confirm(cy, "Pick this one")

    expect becomes_true(15s, () => di.texts(css(".winner > p")) == ["Found out"])
    expect di.is_visible("The prompt for March 2027") and column(di, :pick) == ["Found out"]
    expect di.texts(css(".stage-cut .dropped > p")) == ["Locked out", "Sworn in"]
    expect bo.texts(css(".funnel h2")) == ["ann offered five", "You kept three", "cy picked one"]
  })
}

test "a cut is saved once and without complaint, whatever the network does" {
  play(() => {
    c = circle()
    c.start()
    c.ann.send(Server.steps.offer(1, five_cards(), ""))
    bo = c.bo.open_tab("/")
    for text in ["Snowed in", "Locked out", "Sworn in"] { bo.click("Choose {text}") }
    bo.click("Keep these three")
    bo.set_network(each(:lost_request(1), :lost_reply(1), :repeat(5s)))
    bo.click("Yes, I'm sure")
    wait(45s)
    expect c.board().kept == [0, 1, 4] and bo.is_visible("You kept three")
    expect not bo.has_text(css("body"), "already taken")
  })
}

test "a pick from a second device doesn't replace the first, and says why" {
  play(() => {
    c = circle()
    c.start()
    c.ann.send(Server.steps.offer(1, five_cards(), ""))
    c.bo.send(Server.steps.cut(1, [0, 1, 2], ""))
    phone = c.cy.open_tab("/")
    phone.click("Choose Snowed in")
    phone.set_network(:late_request(2s))
    confirm(phone, "Pick this one")
    c.cy.send(Server.steps.pick(1, 2, ""))
    expect becomes_true(10s, () => phone.has_text(css("body"), "You've already taken that step"))
    expect c.board().winner == 2
  })
}

test "a note can have 500 characters, and no more" {
  play(() => {
    c = circle()
    add_to_notebook(c.ann, five_cards())
    c.start()
    ann = c.ann.open_tab("/")
    for card in five_cards() { ann.click("Offer {card.text}") }
    ann.type(note_label, "é".repeat(501))
    ann.click("Offer these five")
    expect ann.is_visible("Keep the note to 500 characters.") and c.board().offered.is_empty()

    ann.type(note_label, "é".repeat(500))
    confirm(ann, "Offer these five")
    expect c.board().turns[0].note == "é".repeat(500)
  })
}

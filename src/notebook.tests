import test_tabs { BrowserTab, css }
import server/backend { fake_user }
import server/scenarios { wait }
import ./main { play }
import ./round { Round, march }
import ./scene { joined, signed_in, tagged, write_prompt }
import ./state { circle_with }

fn chips(tab: BrowserTab) -> List<Text> { tab.texts(css(".chip > :first-child")) }

test "a member writes, edits and deletes a prompt" with scenarios, test_tabs {
  play(() => {
    tab = joined("ann").open_tab("/notebook")
    tab.click("New prompt")
    write_prompt(tab, "Snowed in", ["Slow Burn", "cooking", "slow-burn"])
    expect tab.texts(css(".prompt .badge")) == ["cooking", "slow burn"]

    tab.click("Edit Snowed in")
    write_prompt(tab, "Snowed in again", ["angst"])
    expect tab.texts(css(".prompt > p")) == ["Snowed in again"]
    expect tab.texts(css(".prompt .badge")) == ["angst", "cooking", "slow burn"]

    tab.click("Delete Snowed in again")
    tab.click("Delete")
    expect tab.count(css(".prompt")) == 0
  })
}

test "a prompt that changes behind the question isn't deleted until she's asked again"
    with scenarios, test_tabs {
  play(() => {
    ann = joined("ann")
    id = ann.send(Server.notebook.add(tagged("First")))
    tab = ann.open_tab("/notebook")
    tab.click("Delete First")
    _ = ann.send(Server.notebook.update(id, Edit.of(tagged("First"), tagged("Second"))))
    wait(5s)
    tab.click("Delete")
    expect tab.texts(css(".prompt > p")) == ["Second"]

    tab.click("Delete Second")
    tab.click("Delete")
    expect ann.send(Server.notebook.list()).is_empty()
  })
}

test "a prompt's mistakes are explained, and what was typed stays" with scenarios, test_tabs {
  play(() => {
    tab = joined("ann").open_tab("/notebook")
    tab.click("New prompt")
    write_prompt(tab, "Snowed in", [])
    expect tab.is_visible("Tag it with one to six themes.") and tab.value("Prompt") == "Snowed in"
    write_prompt(tab, "Snowed in", ["x".repeat(41)])
    expect tab.has_text(css("dialog"), "Enter a theme of up to 40 characters.")
  })
}

test "a prompt's limits apply to the themes between its commas" with scenarios {
  play(() => {
    ann = joined("ann")
    _ = ann.send(Server.notebook.add(tagged("Six", "major character death, b, c,, d, e, f, F, B,")))
    seen = copy ann.send(Server.notebook.list())[0].idea
    expect seen.card.themes == ["b", "c", "d", "e", "f", "major character death"]

    refusals: List<(List<Text>, Text)> = [
      (["a,b,c,d,e,f,g"], "Tag it with one to six themes."),
      (["a,b,c", "d,e,f,g"], "Tag it with one to six themes."),
      (["war, " + "x".repeat(41)], "Enter a theme of up to 40 characters."),
      (["war", " , ,"], "Enter at least one theme."),
    ]
    for (themes, message) in refusals {
      card = Card { text: "Refused", themes }
      expect ann.send(Server.notebook.add(card)) fails e and e.message == message
      expect ann.send(Server.notebook.update(seen.id, Edit.of(seen.card, card))) fails e
        and e.message == message
    }

    expect ann.send(Server.notebook.list()).map(it => it.idea) == [seen]
  })
}

test "a notebook has up to 100 prompts, and none twice" with scenarios {
  play(() => {
    ann = joined("ann")
    for number in 1..=100 { _ = ann.send(Server.notebook.add(tagged("Idea {number}"))) }
    expect ann.send(Server.notebook.add(tagged("More"))) fails e and e.message.contains("100")

    newest = copy ann.send(Server.notebook.list())[0].idea
    expect newest.card.text == "Idea 100"
    change = Edit.of(newest.card, tagged(" idea 7", "angst"))
    expect ann.send(Server.notebook.update(newest.id, change)) fails e
      and e.message == "That prompt is already in your notebook."
  })
}

test "a prompt isn't changed from a screen that's out of date, or by a host" with scenarios {
  play(() => {
    (ann, host) = (joined("ann"), signed_in("host"))
    _ = ann.send(Server.notebook.add(tagged("First")))
    seen = copy ann.send(Server.notebook.list())[0].idea
    change = Edit.of(seen.card, tagged("Second"))
    expect host.send(Server.notebook.update(seen.id, change)) fails e and e.kind is :not_found
    host.send(Server.notebook.delete(Seen.of(seen)))

    _ = ann.send(Server.notebook.update(seen.id, change))
    expect ann.send(Server.notebook.update(seen.id, Edit.of(seen.card, tagged("Third")))) fails _
    expect ann.send(Server.notebook.delete(Seen.of(seen))) fails e and e.code == "changed_elsewhere"
    expect ann.send(Server.notebook.list()).map(it => it.idea.card) == [tagged("Second")]
  })
}

test "a prompt that was saved with two spellings of a ruled-out theme is marked with one" {
  var db = circle_with([Round { ..march(), ruled_out: ["trauma"] }])
  saved = Prompt { text: "Snowed in", themes: ["trauma", "trauma™"] }
  db.ideas.put(("ann", "1"), Private("ann", saved))
  expect list(fake_user("ann"), db)
    == [ListedIdea { idea: Idea { id: "1", card: saved.card() }, clashes: ["trauma"] }]
}

test "Enter adds the tag that was typed, and not a longer one that's suggested"
    with scenarios, test_tabs {
  play(() => {
    tab = joined("ann").open_tab("/notebook")
    tab.click("New prompt")
    write_prompt(tab, "The last letter", ["death"])
    expect tab.texts(css(".prompt .badge")) == ["death"]
  })
}

test "every kind of comma separates a prompt's themes, even between quotes"
    with scenarios, test_tabs {
  play(() => {
    tab = joined("ann").open_tab("/notebook")
    tab.click("New prompt")
    write_prompt(tab, "Snowed in", ["angst，non-con、war،fluff", `"gore, ghosts"`])
    expect tab.texts(css(".prompt .badge"))
      == [`"gore`, "angst", "fluff", `ghosts"`, "non-con", "war"]
  })
}

test "a comma ends a tag, and one that's unfinished is saved too" with scenarios, test_tabs {
  play(() => {
    tab = joined("ann").open_tab("/notebook")
    tab.click("New prompt")
    tab.type("Prompt", "Snowed in")
    tab.type("Themes", ",war,, war、")
    tab.press("enter")
    expect chips(tab) == ["war"] and tab.value("Themes") == ""
    tab.paste("Themes", "angst, steins;gate،warmth")
    expect chips(tab) == ["war", "angst", "steins;gate"] and tab.value("Themes") == "warmth"
    tab.click("Save")
    expect tab.texts(css(".prompt .badge")) == ["angst", "steins;gate", "war", "warmth"]
  })
}

test "no suggestions cover a prompt's themes once a list is pasted" with scenarios, test_tabs {
  play(() => {
    tab = joined("ann").open_tab("/notebook")
    tab.click("New prompt")
    tab.paste("Themes", "angst\nspiders\n")
    expect chips(tab) == ["angst", "spiders"] and not tab.is_visible(css("[role=option]"))
  })
}

test "a tag can be picked, corrected and removed, and a refusal leaves the tags as they were"
    with scenarios, test_tabs {
  play(() => {
    tab = joined("ann").open_tab("/notebook")
    tab.click("New prompt")
    write_prompt(tab, "Snowed in", ["a,b,c,d,e,f,g"])
    expect tab.is_visible("Tag it with one to six themes.")
    expect chips(tab) == ["a", "b", "c", "d", "e", "f", "g"]

    tab.click("Remove a")
    tab.press("backspace")
    expect tab.value("Themes") == "g"
    tab.type("Themes", "gho")
    tab.click(css("[role=option]", text: "ghosts"))
    tab.click("Correct c")
    expect chips(tab) == ["b", "d", "e", "f", "ghosts"] and tab.value("Themes") == "c"
    tab.type("Themes", "cooking")
    tab.press("enter")
    tab.press("enter")
    expect tab.texts(css(".prompt .badge")) == ["b", "cooking", "d", "e", "f", "ghosts"]
  })
}

test "on a phone, Save stays where it is as a long tag's field is left" with scenarios, test_tabs {
  play(() => {
    tab = joined("ann").open_tab("/notebook")
    tab.resize(390, 800)
    tab.click("New prompt")
    tab.type("Prompt", "Snowed in")
    tab.type("Themes", "steins;gate, war, a rather long last tag that wraps around")
    tab.click("Save")
    expect tab.count(css(".prompt .badge")) == 3
  })
}

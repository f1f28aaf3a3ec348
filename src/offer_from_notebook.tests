// How an offer is checked against the offerer's notebook, and what it takes out of that.
import calls { Edit, Seen }
import test_tabs { BrowserTab, css }
import server/scenarios { TestClient, checkpoint, wait }
import ./main { play }
import ./notebook { Idea }
import ./prompt { Card, PromptText }
import ./scene {
  Circle, add_to_notebook, circle, confirm, five_cards, mailed, note_label, tagged, write_prompt,
}
import ./steps
import ./themes

with scenarios

// Di lists spiders. Ann has the usual five and a sixth, and is asked if she's sure about the five.
fn being_asked() -> (Circle, BrowserTab) {
  c = circle()
  c.di.send(Server.themes.add("spiders"))
  add_to_notebook(c.ann, five_cards() + [tagged("For later")])
  c.start()
  tab = c.ann.open_tab("/")
  for card in five_cards() { tab.click("Offer {card.text}") }
  tab.type(note_label, "All wintry.")
  tab.click("Offer these five")
  (c, tab)
}

// The oldest comes first.
fn ideas(member: TestClient) -> List<Idea> {
  member.send(Server.notebook.list()).reversed().map(it => it.idea)
}

fn cards(member: TestClient) -> List<Card> { ideas(member).map(it => it.card) }

fn rewrite(member: TestClient, idea: Idea, card: Card) {
  _ = member.send(Server.notebook.update(idea.id, Edit.of(idea.card, card)))
}

fn refusal(tab: BrowserTab) -> Text { tab.texts(css(".step-form [role=alert]")).join(" ") }

fn snowed_in(themes: List<Text>) -> Card { Card { text: "Snowed in", themes } }

test "a card has a tick box on the first screen and Delete in the notebook, and ticks keep their order"
    with test_tabs {
  play(() => {
    c = circle()
    add_to_notebook(c.ann, five_cards())
    c.start()
    (desk, notebook_tab) = (c.ann.open_tab("/"), c.ann.open_tab("/notebook"))
    for card in five_cards() {
      controls = ["Edit", "Offer", "Delete"].map(verb => "{verb} {card.text}")
      expect controls.map(it => desk.count(it)) == [1, 1, 0]
      expect controls.map(it => notebook_tab.count(it)) == [1, 0, 1]
    }

    for card in five_cards().reversed() { desk.click("Offer {card.text}") }
    confirm(desk, "Offer these five")
    expect c.board().offered == five_cards().reversed()
  })
}

test "a refusal names every prompt that has changed, in the order that they were ticked"
    with test_tabs {
  play(() => {
    c = circle()
    add_to_notebook(c.ann, five_cards())
    c.start()
    (desk, second) = (c.ann.open_tab("/"), c.ann.open_tab("/notebook"))
    for card in five_cards().reversed() { desk.click("Offer {card.text}") }
    desk.click("Offer these five")

    second.click("Edit Snowed in")
    write_prompt(second, "Snowed in", ["angst"])
    second.click("Delete Found out")
    second.click("Delete")
    desk.click("Yes, I'm sure")
    expect refusal(desk)
      == "Nothing was offered, since you've changed or deleted “Found out” and “Snowed in”. Take another look."
  })
}

test "a prompt that gains a ruled-out tag in another tab isn't offered without it" with test_tabs {
  play(() => {
    (c, tab) = being_asked()
    second = c.ann.open_tab("/notebook")
    wait(5s)
    (since, is_held_up) = (checkpoint(), each(false, true))
    if is_held_up {
      tab.set_network(:late_request(5s), only: "steps/offer")
      tab.click("Yes, I'm sure")
    }

    second.click("Edit Snowed in")
    write_prompt(second, "Snowed in", ["spiders"])
    wait(3s)
    if not is_held_up { tab.click("Yes, I'm sure") }
    wait(10s)

    expect c.board().offered.is_empty() and mailed(since).is_empty()
    expect refusal(tab).contains("“Snowed in”") and tab.value(note_label) == "All wintry."
    expect cards(c.ann)
      == [snowed_in(["fluff", "spiders"])] + five_cards()[1..] + [tagged("For later")]
    expect five_cards()[1..].all(card => tab.is_checked("Offer {card.text}"))
  })
}

test "a prompt that gains a harmless tag is only offered once she has seen it" with test_tabs {
  play(() => {
    (c, tab) = being_asked()
    rewrite(c.ann, ideas(c.ann)[0], snowed_in(["fluff", "angst"]))
    wait(each(0s, 5s))
    tab.click("Yes, I'm sure")
    wait(5s)
    expect c.board().offered.is_empty() and refusal(tab).contains("“Snowed in”")

    confirm(tab, "Offer these five")
    expect c.board().offered == [snowed_in(["angst", "fluff"])] + five_cards()[1..]
    expect c.board().turns[0].note == "All wintry."
  })
}

test "rewording or deleting one of the five stops the offer, and editing a sixth doesn't"
    with test_tabs {
  play(() => {
    (c, tab) = being_asked()
    (before, change) = (ideas(c.ann), each("reword", "delete", "sixth"))
    match change {
      "reword" => rewrite(c.ann, before[0], tagged("Iced in"))
      "delete" => c.ann.send(Server.notebook.delete(Seen.of(before[0])))
      else => rewrite(c.ann, before[5], tagged("For later", "spiders"))
    }

    wait(5s)
    tab.click("Yes, I'm sure")
    if change == "sixth" {
      expect c.board().offered == five_cards()
    } else {
      expect c.board().offered.is_empty() and refusal(tab).contains("“Snowed in”")
    }
  })
}

test "prompts leave the notebook once they're offered, and not if the offer is refused" {
  play(() => {
    c = circle()
    c.start()
    cards = five_cards()
    add_to_notebook(c.ann, cards + [tagged("For later")])
    expect c.ann.send(Server.steps.offer(1, cards[..4], "")) fails _
    expect c.ann.send(Server.notebook.list()).size == 6
    c.ann.send(Server.steps.offer(1, cards, ""))
    expect c.ann.send(Server.notebook.list()).map(it => it.idea.card) == [tagged("For later")]
  })
}

test "a direct offer has to keep the tags that a prompt has in the notebook" {
  play(() => {
    c = circle()
    saved = snowed_in(["fluff", "slow burn"])
    _ = c.ann.send(Server.notebook.add(saved))
    c.start()
    others = five_cards()[1..]
    for text in ["Snowed in", "SNOWED IN"] {
      expect c.ann.send(Server.steps.offer(1, [tagged(text)] + others, "")) fails e
        and e.message == "“{text}” has a tag in your notebook that was left off: slow burn."
      expect cards(c.ann) == [saved]
    }

    c.ann.send(Server.steps.offer(1, [snowed_in(["fluff", "Slow-Burn", "angst"])] + others, ""))
    expect c.board().offered[0].themes == ["angst", "fluff", "slow-burn"]
    expect cards(c.ann).is_empty()
  })
}

test "a direct offer is told of a ruled-out theme before a tag that was left off" {
  play(() => {
    c = circle()
    c.di.send(Server.themes.add("spiders"))
    _ = c.ann.send(Server.notebook.add(snowed_in(["fluff", "angst"])))
    c.start()
    with_spiders = five_cards()[..4] + [tagged("Sworn in", "fluff, spiders")]
    expect c.ann.send(Server.steps.offer(1, with_spiders, "")) fails e
      and e.message == "“Sworn in” has a theme that someone won't write: spiders."
    expect c.ann.send(Server.steps.offer(1, five_cards(), "")) fails e
      and e.message == "“Snowed in” has a tag in your notebook that was left off: angst."
  })
}

type Change = add_tag | add_ruled_out_tag | swap_tags | reword | change_capitals | delete

// Which of the six is changed, and how.
type Which = Int where 0 <= it < 6
type Changes = List<(Which, Change)> where it.size <= 3

// When the changes are made, as the asking tab sees it.
type Timing = heard_of | not_heard_of | while_held_up

fn make(member: TestClient, idea: Idea, change: Change) {
  Card { text, themes } = copy idea.card
  match change {
    :add_tag => rewrite(member, idea, Card { text, themes: themes + ["angst"] })
    :add_ruled_out_tag => rewrite(member, idea, Card { text, themes: themes + ["spiders"] })
    :swap_tags => rewrite(member, idea, Card { text, themes: ["fluff"] })
    :reword => rewrite(member, idea, Card { text: PromptText("{text} again"), themes })
    :change_capitals => rewrite(member, idea, Card { text: PromptText(text.upper_ascii()), themes })
    :delete => member.send(Server.notebook.delete(Seen.of(idea)))
  }
}

test "an offer from the page goes through just if the five are still as they were shown" (
  changes: Changes,
  timing: Timing,
) with test_tabs {
  set_time_limit(5m)
  play(() => {
    (c, tab) = being_asked()
    ids = ideas(c.ann).map(it => it.id)
    if timing is :while_held_up {
      tab.set_network(:late_request(8s), only: "steps/offer")
      tab.click("Yes, I'm sure")
    }

    if timing is :not_heard_of { tab.set_network(:offline, optional: true) }
    for (which, change) in changes {
      if ideas(c.ann).first_where(it => it.id == ids[which]) is some(idea) {
        make(c.ann, idea, change)
      }
    }

    saved = cards(c.ann)
    wait(5s)
    if timing is not :while_held_up { tab.click("Yes, I'm sure") }
    if timing is :not_heard_of { tab.set_network(:ok) }
    wait(20s)

    if five_cards().all(card => saved.has(card)) {
      expect c.board().offered == five_cards()
      return
    }

    expect c.board().offered.is_empty() and cards(c.ann) == saved
    expect tab.value(note_label) == "All wintry."
    for card in five_cards() {
      expect refusal(tab).contains("“{card.text}”") == not saved.has(card)
      if saved.has(card) { expect tab.is_checked("Offer {card.text}") }
    }
  })
}

// An offer, and the notebook that it comes from.
import calls { Edit, Seen }
import test_tabs { BrowserTab, css }
import server/scenarios { TestClient, checkpoint, wait }
import ./main { play }
import ./notebook { Idea, tagged, write_prompt }
import ./notices { mailed }
import ./prompt { Card }
import ./rounds { confirm }
import ./scene { Circle, circle, five_cards }
import ./steps
import ./themes

with scenarios

const note = "A note to the circle, if you like"

// Di lists spiders. Ann has the usual five and a sixth, and is asked if she's sure about the five.
fn being_asked() -> (Circle, BrowserTab) {
  c = circle()
  c.di.send(Server.themes.add("spiders"))
  for card in five_cards() + [tagged("For later")] { _ = c.ann.send(Server.notebook.add(card)) }
  c.start()
  tab = c.ann.open_tab("/")
  for card in five_cards() { tab.click("Offer {card.text}") }
  tab.type(note, "All wintry.")
  tab.click("Offer these five")
  (c, tab)
}

// The oldest comes first.
fn ideas(member: TestClient) -> List<Idea> {
  member.send(Server.notebook.list()).reversed().map(it => it.idea)
}

fn cards(member: TestClient) -> List<Card> { ideas(member).map(it => it.card) }

fn rewrite(member: TestClient, idea: Idea, card: Card) {
  _ = member.send(Server.notebook.update(idea.id, Edit.of(idea.card, card)))
}

fn refusal(tab: BrowserTab) -> Text { tab.texts(css(".step-form [role=alert]")).join(" ") }

fn snowed_in(themes: List<Text>) -> Card { Card { text: "Snowed in", themes } }

test "a prompt that gains a ruled-out tag in another tab isn't offered without it" with test_tabs {
  play(() => {
    (c, tab) = being_asked()
    second = c.ann.open_tab("/notebook")
    wait(5s)
    (since, is_held_up) = (checkpoint(), each(false, true))
    if is_held_up {
      tab.set_network(:late_request(5s), only: "steps/offer")
      tab.click("Yes, I'm sure")
    }

    second.click("Edit Snowed in")
    write_prompt(second, "Snowed in", ["spiders"])
    wait(3s)
    if not is_held_up { tab.click("Yes, I'm sure") }
    wait(10s)

    expect c.board().offered.is_empty() and mailed(since).is_empty()
    expect refusal(tab).contains("“Snowed in”") and tab.value(note) == "All wintry."
    expect cards(c.ann)
      == [snowed_in(["fluff", "spiders"])] + five_cards()[1..] + [tagged("For later")]
    expect five_cards()[1..].all(card => tab.is_checked("Offer {card.text}"))
  })
}

test "a prompt that gains a harmless tag is only offered once she has seen it" with test_tabs {
  play(() => {
    (c, tab) = being_asked()
    rewrite(c.ann, ideas(c.ann)[0], snowed_in(["fluff", "angst"]))
    wait(each(0s, 5s))
    tab.click("Yes, I'm sure")
    wait(5s)
    expect c.board().offered.is_empty() and refusal(tab).contains("“Snowed in”")

    confirm(tab, "Offer these five")
    expect c.board().offered == [snowed_in(["angst", "fluff"])] + five_cards()[1..]
    expect c.board().turns[0].note == "All wintry."
  })
}

test "rewording or deleting one of the five stops the offer, and editing a sixth doesn't"
    with test_tabs {
  play(() => {
    (c, tab) = being_asked()
    (before, change) = (ideas(c.ann), each("reword", "delete", "sixth"))
    match change {
      "reword" => rewrite(c.ann, before[0], tagged("Iced in"))
      "delete" => c.ann.send(Server.notebook.delete(Seen.of(before[0])))
      else => rewrite(c.ann, before[5], tagged("For later", "spiders"))
    }

    wait(5s)
    tab.click("Yes, I'm sure")
    if change == "sixth" {
      expect c.board().offered == five_cards()
    } else {
      expect c.board().offered.is_empty() and refusal(tab).contains("“Snowed in”")
    }
  })
}

test "a direct offer has to keep the tags that a prompt has in the notebook" {
  play(() => {
    c = circle()
    saved = snowed_in(["fluff", "slow burn"])
    _ = c.ann.send(Server.notebook.add(saved))
    c.start()
    others = five_cards()[1..]
    for text in ["Snowed in", "SNOWED IN"] {
      expect c.ann.send(Server.steps.offer(1, [tagged(text)] + others, "")) fails e
        and e.message == "“{text}” has a tag in your notebook that was left off: slow burn."
      expect cards(c.ann) == [saved]
    }

    c.ann.send(Server.steps.offer(1, [snowed_in(["fluff", "Slow-Burn", "angst"])] + others, ""))
    expect c.board().offered[0].themes == ["angst", "fluff", "slow-burn"]
    expect cards(c.ann).is_empty()
  })
}

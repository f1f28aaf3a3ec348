// What a flag does to the same prompt in the rounds that follow.
import test_tabs { css }
import server/scenarios
import ./hosting
import ./main { play }
import ./notebook
import ./scene { Circle, add_to_notebook, after_the_offer, five_cards, five_with, flag, tagged }
import ./steps
import ./themes

with scenarios

// Di has flagged "Low tide" as spiders, and the host has called that round off.
fn after_a_flag() -> Circle {
  c = after_the_offer(cards: five_with("fluff"))
  flag(c.di, 4)
  c.host.send(Server.hosting.call_off(1, :cut))
  c
}

test "a flagged prompt is marked and refused for as long as its theme is ruled out" with test_tabs {
  play(() => {
    (c, again) = (after_a_flag(), tagged("low  TIDE"))
    add_to_notebook(c.bo, [copy again, tagged("High tide")])
    c.start()
    tab = c.bo.open_tab(each("/", "/notebook"))
    expect tab.texts(css(".barred small")) == ["Ruled out this round: spiders"]
    expect tab.texts(css(".barred > p")) == ["low TIDE"]
      and tab.texts(css(".barred .badge")) == ["fluff"]

    cards = five_cards()[..4] + [again]
    expect c.bo.send(Server.steps.offer(2, cards, "")) fails e
      and e.message == "“low  TIDE” has a theme that someone won't write: spiders."
    c.di.send(Server.themes.remove("spiders"))
    expect c.bo.send(Server.steps.offer(2, cards, "")) fails e and e.message.ends_with("spiders.")

    c.host.send(Server.hosting.call_off(2, :offer))
    c.start()
    expect c.bo.send(Server.notebook.list()).all(it => it.clashes.is_empty())
    c.bo.send(Server.steps.offer(3, cards, ""))
    expect c.board().flags.is_empty() and c.board().offered == cards
  })
}

test "a prompt counts as tagged with each theme that it was ever flagged as, in any spelling" {
  play(() => {
    c = after_a_flag()
    c.di.send(Server.themes.remove("spiders"))
    c.start()
    c.bo.send(Server.steps.offer(2, five_with("fluff"), ""))
    flag(c.host, 4, named: "non-con", number: 2)
    c.cy.send(Server.steps.cut(2, [0, 1, 2], ""))
    c.di.send(Server.steps.pick(2, 0, ""))

    c.ann.send(Server.themes.add("Spi-ders"))
    c.start(4)
    (tags, clashes) = each(("a, b, c, d, e, f", "spiders, non-con"), ("noncon", "noncon, spiders"))
    _ = c.ann.send(Server.notebook.add(tagged("Low tide", tags)))
    expect c.ann.send(Server.notebook.list())[0].clashes.join(", ") == clashes
  })
}

test "a reworded prompt is a new one" {
  play(() => {
    c = after_a_flag()
    c.start()
    c.bo.send(Server.steps.offer(2, five_cards()[..4] + [tagged("At low tide")], ""))
  })
}

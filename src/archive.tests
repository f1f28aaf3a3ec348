import test_tabs { css }
import server/scenarios { becomes_true, wait }
import ./hosting
import ./main { play }
import ./notebook
import ./round { Position }
import ./scene { add_to_notebook, circle, five_cards, month, signed_in }
import ./steps

with scenarios, test_tabs

test "the archive lists each round's winner, newest first, and opens any of them" {
  play(() => {
    c = circle()
    tab = c.di.open_tab("/archive")
    expect tab.is_visible("There are no rounds yet.")
    for (month, winner) in [(3, 1), (4, 4)] {
      c.start(month)
      c.finish(Position(winner))
    }

    c.start(5)
    c.host.send(Server.hosting.call_off(3, :offer))
    c.start(5)
    tab.reload()
    expect tab.texts(css(".row-link")) == ["May 2027", "May 2027", "April 2027", "March 2027"]
    expect tab.texts(css("td span.muted")) == ["Being chosen", "Called off"]
    expect tab.texts(css("q")) == ["Sworn in", "Locked out"]

    tab.type("Search prompts and themes", "locked")
    wait(1s)
    expect tab.texts(css(".row-link")) == ["March 2027"]
    tab.click("March 2027")
    expect tab.texts(css(".winner > p")) == ["Locked out"]
    tab.visit("/archive/9")
    expect tab.is_visible("There's no such round.")
  })
}

test "this month's prompt stays on the first screen while the next is being chosen" {
  play(() => {
    c = circle()
    c.start(3)
    c.finish(2)
    tab = c.di.open_tab("/")
    expect tab.count(css(".meanwhile")) == 0
    c.start(4)
    expect becomes_true(15s, () => tab.texts(css(".meanwhile q")) == ["Left behind"])

    // An open tab would go on asking for changes all through the month.
    tab.close()
    wait(24h * 31)
    expect signed_in("di").open_tab("/").count(css(".meanwhile")) == 0
  })
}

test "a member saves a prompt that lost, for their own turn" {
  play(() => {
    c = circle()
    c.start()
    c.finish(0)
    tab = c.di.open_tab("/")
    expect not tab.is_visible("Save Snowed in to my notebook")
    tab.click("Save Sworn in to my notebook")
    expect c.di.send(Server.notebook.list()).map(it => Text(it.idea.card.text)) == ["Sworn in"]
  })
}

test "the offerer gets a prompt back from a round that was called off" {
  play(() => {
    c = circle()
    add_to_notebook(c.ann, five_cards())
    c.start()
    c.ann.send(Server.steps.offer(1, five_cards(), ""))
    c.host.send(Server.hosting.call_off(1, :cut))
    c.ann.open_tab("/").click("Save Sworn in to my notebook")
    expect c.ann.send(Server.notebook.list()).map(it => it.idea.card) == [five_cards()[4]]
  })
}

test "a prompt can be saved just when it can no longer win, however far its round got" {
  play(() => {
    c = circle()
    c.start()
    (taken, is_called_off) = (each(1, 2, 3), each(false, true))
    c.ann.send(Server.steps.offer(1, five_cards(), ""))
    if taken >= 2 { c.bo.send(Server.steps.cut(1, [0, 2, 4], "")) }
    if taken == 3 { c.cy.send(Server.steps.pick(1, 2, "")) }
    var still_in: List<Int> = match taken {
      1 => [0, 1, 2, 3, 4]
      2 => [0, 2, 4]
      else => [2]
    }

    if is_called_off and c.board().due is some(due) {
      c.host.send(Server.hosting.call_off(1, due))
      still_in.clear()
    }

    tab = c.di.open_tab("/archive/1")
    for position, card in five_cards() {
      expect tab.count("Save {card.text} to my notebook")
        == if still_in.has(position) { 0 } else { 1 }
    }
  })
}

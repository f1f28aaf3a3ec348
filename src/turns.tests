import test_tabs { BrowserTab, css }
import server/scenarios { TestClient, becomes_true, wait }
import ./account
import ./hosting
import ./main { play }
import ./people
import ./round { Position }
import ./rounds
import ./scene { after_the_offer, circle, five_cards, flag, id_of, joined, newcomer, signed_in }
import ./steps

with scenarios

fn my_turns(tab: BrowserTab) -> List<Text> { tab.texts(css(".my-turns dt + dd")) }

fn rows(cells: [Text]) -> List<Text> { cells.chunks(4).map(row => row.join(" | ")) }

// With four members, the casts go: ann bo cy, di cy bo, bo ann di, cy di ann, and round again.
test "a member sees their own turns, the year ahead and everyone's past turns" with test_tabs {
  play(() => {
    c = circle()
    c.start()
    c.ann.send(Server.steps.offer(1, five_cards(), ""))
    expect my_turns(c.ann.open_tab("/")) == ["July 2027", "May 2027", "June 2027"]
    expect my_turns(c.host.open_tab("/")) == ["Not in line", "Not in line", "Not in line"]

    tab = c.bo.open_tab("/turns")
    expect my_turns(tab) == ["May 2027", "This round", "April 2027"]
    coming = rows(tab.texts(css(".coming td")))
    expect coming.size == 12 and coming[11] == "March 2028 | ann | You | cy"
    expect coming[..3]
      == ["April 2027 | di | cy | You", "May 2027 | You | ann | di", "June 2027 | cy | di | ann"]

    expect tab.texts(css(".past .name")) == ["ann", "bo", "cy", "di", "Host"]
    expect tab.texts(css(".past td:nth-child(2)"))
      == ["March 2027", "Never", "Never", "Never", "Never"]
    expect tab.texts(css(".past td:nth-child(3)")).all(text => text == "Never")
  })
}

test "the forecast comes true, round after round" {
  play(() => {
    c = circle()
    c.host.send(Server.account.set_break(false))
    forecast = c.di.send(Server.turns.coming())
    for i, likely in forecast[..7] {
      c.start(3 + i)
      expect c.board().month == likely.month and c.cast() == [likely.offer, likely.cut, likely.pick]
      expect c.di.send(Server.turns.coming())[0] == forecast[i + 1]
      c.finish()
    }
  })
}

test "a newcomer is first in line, and a break doesn't cost a member their place" {
  play(() => {
    c = circle()
    c.di.send(Server.account.set_break(true))
    for number in 3..=5 {
      c.start(number)
      expect not c.cast().has("di")
      c.finish()
    }

    _ = joined("ed")
    c.di.send(Server.account.set_break(false))
    c.start(6)
    expect c.cast() == ["di", "ed", "cy"]
  })
}

test "the forecast begins from today if a round has run past its month" {
  play(() => {
    circle().start()
    wait(24h * 70)
    expect signed_in("di").send(Server.turns.coming())[0].month
      == YearMonth { year: 2027, month: 5 }
  })
}

fn year_ahead(member: TestClient) -> List<Text> {
  member.send(Server.turns.coming()).map(it => "{it.month} {it.offer} {it.cut} {it.pick}")
}

test "once all three are flagged, the likely turns are those after a calling off" with test_tabs {
  play(() => {
    c = after_the_offer()
    c.bo.send(Server.steps.cut(1, [0, 1, 2], ""))
    flag(c.di, 0)
    flag(c.di, 1)
    tab = c.cy.open_tab("/")
    expect my_turns(tab) == ["June 2027", "April 2027", "This round"]

    flag(c.ann, 2)
    expect becomes_true(15s, () => my_turns(tab) == ["March 2027", "May 2027", "June 2027"])
    stuck = year_ahead(c.cy)
    expect stuck[..2] == ["2027-03 cy di bo", "2027-04 bo ann di"]
    expect c.board().due == :pick and c.host.send(Server.rounds.next()) is none

    c.host.send(Server.hosting.call_off(1, :pick))
    expect becomes_true(15s, () => tab.is_visible("Called off: March 2027"))
    expect my_turns(tab) == ["March 2027", "May 2027", "June 2027"] and year_ahead(c.cy) == stuck
  })
}

test "once all five are flagged, the cutter isn't counted on either" with test_tabs {
  play(() => {
    c = after_the_offer()
    for i, member in [copy c.di, copy c.di, copy c.ann, copy c.ann, copy c.cy] {
      flag(member, Position(i))
    }

    expect my_turns(c.bo.open_tab("/turns")) == ["March 2027", "May 2027", "June 2027"]
    expect year_ahead(c.bo)[0] == "2027-03 bo cy di"
  })
}

test "a circle that's too small has no forecast" with test_tabs {
  play(() => {
    tab = joined("ann").open_tab("/turns")
    expect tab.is_visible("A round needs three members who aren't on a break.")
    expect my_turns(tab) == ["Not in line", "Not in line", "Not in line"]
  })
}

fn reasons(tab: BrowserTab) -> List<Text> { tab.texts(css(".my-turns dd + dd")) }

test "a member who isn't in line is told which reason applies" with test_tabs {
  play(() => {
    c = circle()
    expect reasons(c.host.open_tab("/")) == List.filled(3, Text("You're on a break"))

    c.start()
    for member in [copy c.bo, copy c.di] { member.send(Server.account.set_break(true)) }
    expect reasons(c.ann.open_tab("/"))
      == ["It's yours", "Too few are taking turns", "Too few are taking turns"]
    expect reasons(c.bo.open_tab("/turns"))
      == ["You're on a break", "It's yours", "You're on a break"]
  })
}

test "each member's last turns are in the right columns, and only members are listed"
    with test_tabs {
  play(() => {
    (c, _) = (circle(), newcomer("mal"))
    for number in 3..=5 {
      c.start(number)
      c.finish()
    }

    c.host.send(Server.people.remove(id_of(c.host, "cy")))
    tab = c.ann.open_tab("/turns")
    expect tab.texts(css(".past .name")) == ["ann", "bo", "di", "Host"]
    expect tab.texts(css(".past td:not(:first-child)")).chunks(3).map(row => row.join(" | ")) == [
      "March 2027 | May 2027 | Never",
      "May 2027 | March 2027 | April 2027",
      "April 2027 | Never | May 2027",
      "Never | Never | Never",
    ]
  })
}

test "in a large circle, everyone is told of their turns, even past the year that's listed" {
  play(() => {
    members = List.filled_by(14, i => joined("writer{i}"))
    for member in members {
      expect member.send(Server.turns.mine()).all(turn => turn.when is :likely(_))
    }
  })
}

test "everyone sees that a host kept a member out of a round, even once the break is over"
    with test_tabs {
  play(() => {
    c = circle()
    ann_id = id_of(c.host, "ann")
    c.host.send(Server.people.set_break(ann_id, true))
    c.start()
    c.host.send(Server.people.set_break(ann_id, false))
    expect c.cast() == ["bo", "cy", "di"]

    tab = c.ann.open_tab("/turns")
    expect tab.is_visible("Host started ann's break") and tab.is_visible("Host ended ann's break")
  })
}

test "the record has what hosts did to members, newest first, and nothing else" with test_tabs {
  play(() => {
    (host, ann, _) = (signed_in("host"), joined("ann"), newcomer("mal"))
    ann_id = id_of(host, "ann")
    host.send(Server.people.turn_away(id_of(host, "mal")))
    host.send(Server.people.set_break(ann_id, false))
    ann.send(Server.account.set_break(true))
    host.send(Server.people.remove(ann_id))
    host.send(Server.people.let_in(ann_id))
    expect signed_in("ann").open_tab("/turns").texts(css(".by-hosts td:first-child"))
      == ["Host let ann in", "Host removed ann", "Host let ann in"]
  })
}

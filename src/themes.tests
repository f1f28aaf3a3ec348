import test_tabs { BrowserTab, css }
import server/backend { fake_user }
import server/saved_state { fake_tx }
import server/scenarios
import ./hosting
import ./main { play }
import ./notebook
import ./prompt { Card }
import ./round { Offer, Round, first_of_march, five_prompts, march }
import ./rounds
import ./scene { circle, five_cards, five_with, joined, race, signed_in, tagged, write_prompt }
import ./state { circle_with }
import ./steps

fn add_line(tab: BrowserTab, line: Str) {
  tab.type("Theme", line)
  tab.click("Add")
}

fn rows(tab: BrowserTab) -> List<Text> { tab.texts(css(".list li div")) }

test "a member adds themes, removes one and takes that back" with scenarios, test_tabs {
  play(() => {
    tab = joined("ann").open_tab("/themes")
    expect tab.is_visible("Your list is empty, so anything goes.")
    expect tab.has_text(css("aside"), "your list stops counting 30 days after you're removed")
    for typed in ["Spiders ", "Non Con"] {
      tab.type("Theme", typed)
      tab.click("Add")
    }

    tab.click("Add infidelity")
    tab.click("Add non-con")
    expect tab.texts(css(".list li div")) == ["infidelity", "non con", "spiders"]
    expect tab.value("Theme") == ""

    tab.click("Remove non con")
    expect tab.texts(css(".list li div")) == ["infidelity", "spiders"]
    tab.click("Undo")
    expect tab.texts(css(".list li div")) == ["infidelity", "non con", "spiders"]
  })
}

test "each member has a list of their own, of up to 50 themes" with scenarios {
  play(() => {
    ann = joined("ann")
    for number in 1..=50 { ann.send(Server.themes.add("theme {number}")) }
    expect ann.send(Server.themes.add("one more")) fails e and e.message.contains("50 themes")

    host = signed_in("host")
    host.send(Server.themes.remove("theme 1"))
    expect host.send(Server.themes.mine()).is_empty()
    expect ann.send(Server.themes.mine()).size == 50
  })
}

test "the themes that rounds have shown are suggested, and private ones aren't"
    with scenarios, test_tabs {
  play(() => {
    c = circle()
    c.di.send(Server.themes.add("sea monsters"))
    c.start()
    c.di.send(Server.themes.add("seagulls"))
    _ = c.di.send(Server.notebook.add(tagged("Adrift", "seasickness")))
    c.ann.send(Server.steps.offer(1, five_cards()[..4] + [tagged("Low tide", "seaside")], ""))

    tab = c.bo.open_tab("/themes")
    tab.type("Theme", "sea")
    expect tab.texts(css("[role=option]")) == ["sea monsters", "seaside"]
    tab.visit("/notebook")
    tab.click("New prompt")
    tab.type("Themes", "sea")
    expect tab.texts(css("[role=option]")) == ["sea", "sea monsters", "seaside"]
  })
}

test "each theme on a line rules out the prompts that are tagged with it"
    with scenarios, test_tabs {
  play(() => {
    c = circle()
    tab = c.di.open_tab("/themes")
    add_line(tab, "Spiders, non-con")
    c.start()
    expect c.ann.send(Server.steps.offer(1, five_with("spiders"), "")) fails e
      and e.message.ends_with("won't write: spiders.")
    expect c.ann.send(Server.steps.offer(1, five_with("Non Con"), "")) fails e
      and e.message.ends_with("won't write: non con.")
    c.ann.send(Server.steps.offer(1, five_cards(), ""))
    expect rows(tab) == ["non-con", "spiders"]
  })
}

test "a line may be longer than a theme, and each of its themes is removed alone"
    with scenarios, test_tabs {
  play(() => {
    tab = joined("di").open_tab("/themes")
    expect tab.is_visible("Commas separate themes.")
    add_line(tab, "major character death, non-con, self-harm")
    expect rows(tab) == ["major character death", "non-con", "self-harm"]
    tab.click("Remove non-con")
    expect rows(tab) == ["major character death", "self-harm"]
  })
}

test "empty parts and repeats are dropped, and a line with no theme is refused"
    with scenarios, test_tabs {
  play(() => {
    tab = joined("di").open_tab("/themes")
    add_line(tab, "spiders")
    add_line(tab, ", SPIDERS,, war，hurt/comfort, War ,")
    expect rows(tab) == ["hurt/comfort", "spiders", "war"]
    add_line(tab, " , ,")
    expect tab.is_visible("Enter at least one theme.")
    expect rows(tab) == ["hurt/comfort", "spiders", "war"]
  })
}

test "a line that would take a list past 50 adds nothing, and stays in the field"
    with scenarios, test_tabs {
  play(() => {
    di = joined("di")
    di.send(Server.themes.add(List.filled_by(48, i => "theme {i}").join(",") + ",spiders"))
    tab = di.open_tab("/themes")
    add_line(tab, "war, ghosts")
    expect tab.has_text(css("form"), "50 themes") and tab.value("Theme") == "war, ghosts"
    expect di.send(Server.themes.mine()).size == 49
    add_line(tab, "spiders, war")
    expect rows(tab).size == 50 and rows(tab).has("war")
    di.send(Server.themes.add("War, spiders"))  // A full list still takes what it already has.
  })
}

test "a line with one theme that's too long adds nothing, and stays in the field"
    with scenarios, test_tabs {
  play(() => {
    di = joined("di")
    (tab, line) = (di.open_tab("/themes"), "war, " + "x".repeat(41))
    add_line(tab, line)
    expect tab.has_text(css("form"), "40 characters") and tab.value("Theme") == line
    expect di.send(Server.themes.mine()).is_empty()
  })
}

test "a line that's added during a round counts from the next" with scenarios {
  play(() => {
    c = circle()
    c.start()
    c.di.send(Server.themes.add("war, ghosts"))
    c.ann.send(Server.steps.offer(1, five_with("war"), ""))
    c.host.send(Server.hosting.call_off(1, :cut))
    c.start()
    expect c.bo.send(Server.steps.offer(2, five_with("war"), "")) fails e
      and e.message.ends_with("won't write: war.")
  })
}

test "of two lines that are sent at once and don't both fit, one is added whole" with scenarios {
  play(() => {
    di = joined("di")
    di.send(Server.themes.add(List.filled_by(47, i => "theme {i}").join(",")))
    replies = race(di.new_call(Server.themes.add("a, b")), di.new_call(Server.themes.add("c, d")))
    saved = replies.find_where(reply => reply.status() == 200) else panic("neither was saved")
    listed = di.send(Server.themes.mine())
    expect listed.size == 49 and listed[..2].join(", ") == ["a, b", "c, d"][saved]
    expect replies[1 - saved].contains("50 themes")
  })
}

test "a pasted list has a theme for each line, once it's added" with scenarios, test_tabs {
  play(() => {
    c = circle()
    tab = c.di.open_tab("/themes")
    tab.paste("Theme", "needles\nvomit\n\nDrowning\n")
    expect c.di.send(Server.themes.mine()).is_empty()
    tab.click("Add")
    expect rows(tab) == ["drowning", "needles", "vomit"]

    tab.type("Theme", "gore, ")
    tab.paste("Theme", "war\r\nhurt/comfort")
    tab.click("Add")
    expect rows(tab) == ["drowning", "gore", "hurt/comfort", "needles", "vomit", "war"]
    c.start()
    expect c.ann.send(Server.steps.offer(1, five_with("needles"), "")) fails e
      and e.message.ends_with("won't write: needles.")
  })
}

test "lines that are pasted in the middle of a field leave the caret after them"
    with scenarios, test_tabs {
  play(() => {
    tab = joined("ann").open_tab("/themes")
    tab.type("Theme", "gore, ar")
    for _ in 0..2 { tab.press("arrowleft") }
    tab.paste("Theme", "needles\nsp")
    tab.press("e")
    expect tab.value("Theme") == "gore, needles, spear"

    tab.visit("/notebook")
    tab.click("New prompt")
    tab.type("Themes", "gore, ar")
    for _ in 0..2 { tab.press("arrowleft") }
    tab.paste("Themes", "needles\nsp")
    tab.press("e")
    expect tab.texts(css(".chip > :first-child")) == ["gore", "needles"]
    expect tab.value("Themes") == " spear"
  })
}

test "a line break separates a prompt's themes, pasted or sent directly" with scenarios, test_tabs {
  play(() => {
    c = circle()
    c.di.send(Server.themes.add("spiders"))
    c.start()
    tab = c.ann.open_tab("/")
    tab.click("New prompt")
    tab.type("Prompt", "Snowed in")
    tab.paste("Themes", "angst\nspiders")
    expect c.ann.send(Server.notebook.list()).is_empty()
    tab.click("Save")
    expect tab.texts(css(".prompt .badge")) == ["angst", "spiders"]
    expect tab.is_visible("Ruled out this round: spiders")

    cards = five_cards()[1..] + [tagged("Low tide", "angst\nspiders")]
    expect c.ann.send(Server.steps.offer(1, cards, "")) fails e
      and e.message == "“Low tide” has a theme that someone won't write: spiders."
  })
}

test "a line break alone is no theme, and a semicolon or a tab doesn't separate" with scenarios {
  play(() => {
    di = joined("di")
    expect di.send(Server.themes.add("\n")) fails e and e.message == "Enter at least one theme."
    di.send(Server.themes.add("gore; blood"))
    di.send(Server.themes.add("body\thorror\rwar"))
    expect di.send(Server.themes.mine()) == ["body horror", "gore; blood", "war"]
  })
}

// There are few of these, so that an input often has a repeat, or another spelling of a theme.
table Part    | typed: Str {
  spiders     | "spiders"
  shouted     | " SPIDERS "
  hyphenated  | "non-con"
  spaced      | "Non  Con"
  slashed     | "hurt/comfort"
  other_marks | `a;b.c|d&e "f`
  longest     | " the forty characters of a very long name "
  emoji       | "🕷"
  empty       | ""
  wide_space  | "\u{3000}"
}

table Separator   | typed: Str {
  plain           | ","
  wide            | "，"
  ideographic     | "、"
  arabic          | "،"
  line_feed       | "\n"
  carriage_return | "\r"
  windows         | "\r\n"
}

data Input { first: Part, rest: List<(Separator, Part)> } where rest.size <= 5

fn Input.typed(self) -> Text {
  @first.typed + @rest.map(((separator, part)) => "{separator.typed}{part.typed}").join("")
}

// A line break can be pasted, but not typed.
fn Input.with_commas(self) -> Text { @typed().replace("\n", ",").replace("\r", ",") }

// The parts that aren't blank.
fn Input.themes(self) -> List<Text> {
  ([@first] + @rest.map(it => it.1)).map(part => Text(part.typed)).filter(it => not it.is_blank())
}

test "an input leaves a list as adding its themes one at a time would" (
  earlier: Input,
  later: Input,
) with scenarios {
  set_time_limit(5m)
  play(() => {
    (ann, bo) = (joined("ann"), joined("bo"))
    for input in [copy earlier, copy later] {
      is_refused = ann.send(Server.themes.add(input.typed())) fails _
      for one in input.themes() { bo.send(Server.themes.add(one)) }
      expect is_refused == input.themes().is_empty()
      expect ann.send(Server.themes.mine()) == bo.send(Server.themes.mine())
    }
  })
}

test "a theme with a semicolon rules out a prompt that's tagged with it on the page"
    with scenarios, test_tabs {
  play(() => {
    c = circle()
    add_line(c.di.open_tab("/themes"), "Steins;Gate")
    c.start()
    tab = c.ann.open_tab("/")
    tab.click("New prompt")
    write_prompt(tab, "Tuesday again", ["Steins;Gate"])
    expect tab.is_visible("Ruled out this round: steins;gate")
  })
}

test "a prompt's field makes the same themes of an input as a list does" (input: Input)
    with scenarios, test_tabs {
  set_time_limit(5m)
  if input.themes().is_empty() { return }
  play(() => {
    ann = joined("ann")
    ann.send(Server.themes.add(input.typed()))
    listed = ann.send(Server.themes.mine())

    tab = ann.open_tab("/notebook")
    tab.click("New prompt")
    write_prompt(tab, "Snowed in", [input.with_commas()])
    tags = tab.texts(css(".prompt .badge"))
    expect tags.size == listed.size and tags.all(tag => theme.is_among(tag, listed))
  })
}

test "pasting a list, in any two pieces, is like adding its themes one at a time" (
  input: Input,
  cut: u8,
) with scenarios, test_tabs {
  set_time_limit(5m)
  if input.themes().is_empty() { return }
  whole = input.typed()
  first = whole.first_bytes(cut)
  pieces = [Text(first), Text(whole[first.size..])].filter(it => not it.is_empty())
  play(() => {
    (ann, bo) = (joined("ann"), joined("bo"))
    for one in input.themes() { bo.send(Server.themes.add(one)) }
    _ = bo.send(Server.notebook.add(Card { text: "Snowed in", themes: input.themes() }))

    tab = ann.open_tab("/themes")
    for piece in pieces { tab.paste("Theme", piece) }
    expect ann.send(Server.themes.mine()).is_empty()
    tab.click("Add")
    expect ann.send(Server.themes.mine()) == bo.send(Server.themes.mine())

    tab.visit("/notebook")
    tab.click("New prompt")
    tab.type("Prompt", "Snowed in")
    for piece in pieces { tab.paste("Themes", piece) }
    tab.click("Save")
    expect ann.send(Server.notebook.list()).map(it => it.idea.card)
      == bo.send(Server.notebook.list()).map(it => it.idea.card)
  })
}

test "a trademark sign doesn't get a theme past a list" with scenarios, test_tabs {
  play(() => {
    c = circle()
    c.ann.send(Server.themes.add("trauma, gore"))
    c.bo.send(Server.themes.add("Angst™"))
    c.start()
    for tag in ["Trauma™", "trauma℠", "angst", "ⓖⓞⓡⓔ"] {
      expect c.ann.send(Server.steps.offer(1, five_with(tag), "")) fails e
        and e.message.contains("won't write")
      _ = c.ann.send(Server.notebook.add(tagged("About {tag}", tag)))
    }

    _ = c.ann.send(Server.notebook.add(tagged("Low tide", "traumatic")))
    expect c.ann.open_tab("/").texts(css(".desk .danger"))
      == ["ⓖⓞⓡⓔ", "angst", "trauma℠", "trauma™"].map(tag => "Ruled out this round: {tag}")
    c.ann.send(Server.steps.offer(1, five_with("traumatic"), ""))
    c.ann.send(Server.themes.add("Trauma™"))
    expect c.ann.send(Server.themes.mine()) == ["gore", "trauma"]
  })
}

test "a list that was saved with two spellings keeps each until it's removed" {
  var db = circle_with([])
  ann = fake_user("ann")
  db.save_themes("ann", ["trauma", "trauma™"])
  add(ann, edit db, "war, trauma℠")
  expect mine(ann, db) == ["trauma", "trauma™", "war"]

  (removed, left): (Theme, List<Theme>) =
    each(("trauma", ["trauma™", "war"]), ("trauma™", ["trauma", "war"]), ("TRAUMA", ["war"]))

  remove(ann, edit db, removed)
  expect mine(ann, db) == left
}

test "a round whose saved offer has a tag that's now ruled out is shown, cut and picked" {
  now = first_of_march()
  offer = Offer { prompts: five_prompts("trauma™"), note: "", at: now }
  before = circle_with([Round { ..march(), ruled_out: ["trauma"], offer }])
  var cut = copy before, cutting = fake_tx("bo", now)
  steps.cut(fake_user("bo"), edit cut, edit cutting, 1, [0, 1, 4], "")
  saved_state.run_rules(before, cut, edit cutting)
  var picked = copy cut, picking = fake_tx("cy", now)
  steps.pick(fake_user("cy"), edit picked, edit picking, 1, 4, "")
  saved_state.run_rules(cut, picked, edit picking)
  expect cutting.broken_rule is none and picking.broken_rule is none

  board = rounds.one(fake_user("ann"), picked, now, 1)
  expect board.ruled_out == ["trauma"] and board.winner == 4
  expect board.offered[4].themes == ["au", "trauma™"]
}

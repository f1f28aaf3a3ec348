// What has to be readable at any width from 320 pixels. These run in Chromium.
import test_tabs { BrowserTab, css, in_row }
import server/scenarios { wait }
import ./main { play }
import ./scene { add_to_notebook, circle, five_cards, flag, newcomer, signed_in, tagged }
import ./steps
import ./theme { Theme }
import ./themes

with scenarios, test_tabs

// Nothing that `parts` selects is cut off, spills out of its box, or touches another of them.
fn expect_readable(tab: BrowserTab, parts: Str) {
  expect not tab.overflows_horizontally(css("html"))
  expect not tab.overflows_horizontally(css(parts))
  boxes = tab.bounding_boxes(css(parts))
  for i, box in boxes { expect boxes[..i].filter(other => other.overlaps(box)) == [] }
}

fn fit_across(tab: BrowserTab, parts: Str, width: Int) -> Bool {
  tab.bounding_boxes(css(parts)).all(box => box.x >= 0.0 and box.x + box.width <= F64(width))
}

test "on a phone, a host reads each newcomer's name and address in full, and answers them" {
  play(() => {
    asking: List<(Text, Text)> = [
      ("Wren", "wren.harper@example.com"),
      ("Wren", "wren.harper@example.org"),
      ("w".repeat(40), "{"w".repeat(48)}@example.com"),
    ]
    for (name, email) in asking {
      (mailbox, domain) = email.cut('@')
      _ = newcomer(mailbox, pen_name: name, domain: domain else never)
    }

    office = signed_in("host").open_tab("/people")
    office.resize(each(320, 390), 800)
    expect office.texts(css(".list small")).sorted() == asking.map(it => it.1)
    is_letting_in = each(true, false)
    for (name, email) in asking {
      expect not office.overflows_horizontally(css("html, .list, .list *"))
      office.click(in_row(email, if is_letting_in { "Let {name} in" } else { "Turn {name} away" }))
    }

    expect not office.is_visible("Asking to join")
      and not office.overflows_horizontally(css("html"))
  })
}

// Whatever shows a prompt or a theme, and the controls beside those.
const themes_and_controls = """
  .prompt > p, .winner > p, main q, main .badge, main td small, .prompt > footer > small, .list li > div,
  main button, .card-tick input
  """

fn expect_themes_readable(tab: BrowserTab, widths: [Int]) {
  for width in widths {
    tab.resize(width, 800)
    expect_readable(tab, themes_and_controls)
    expect not tab.overflows_horizontally(css("main, main :is(section, ul, li, .tags, .winner)"))
    expect fit_across(tab, themes_and_controls, width)
    if tab.is_visible(css(".prompt")) { expect_readable(tab, ".prompt") }
  }
}

test "long themes can be read at each step of a round, and cover nothing" {
  set_time_limit(5m)
  play(() => {
    (c, widths, avoided) = (circle(), [320, 360, 900, 1024, 1280], Theme("m".repeat(40)))
    cards = [
      tagged("Snowed in", "недопонимание между главными персонажами"),
      tagged("Locked out", "w".repeat(40)),
      tagged("Left behind", "alternate universe - canon divergence"),
    ] + five_cards()[3..]
    c.di.send(Server.themes.add(avoided))
    add_to_notebook(c.ann, cards)
    c.start()
    expect_themes_readable(c.di.open_tab("/themes"), widths)
    expect_themes_readable(c.ann.open_tab("/notebook"), widths)
    expect_themes_readable(c.ann.open_tab("/"), widths)

    c.ann.send(Server.steps.offer(1, cards, ""))
    expect_themes_readable(c.bo.open_tab("/"), widths)
    flag(c.di, 2, named: avoided)
    expect_themes_readable(c.bo.open_tab("/"), widths)
    c.bo.send(Server.steps.cut(1, [0, 1, 3], ""))
    expect_themes_readable(c.cy.open_tab("/"), widths)
    c.cy.send(Server.steps.pick(1, 0, ""))
    for address in ["/", "/archive", "/archive/1"] {
      expect_themes_readable(c.di.open_tab(address), widths)
    }
  })
}

test "the themes that are often avoided fit their column where it's narrowest" {
  play(() => expect_themes_readable(signed_in("host").open_tab("/themes"), [600, 624]))
}

// ## Any text, at any width

type Width = Int where 320 <= it <= 1440
type Length = Int where 1 <= it <= 40

table Letters | sample: Str {
  widest      | "w"
  words       | "alternate universe - canon divergence "
  cyrillic    | "недопонимание между главными персонажами"
  chinese     | "死"
  emoji       | "🕷"
  dotted      | "wren.harper."
}

fn Letters.text(self, length: Int) -> Text {
  @sample.repeat(length).chars.list()[..length].map(c => "{c}").join("")
}

test "any newcomer's name and address can be read, at any width" (
  letters: Letters,
  name_length: Length,
  mailbox_length: Length,
  width: Width,
) {
  set_time_limit(5m)
  play(() => {
    (name, mailbox) = (letters.text(name_length), "w".repeat(mailbox_length))
    domain: Text = "{"w".repeat(60)}.org"
    _ = newcomer(mailbox, pen_name: name, domain: domain)
    office = signed_in("host").open_tab("/people")
    for pixels in [320, width] {
      office.resize(pixels, 800)
      expect office.has_text(css(".list li > div"), name.trim())
        and office.is_visible("{mailbox}@{domain}")
      expect_readable(office, ".list li > div, .list li button")
      expect not office.overflows_horizontally(css(".list, .list *"))
    }
  })
}

// Something that's drawn over the page, such as a dialog, fits the window and shows all of `text`.
fn expect_popup_readable(tab: BrowserTab, popup: Str, text: Str, width: Int) {
  wait(1s)  // It may slide in.
  expect tab.has_text(css(popup), text)
  expect not tab.overflows_horizontally(css("html, {popup}, {popup} *:not(.sr-only, input)"))
  expect fit_across(tab, popup, width)
}

// A run takes seconds, so these are just the widths at which some column is narrowest.
table Squeeze     | width: Int {
  phone           | 320
  beside_the_list | 624
  tablet          | 768
  three_columns   | 896
  laptop          | 1024
}

test "the longest theme in any script can be read wherever it's shown" (
  letters: Letters,
  squeeze: Squeeze,
) {
  set_time_limit(5m)
  expect_readable_everywhere(letters, squeeze.width)
}

test "the widest theme can be read wherever it's shown, in the narrowest columns" {
  set_time_limit(5m)
  expect_readable_everywhere(:widest, each(320, 896))
}

fn expect_readable_everywhere(letters: Letters, width: Int) {
  stem = letters.text(39)
  (avoided, allowed) = (Theme("{stem}m"), Theme("{stem}w"))
  play(() => {
    c = circle()
    cards = five_cards().map(card => tagged(card.text, "{allowed}, war"))
    c.di.send(Server.themes.add(avoided))
    add_to_notebook(c.ann, cards + [tagged("Low tide", avoided)])
    c.start()

    tab = c.di.open_tab("/themes")
    expect_themes_readable(tab, [width])
    tab.click("Remove {avoided}")
    expect_popup_readable(tab, ".toast", avoided, width)
    tab.paste("Theme", avoided)
    expect_popup_readable(tab, "[role=listbox]", avoided, width)

    for address in ["/", "/notebook"] {
      desk = c.ann.open_tab(address)
      expect_themes_readable(desk, [width])
      desk.click("Edit Snowed in")
      expect_popup_readable(desk, "dialog", allowed, width)
      desk.paste("Themes", avoided)
      expect_popup_readable(desk, "[role=listbox]", avoided, width)
      desk.press("escape")
      desk.click("Cancel")
    }

    c.ann.send(Server.steps.offer(1, cards, ""))
    cutter = c.bo.open_tab("/")
    cutter.resize(width, 800)
    cutter.click("Choose Snowed in")
    cutter.click("Flag Sworn in")
    cutter.click("Which ruled-out theme does it have?")
    expect_popup_readable(cutter, "[role=listbox]", avoided, width)
    cutter.click(css("[role=option]"))
    cutter.click("Flag it")
    expect_themes_readable(cutter, [width])

    c.bo.send(Server.steps.cut(1, [0, 1, 2], ""))
    c.cy.send(Server.steps.pick(1, 0, ""))
    for address in ["/", "/archive"] { expect_themes_readable(c.di.open_tab(address), [width]) }
  })
}

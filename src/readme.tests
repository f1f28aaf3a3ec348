// Follows the example in README.md, in one tab.
import test_tabs { BrowserTab, css, open_tab }
import server/scenarios { checkpoint }
import ./main { play }
import ./scene { confirm, five_cards, mailed_code, sign_in_by_form }

fn become(tab: BrowserTab, name: Str) {
  tab.click("Your account")
  tab.click("Sign out")
  sign_in_by_form(tab, name, "a-password")
}

fn write(tab: BrowserTab, text: Str, theme: Str) {
  tab.click("New prompt")
  tab.type("Prompt", text)
  tab.type("Themes", theme)
  tab.click("Save")
}

test "README.md's example goes from no data to a first winner" with scenarios, test_tabs {
  set_time_limit(2m)
  play(() => {
    (tab, since) = (open_tab("/"), checkpoint())
    sign_in_by_form(tab, "host", "a-password")
    tab.click("People")
    for name in ["Ann", "Bo"] {
      tab.type("Their pen name", name)
      tab.type("Their email", "{name.lower_ascii()}@example.com")
      tab.click("Send invitation")
    }

    for name in ["ann", "bo"] {
      tab.visit("/reset#{mailed_code(name, since)}")
      tab.type("Password", "a-password")
      tab.click("Set password")
    }

    tab.click("Sign in with it")
    sign_in_by_form(tab, "bo", "a-password")
    tab.click("Won't write")
    tab.type("Theme", "spiders")
    tab.click("Add")

    become(tab, "host")
    tab.type(css("select"), "None")
    tab.click("Start March's round")
    expect tab.texts(css(".ruled-out .badge")) == ["spiders"]
    write(tab, "Caught in the web", "spiders")
    expect tab.is_visible("Ruled out this round: spiders")
      and not tab.is_visible("Offer Caught in the web")
    for card in five_cards() { write(tab, card.text, "fluff") }
    confirm(tab, "Offer these five")

    become(tab, "ann")
    for text in ["Snowed in", "Locked out", "Left behind"] { tab.click("Choose {text}") }
    confirm(tab, "Keep these three")

    become(tab, "bo")
    tab.click("Choose Snowed in")
    confirm(tab, "Pick this one")
    expect tab.is_visible("The prompt for March 2027")
      and tab.texts(css(".winner > p")) == ["Snowed in"]
  })
}

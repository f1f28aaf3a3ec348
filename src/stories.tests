import test_tabs { css }
import server/scenarios
import ./main { play }
import ./scene { circle, month }

with scenarios

test "members link their stories to a prompt, and the archive counts them" with test_tabs {
  play(() => {
    c = circle()
    for month in [3, 4] {
      c.start(month)
      c.finish()
    }

    c.di.send(Server.stories.add(1, "Late for March", "https://example.org/0"))
    c.di.send(Server.stories.add(2, "Thaw", "https://example.org/1"))
    tab = c.ann.open_tab("/")
    tab.type("Your story's title", "Frost")
    tab.type("Its address", "javascript:alert(1)")
    tab.click("Share")
    expect tab.is_visible("Enter the story's whole address, beginning with https://.")
    tab.type("Its address", "https://example.org/2")
    tab.click("Share")
    expect not tab.is_visible("Share") and not tab.is_visible("Take down Thaw")

    tab.click("Edit Frost")
    tab.type("Your story's title", "Hoarfrost")
    tab.click("Save")
    expect tab.texts(css(".stories a")) == ["Thaw", "Hoarfrost"]
    expect tab.texts(css(".stories small")) == ["by di", "by ann"]
    expect tab.attribute("Hoarfrost", "href") == "https://example.org/2"
    tab.click("Archive")
    expect tab.texts(css("td:last-child")) == ["2", "1"]
  })
}

test "a story needs a winning prompt, and a member shares one for each" {
  play(() => {
    c = circle()
    sharing = Server.stories.add(1, "Thaw", "https://example.org/1")
    expect c.di.send(sharing) fails e and e.kind is :not_found
    c.start()
    expect c.di.send(sharing) fails e and e.message.contains("no winning prompt")
    c.finish()
    c.di.send(sharing)
    expect c.di.send(sharing) fails e and e.message.contains("already shared")
  })
}

test "only its author or a host takes a story down" with test_tabs {
  play(() => {
    c = circle()
    c.start()
    c.finish()
    c.di.send(Server.stories.add(1, "Thaw", "https://example.org/1"))
    seen = copy c.bo.send(Server.stories.list(1))[0].story
    expect c.bo.send(Server.stories.remove(1, Seen.of(seen))) fails e and e.kind is :forbidden

    tab = each(copy c.host, copy c.di).open_tab("/archive/1")
    tab.click("Take down Thaw")
    tab.click("Take it down")
    expect c.bo.send(Server.stories.list(1)).is_empty()
    expect c.di.send(Server.stories.update(1, Edit.of(seen.details, seen.details))) fails e
      and e.message == "Your story's link has been taken down."
  })
}

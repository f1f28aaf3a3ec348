// A member's own list of the themes that they won't write.
import icons { Icon }
import widgets/combobox
import widgets/toasts
import ../../share/common_themes { often_avoided }
import ../../src/theme { Theme }
import ../../src/themes
import ./layout { Shell }
import ./pasting
import ./words { suggestions }

view ThemesScreen() at "/themes" in Shell {
  live mine = await Server.themes.mine()
  live known = await Server.themes.known()

  <title>"Themes I won't write"</title>
  <hgroup>
    <h1>"Themes I won't write"</h1>
    <p>"Nobody can offer a prompt that's tagged with one of these. You don't have to say why."</p>
  </hgroup>
  <div class="columns" style.--gap="2rem" style.align-items="start">
    <div class="wide card stack" style.--gap="1rem">
      <AddForm offered={@known.filter(it => not @mine.has(it))}/>
      if @mine.is_empty() {
        <p class="empty">"Your list is empty, so anything goes."</p>
      }
      <ul class="list" aria-label="Your themes" tabindex="-1">
        for avoided in @mine key avoided { <ThemeRow avoided={avoided}/> }
      </ul>
    </div>
    <aside class="stack" style.--gap="0.75rem">
      <h2>"Only you see this list"</h2>
      <p class="muted">
        "When a round begins, everyone's lists are merged into one, with no names on it. The app never says whose a theme is, even to a host. But people can compare rounds and work out which are yours, after you join, or when your list stops counting 30 days after you're removed."
      </p>
      <p class="muted">"A change counts from the next round, and not in one that's under way."</p>
      <QuickAdd
        offered={often_avoided.filter_map(it => Theme.of(it)).filter(it => not @mine.has(it))}
      />
    </aside>
  </div>
}

view AddForm(offered: List<Theme>) {
  var typed = ""
  live pasted = pasting.several_lines("theme", @typed, on.paste: @typed = value)

  // allow(unchecked-edit): it only adds, and its field never shows a saved theme.
  <form
    class="inline-form"
    on.submit={
      await Server.themes.add(form)
      @typed = ""
    }
  >
    <div>
      <combobox.Combobox
        id="theme"
        name="typed"
        aria-label="Theme"
        aria-describedby="commas-hint"
        placeholder="Such as “spiders, zombies”"
        no_options=""
        required
        text={@typed}
        options={suggestions(offered, @typed)}
        on.input={@typed = value}
        on.paste={@pasted.take_over(event)}
        on.beforeinput={@pasted.take_over(event)}
        on.pick={@typed = value}
      >
        view row(option) { "{option}" }
      </combobox.Combobox>
    </div>
    <button class="primary">"Add"</button>
    <small id="commas-hint" class="muted" style.width="100%">"Commas separate themes."</small>
  </form>
}

view ThemeRow(avoided: Theme) {
  <li>
    <Icon name={icons.ban} class="muted"/>
    <div>{avoided}</div>
    <button class="ghost small" aria-label="Remove {avoided}" on.click={remove(avoided)}>
      "Remove"
    </button>
  </li>
}

action remove(avoided: Theme) {
  overlap if running

  await Server.themes.remove(avoided)
  if await toasts.show_with_button("Removed “{avoided}”.", "Undo") {
    await Server.themes.add(avoided)
  }
}

view QuickAdd(offered: List<Theme>) {
  if not offered.is_empty() { <h2>"Often avoided"</h2> }
  <div class="tags">
    for common in offered key common {
      <button class="small" aria-label="Add {common}" on.click={await Server.themes.add(common)}>
        <Icon name={icons.plus}/>
        {common}
      </button>
    }
  </div>
}

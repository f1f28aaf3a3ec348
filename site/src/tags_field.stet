// The field for a prompt's themes. A MultiSelect would also split them at semicolons and tabs.
import editing { Draft }
import unicode
import widgets/combobox
import ../../share/separators
import ../../src/theme { Theme }
import ./pasting
import ./words { suggestions }

// What's being typed is already the last of `tags`, so saving never leaves it out. The others are
// shown as chips.
pub view TagsField(edit tags: Draft<List<Text>>, known: List<Theme>) {
  var text = ""
  live all = @tags.map(tag => Text(tag.text()))

  // The text is dropped if an edit from another screen replaces the tags.
  live typed = Text(if @all.last() == unicode.trim(@text) { unicode.trim(@text) } else { "" })
  live in_field = if @typed.is_empty() { "" } else { @text }
  live chips = Set.of(if @typed.is_empty() { @all[..] } else { @all[..@all.size - 1] }).into_list()
  live options = tag_options(known, @typed, @chips)
  live list = combobox.choices(
    @options,
    mode: if @typed.is_empty() { :suggest } else { :auto_highlight },
    on.pick: show(@chips + [value], ""),
  )
  live pasted = pasting.several_lines("tags", @in_field, has_chips: true, on.paste: {
    enter(value)
    @list.close()
  })

  fn show(take done: List<Text>, take unfinished: Text) {
    @tags.set(
      (done + [copy unfinished])
        .filter(tag => not tag.is_blank())
        .map(tag => Text(unicode.trim(tag)))
    )
    @text = unfinished
  }

  fn enter(input: Str) {
    var parts = separators.split(input).map(part => Text(part))
    unfinished = parts.pop() else never
    show(@chips + parts, unfinished)
    @list.start_over()
  }

  fn others(tag: Str) -> List<Text> { @chips.filter(it => it != tag) }

  fn correct(tag: Text) {
    show(others(tag) + [@typed], tag)
    Window.focus("tags")
  }

  fn press(key: KeyEvent) {
    is_typing = @list.is_open or not @typed.is_empty()  // Otherwise Enter sends the form.
    if @list.press(key) { return }
    match key.key {
      "Enter" if is_typing => {
        @text = ""
        @list.close()
      }
      "Backspace" if @typed.is_empty() and not key.repeat => correct(@chips.last() else return)
      else => return
    }

    key.prevent_default()
  }

  <label for="tags">"Themes"</label>
  <div class="multi-select" aria-live="polite">
    for tag in @chips key tag {
      <span class="chip">
        <button type="button" class="plain" aria-label="Correct {tag}" on.click={correct(tag)}>
          {tag}
        </button>
        <button
          type="button"
          class="plain chip-remove"
          aria-label="Remove {tag}"
          on.click={
            show(others(tag), @typed)
            Window.focus("tags")
          }
        >
          "×"
        </button>
      </span>
    }
    <input
      id="tags"
      role="combobox"
      autocomplete="off"
      aria-autocomplete="list"
      aria-expanded={@list.is_showing}
      aria-controls={@list.id}
      aria-activedescendant={@list.active_id}
      value={@in_field}
      on.paste={@pasted.take_over(event)}
      on.beforeinput={@pasted.take_over(event)}
      on.input={enter(value)}
      on.keydown={press(event)}
      on.click={@list.open()}
      on.blur={@list.close()}
    />
    <combobox.Listbox list={@list}>
      view row(option) { {option} }
    </combobox.Listbox>
  </div>
}

// Enter takes the first option, so that has to be what was typed. Otherwise "death" would turn into
// "major character death".
fn tag_options(known: [Theme], typed: Str, chips: [Text]) -> List<Text> {
  matches =
    suggestions(known, typed).map(it => Text(it)).filter(it => it != typed and not chips.has(it))
  if typed.is_empty() { matches } else { [Text(typed)] + matches }
}

// Putting several lines into a field for themes. The browser would join them with spaces, which
// would make one theme of them.
import ../../share/separators

// This is for the field that has this id, and holds `text`. `on.paste` is given the field's new
// text, with a comma for each line break. A field that `has_chips` only keeps the last theme.
pub helper several_lines(id: Str, text: Str, has_chips: Bool = false, on.paste: Text) {
  // Call this from `on.paste`, and also from `on.beforeinput`, which hears of text that's dragged
  // in, or that a phone's keyboard pastes. It leaves an edit with no line break to the browser.
  pub fn take_over(event: TextEvent) {
    inserted = separators.breaks_as_commas(event.text) else return
    (start, end) = event.selection else return
    event.prevent_default()
    before: Text = "{text[..start]}{inserted}"
    on.paste(before + text[end..])
    Window.place_caret(
      id,
      if has_chips { separators.split(before).last() else never } else { before },
    )
  }
}

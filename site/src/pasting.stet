// Putting several lines into a field for themes. The browser would join them with spaces, which
// would make one theme of them.

// What a field should hold on each side of its caret.
pub data Pasted { before: Text, after: Text }

// Takes over an edit that brings a line break to a field that holds `text`, and puts a comma for
// each break. Returns none for any other edit. It's for `on.paste`, and also for `on.beforeinput`,
// which hears of text that's dragged in, or that a phone's keyboard pastes.
pub fn with_lines(event: TextEvent, text: Str) -> Pasted? {
  lines = event.text.replace("\r\n", "\n").replace("\r", "\n")
  if not lines.has('\n') { return none }
  (start, end) = try event.selection
  event.prevent_default()
  Pasted { before: "{text[..start]}{lines.replace("\n", ", ")}", after: text[end..] }
}

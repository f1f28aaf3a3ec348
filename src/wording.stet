// How prompts and pen names are compared. Themes have a looser way of their own.
import unicode

// Leaves out capitals, and what a page wouldn't show, such as a second space. README.md's known
// bugs have two characters that get past this.
pub fn of(text: Str) -> Text {
  visible = unicode.split_where(text, unicode.is_default_ignorable).join("")
  unicode.name_key(unicode.words(visible).join(" "))
}

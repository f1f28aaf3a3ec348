// A prompt, as it's kept in a notebook and offered in a round.
import calls
import unicode
import ./theme { Theme, ThemeSet }
import ./wording

pub type PromptText = Text
  where not it.is_blank() and it.char_count() <= 280, "Write a prompt of up to 280 characters."

// A prompt with no tags could never be ruled out, so it needs at least one.
pub type Tags = List<Theme> where 1 <= it.size <= 6, "Tag it with one to six themes."

pub data Prompt { text: PromptText, themes: Tags }

// A prompt as the page shows it and sends it. In one that's sent, each tag may be several themes
// with commas or line breaks between them, so the limits wait until it's tidied.
pub data Card { text: PromptText, themes: List<Text> }

pub fn Prompt.card(self) -> Card { Card { text: @text, themes: @themes.map(it => Text(it)) } }

pub fn Card.tidied(self) -> Prompt {
  claim if succeeds { result.has_tags_of(self) }

  text = PromptText.of(unicode.trim(@text)) else panic("trimming leaves the words")
  sent = @themes.flat_map(input => theme.parse(input))
  themes = Tags.of(theme.merged(sent))
    else fail calls.invalid("Tag it with one to six themes.", field: "themes")
  prove every input in @themes { theme.keeps_input(themes, input) } by {
    prove theme.has_all(themes, theme.parse(input))
  }

  Prompt { text, themes }
}

// Whether the prompt has every tag that the card was sent with.
pub spec fn Prompt.has_tags_of(self, card: Card) -> Bool {
  every input in card.themes { theme.keeps_input(@themes, input) }
}

// Any prompt with this `wording` counts as also tagged with the theme, since one was flagged as it.
pub data Flagged { wording: Text, theme: Theme }

// Returns the themes that rule it out, of those that it's tagged with or has been flagged as.
pub fn Prompt.clashes(self, ruled_out: ThemeSet, flagged: [Flagged]) -> List<Theme> {
  claim result.is_empty()
    == ((every tag in @themes { not ruled_out.has(tag) }) and every earlier in flagged {
      earlier.wording != wording.of(@text) or not ruled_out.has(earlier.theme)
    })

  own_wording = wording.of(@text)
  flags = flagged.filter(it => it.wording == own_wording and ruled_out.has(it.theme))

  // An earlier release may have saved two spellings of one tag, such as "trauma" and "trauma™".
  tags = theme.merged(@themes.filter(tag => ruled_out.has(tag)))
  theme.extended(tags, flags.map(it => it.theme))
}

// Two prompts are the same if their words are, whatever their tags.
pub fn Prompt.is_same(self, other: Prompt) -> Bool {
  claim if @text == other.text { result }

  wording.of(@text) == wording.of(other.text)
}

// A prompt, drawn as an index card.
import locale
import ../../src/prompt { Card }
import ../../src/theme { Theme }

// `children` go in the card's corner, beside its tags.
pub view PromptCard(card: Card, children: view(), ...li) {
  <li class="prompt" ...>
    <p>{card.text}</p>
    <footer>
      <Tags themes={card.themes}/>
      children()
    </footer>
  </li>
}

// Marks a prompt in a notebook that can't be offered in the round that's open.
pub view Clashes(themes: List<Theme>) {
  <small class="danger">"Ruled out this round: {locale.list(themes.map(it => Text(it)))}"</small>
}

pub view Tags(themes: List<Text>) {
  <span class="tags">
    for i, tag in themes key i { <span class="badge">{tag}</span> }
  </span>
}

// A prompt, drawn as an index card.
import ../../src/prompt { Card }

// `children` go in the card's corner, beside its tags.
pub view PromptCard(card: Card, children: view(), ...li) {
  <li class="prompt" ...>
    <p>{card.text}</p>
    <footer>
      <Tags themes={card.themes}/>
      children()
    </footer>
  </li>
}

pub view Tags(themes: List<Text>) {
  <span class="tags">
    for i, tag in themes key i { <span class="badge">{tag}</span> }
  </span>
}

// A prompt in the member's own notebook, which they can edit.
import icons { Icon }
import locale
import ../../src/notebook { ListedIdea }
import ./prompt_card { PromptCard }
import ./prompt_editor { EditPromptDialog }

// `children` go beside the button to edit it. It's marked if the open round rules it out.
pub view IdeaCard(listed: ListedIdea, children: view()) {
  live idea = listed.idea
  live clashes = listed.clashes.map(it => Text(it))
  var is_editing = false

  <PromptCard card={@idea.card} class.barred={not @clashes.is_empty()}>
    <button
      class="ghost icon small"
      aria-label="Edit {@idea.card.text}"
      on.click={@is_editing = true}
    >
      <Icon name={icons.pencil}/>
    </button>
    children()
    if not @clashes.is_empty() {
      <small class="danger">"Ruled out this round: {locale.list(@clashes)}"</small>
    }
    if @is_editing {
      <EditPromptDialog idea={@idea} on.close={@is_editing = false}/>
    }
  </PromptCard>
}

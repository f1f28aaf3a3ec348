// Where the member who is offering chooses five prompts from their notebook.
import icons { Icon }
import ../../src/notebook { ListedIdea }
import ../../src/steps
import ./choosing { CardTick, StepForm }
import ./idea_card { IdeaCard }
import ./prompt_editor { NewPromptDialog }

pub view OfferDesk(number: Int, ideas: List<ListedIdea>) {
  var ticked: List<Text> = []
  var is_adding = false

  // A prompt may be deleted, or be given a ruled-out tag, after it's ticked.
  live allowed = ideas.filter(it => it.clashes.is_empty()).map(it => it.idea)
  live chosen = @ticked.filter_map(id => @allowed.first_where(idea => idea.id == id))

  fn set_ticked(id: Str, is_ticked: Bool) {
    @ticked.retain(other => other != id)
    if is_ticked { @ticked.push(id) }
  }

  <div class="desk stack">
    <div class="row">
      <hgroup>
        <h2>"It's your turn to offer five prompts"</h2>
        <p>"Choose from your notebook, or write new ones. Nobody sees them until you offer."</p>
      </hgroup>
      <button class="end" on.click={@is_adding = true}>
        <Icon name={icons.plus}/>"New prompt"
      </button>
    </div>
    if ideas.is_empty() {
      <p class="empty">"Your notebook is empty, so begin with a new prompt."</p>
    }
    <ul class="prompt-grid">
      for listed in ideas key listed.idea.id {
        <IdeaCard listed={listed}>
          if listed.clashes.is_empty() {
            <CardTick
              aria-label="Offer {listed.idea.card.text}"
              checked={@chosen.has(listed.idea)}
              on.change={set_ticked(listed.idea.id, checked)}
            />
          }
        </IdeaCard>
      }
    </ul>
    <StepForm
      step={:offer}
      chosen={@chosen.map(it => it.card)}
      on.confirm={await Server.steps.offer(number, value.chosen, value.note, from_notebook: true)}
    />
  </div>
  if @is_adding {
    <NewPromptDialog
      on.add={if @chosen.size < 5 { set_ticked(value, true) }}
      on.close={@is_adding = false}
    />
  }
}

// A member's own prompts.
import calls
import icons { Icon }
import widgets/dialog
import ../../src/notebook { Idea }
import ./idea_card { IdeaCard }
import ./layout { Shell }
import ./prompt_editor { NewPromptDialog }

view NotebookScreen() at "/notebook" in Shell {
  live ideas = await Server.notebook.list()
  var is_adding = false

  <title>"Notebook"</title>
  <header>
    <hgroup>
      <h1>"Notebook"</h1>
      <p>"Collect prompts here for when it's your turn to offer five. Only you see them."</p>
    </hgroup>
    <button class="primary" on.click={@is_adding = true}>
      <Icon name={icons.plus}/>
      "New prompt"
    </button>
  </header>
  if @ideas.is_empty() {
    <p class="empty">"Nothing here yet. Jot down the next “what if” that keeps you up."</p>
  }
  <ul class="prompt-grid" tabindex="-1">
    for listed in @ideas key listed.idea.id {
      <IdeaCard listed={listed}><DeleteButton idea={listed.idea}/></IdeaCard>
    }
  </ul>
  if @is_adding { <NewPromptDialog on.close={@is_adding = false}/> }
}

view DeleteButton(idea: Idea) {
  live decision = calls.deciding_on(idea)

  <button
    class="ghost icon small"
    aria-label="Delete {idea.card.text}"
    on.click={
      if await dialog.confirm(
        "Delete this prompt?",
        idea.card.text,
        accept: "Delete",
        is_destructive: true,
      ) {
        await Server.notebook.delete(@decision.seen)
      }
    }
  >
    <Icon name={icons.trash}/>
  </button>
}

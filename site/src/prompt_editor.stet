// The dialog in which a member writes a prompt for their notebook, or edits one.
import editing { Draft }
import widgets/dialog
import ../../src/notebook { Idea }
import ../../src/prompt { Card }
import ../../src/themes
import ./tags_field { TagsField }

// `on.add` is given the new prompt's id.
pub view NewPromptDialog(on.add: Text, on.close) {
  var draft = Draft<Card>.blank()

  <dialog.AlertDialog class="prompt-editor" aria-label="New prompt" on.close={on.close()}>
    <h2>"New prompt"</h2>
    <form
      edits={edit @draft}
      key={1}
      on.submit={
        on.add(await Server.notebook.add(form))
        on.close()
      }
    >
      <PromptFields card={edit @draft} on.cancel={on.close()}/>
    </form>
  </dialog.AlertDialog>
}

pub view EditPromptDialog(idea: Idea, on.close) {
  var draft = Draft.of(idea.card)

  <dialog.AlertDialog class="prompt-editor" aria-label="Edit prompt" on.close={on.close()}>
    <h2>"Edit prompt"</h2>
    <form
      edits={edit @draft}
      key={idea.id}
      on.submit={
        await Server.notebook.update(idea.id, form)
        on.close()
      }
    >
      <PromptFields card={edit @draft} on.cancel={on.close()}/>
    </form>
  </dialog.AlertDialog>
}

view PromptFields(edit card: Draft<Card>, on.cancel) {
  live known = Server.themes.known()

  <div>
    <label>
      "Prompt"
      <textarea
        value={edit @card.text}
        placeholder="Two rivals are snowed in at a lighthouse, and only one of them can cook."
        required
        autofocus
      ></textarea>
    </label>
  </div>
  <div class="stack" style.--gap="0.375rem" form-part={edit @card.themes}>
    <TagsField tags={edit @card.themes} known={@known else []}/>
    <small class="muted">
      "Press Enter or type a comma after each. Tag everything that the prompt calls for, so that nobody is handed a theme that they won't write."
    </small>
  </div>
  <footer>
    <button class="primary">"Save"</button>
    <button type="button" on.click={on.cancel()}>"Cancel"</button>
  </footer>
}

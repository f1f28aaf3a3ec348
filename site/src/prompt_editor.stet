// The dialog in which a member writes a prompt for their notebook, or edits one.
import editing { Draft }
import widgets/combobox { Option }
import widgets/dialog
import ../../src/notebook { Idea }
import ../../src/prompt { Card }
import ../../src/theme { Theme }
import ../../src/themes
import ./words { suggestions }

// `on.add` is given the new prompt's id.
pub view NewPromptDialog(on.add: Text, on.close) {
  var draft = Draft<Card>.blank()

  <dialog.AlertDialog class="prompt-editor" aria-label="New prompt" on.close={on.close()}>
    <h2>"New prompt"</h2>
    <form
      edits={edit @draft}
      key={1}
      on.submit={
        on.add(await Server.notebook.add(form))
        on.close()
      }
    >
      <PromptFields card={edit @draft} on.cancel={on.close()}/>
    </form>
  </dialog.AlertDialog>
}

pub view EditPromptDialog(idea: Idea, on.close) {
  var draft = Draft.of(idea.card)

  <dialog.AlertDialog class="prompt-editor" aria-label="Edit prompt" on.close={on.close()}>
    <h2>"Edit prompt"</h2>
    <form
      edits={edit @draft}
      key={idea.id}
      on.submit={
        await Server.notebook.update(idea.id, form)
        on.close()
      }
    >
      <PromptFields card={edit @draft} on.cancel={on.close()}/>
    </form>
  </dialog.AlertDialog>
}

view PromptFields(edit card: Draft<Card>, on.cancel) {
  var search = ""
  live tags = @card.themes.map(tag => as_option(tag.text()))
  live known = Server.themes.known()

  fn set_tags(chosen: [Option]) {
    @card.themes.clear()
    for option in chosen { editing.enter(edit @card.themes.add(), option.value) }
  }

  <div>
    <label>
      "Prompt"
      <textarea
        value={edit @card.text}
        placeholder="Two rivals are snowed in at a lighthouse, and only one of them can cook."
        required
        autofocus
      ></textarea>
    </label>
  </div>
  <div class="stack" style.--gap="0.375rem" form-part={edit @card.themes}>
    <label for="tags">"Themes"</label>
    <combobox.MultiSelect
      id="tags"
      allows_custom={true}
      no_options=""
      chosen={@tags}
      options={tag_options(@known else [], @search.trim())}
      on.search={@search = value}
      on.change={set_tags(value)}
    />
    <small class="muted">
      "Press Enter after each. Tag everything that the prompt calls for, so that nobody is handed a theme that they won't write."
    </small>
  </div>
  <footer>
    <button class="primary">"Save"</button>
    <button type="button" on.click={on.cancel()}>"Cancel"</button>
  </footer>
}

// Enter takes the first option, so that has to be what was typed. Otherwise "death" would turn into
// "major character death".
fn tag_options(known: [Theme], typed: Str) -> List<Option> {
  others = suggestions(known, typed).filter(it => it != typed).map(it => as_option(it))
  if typed.is_empty() { others } else { [as_option(typed)] + others }
}

fn as_option(tag: Str) -> Option { Option { value: tag, label: tag } }

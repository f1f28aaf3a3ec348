// What the members wrote to one round's prompt.
import avatar { Avatar }
import calls
import editing { Draft }
import icons { Icon }
import widgets/dialog
import ../../src/stories { Details, ListedStory }
import ./layout { Field }

pub view StoryList(number: Int) {
  live loaded = Server.stories.list(number)

  <div class="card stack wide stories">
    <h2>"What we wrote"</h2>
    if @loaded is some(stories) {
      if stories.is_empty() {
        <p class="muted">"Nobody has shared a story yet. When yours is up, link to it here."</p>
      }
      <ul class="list" tabindex="-1">
        for listed in stories key listed.story.author_id {
          <StoryRow number={number} listed={listed}/>
        }
      </ul>
      if not stories.any(listed => listed.is_mine) { <NewStoryForm number={number}/> }
    }
  </div>
}

view StoryRow(number: Int, listed: ListedStory) {
  live title = listed.story.details.title
  live decision = calls.deciding_on(listed.story)
  var is_editing = false

  <li>
    if @is_editing {
      <StoryEditor number={number} details={listed.story.details} on.close={@is_editing = false}/>
    } else {
      <Avatar name={listed.author}/>
      <div>
        <a href={safe_href(listed.story.details.link)} target="_blank" rel="noreferrer">{@title}</a>
        <small>"by {listed.author}"</small>
      </div>
      if listed.is_mine {
        <button class="ghost icon small" aria-label="Edit {@title}" on.click={@is_editing = true}>
          <Icon name={icons.pencil}/>
        </button>
      }
      if listed.may_remove {
        <button
          class="ghost icon small"
          aria-label="Take down {@title}"
          on.click={
            if await dialog.confirm(
              "Take down the link to “{@title}”?",
              accept: "Take it down",
              is_destructive: true,
            ) {
              await Server.stories.remove(number, @decision.seen)
            }
          }
        >
          <Icon name={icons.trash}/>
        </button>
      }
    }
  </li>
}

view NewStoryForm(number: Int) {
  <form class="inline-form" on.submit={await Server.stories.add(number, form)}>
    <Field label="Your story's title" name="title" required autocomplete="off"/>
    <Field label="Its address" name="link" type="url" placeholder="https://" required/>
    <button>"Share"</button>
  </form>
}

view StoryEditor(number: Int, details: Details, on.close) {
  var draft = Draft.of(details)

  <form
    class="inline-form"
    edits={edit @draft}
    key={number}
    on.submit={
      await Server.stories.update(number, form)
      on.close()
    }
  >
    <Field label="Your story's title" value={edit @draft.title} required autofocus/>
    <Field label="Its address" type="url" value={edit @draft.link} required/>
    <button>"Save"</button>
    <button type="button" class="ghost" on.click={on.close()}>"Cancel"</button>
  </form>
}

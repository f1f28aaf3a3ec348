// The controls with which a member takes their step.
import widgets/dialog
import ../../share/step { Step }
import ../../src/round { Note }

// A tick box that covers the whole of the card that it's in.
pub view CardTick(...input) {<label class="card-tick"><input type="checkbox" .../></label>}

// `count` is how many prompts have been chosen so far, and `obstacle` is why they can't be sent.
pub view StepForm(step: Step, count: Int, obstacle: Text? = none, on.confirm: Note) {
  action submit(note: Note) {
    skip if running

    detail = "Everyone will see it at once, and it can't be changed."
    if await dialog.confirm("{button_label(step)}?", detail, accept: "Yes, I'm sure") {
      await on.confirm(note)
    }
  }

  <form class="step-form" on.submit={submit(form)}>
    if obstacle is some(why) { <p class="alert warning obstacle" role="alert">{why}</p> }
    <div>
      <label>
        "A note to the circle, if you like"
        <textarea name="note" rows="2"></textarea>
      </label>
    </div>
    <div class="row">
      <button class="primary" disabled={count != step.leaves or obstacle is not none}>
        {button_label(step)}
      </button>
      <span class="muted" role="status">"{count} of {step.leaves} chosen"</span>
    </div>
  </form>
}

table button_label(step: Step) -> Str {
  :offer => "Offer these five"
  :cut   => "Keep these three"
  :pick  => "Pick this one"
}

// The controls with which a member takes their step.
import widgets/dialog
import ../../share/step { Step }
import ../../src/round { Note }

// A tick box that covers the whole of the card that it's in.
pub view CardTick(...input) {<label class="card-tick"><input type="checkbox" .../></label>}

// These are the prompts that were chosen when the button was pressed, since they may change behind
// the question.
pub data Confirmed<T> { chosen: List<T>, note: Note }

// `obstacle` is why the chosen prompts can't be sent.
pub view StepForm<T: Copy + Equal + Owned>(
  step: Step,
  chosen: List<T>,
  obstacle: Text? = none,
  on.confirm: Confirmed<T>,
) {
  action submit(shown: List<T>, note: Note) {
    skip if running

    detail = "Everyone will see it at once, and it can't be changed."
    if await dialog.confirm("{button_label(step)}?", detail, accept: "Yes, I'm sure") {
      await on.confirm(Confirmed { chosen: shown, note })
    }
  }

  <form class="step-form" on.submit={submit(chosen, form)}>
    if obstacle is some(why) { <p class="alert warning obstacle" role="alert">{why}</p> }
    <div>
      <label>
        "A note to the circle, if you like"
        <textarea name="note" rows="2"></textarea>
      </label>
    </div>
    <div class="row">
      <button class="primary" disabled={chosen.size != step.leaves or obstacle is not none}>
        {button_label(step)}
      </button>
      <span class="muted" role="status">"{chosen.size} of {step.leaves} chosen"</span>
    </div>
  </form>
}

table button_label(step: Step) -> Str {
  :offer => "Offer these five"
  :cut   => "Keep these three"
  :pick  => "Pick this one"
}

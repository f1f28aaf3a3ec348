// The top of one of the funnel's columns, which says who has that step.
import avatar { Avatar }
import widgets/dialog
import widgets/relative_time { RelativeTime }
import ../../share/step { Step }
import ../../src/rounds { Board, Passed, Turn }
import ../../src/steps
import ./phase { Phase, phase_of }

pub view TurnHeader(board: Board, turn: Turn) {
  live phase = phase_of(board)
  live is_due = @phase == :taking(turn.step)

  <header class.due={@is_due} class.idle={turn.taken is none and not @is_due}>
    <b aria-hidden="true">"{turn.step.leaves}"</b>
    <div>
      <h2>{headline(@phase, turn)}</h2>
      <small class="muted">
        if turn.taken is some(at) {
          <RelativeTime at={at} is_past={true}/>
        } else if @is_due {
          <span class="status primary">"Now"</span>
        } else {
          <span>{why_untaken(@phase)}</span>
        }
        if turn.may_pass {
          <button class="link" on.click={pass(board.number, turn)}>
            if turn.is_mine { "Pass this time" } else { "Pass for {turn.name}" }
          </button>
        }
      </small>
      for i, passed in turn.passes key i { <small class="muted passed">{describe(passed)}</small> }
    </div>
    <Avatar name={turn.name}/>
  </header>
}

table why_untaken(phase: Phase) -> Str {
  :called_off => "Called off"
  :stuck      => "Can't go on"
  else        => "Still to come"
}

fn headline(phase: Phase, turn: Turn) -> Text {
  who: Str = if turn.is_mine { "You" } else { turn.name }
  (bare, ongoing, past) = verbs(turn.step)
  if turn.taken is not none { return "{who} {past}" }
  if phase is :called_off | :stuck { return "{who} would have {past}" }
  if phase != :taking(turn.step) { return "{who} will {bare}" }
  if turn.is_mine { "Your turn to {bare}" } else { "{who} is {ongoing}" }
}

table verbs(step: Step) -> (Str, Str, Str) {
  :offer => ("offer five", "offering five", "offered five")
  :cut   => ("keep three", "keeping three", "kept three")
  :pick  => ("pick one", "picking one", "picked one")
}

fn describe(passed: Passed) -> Text {
  match passed.by_host {
    some(host) => "{host} passed for {passed.name}"
    none => "{passed.name} passed"
  }
}

action pass(number: Int, turn: Turn) {
  skip if running

  (who, their) = if turn.is_mine { ("You'll", "your") } else { ("They'll", "their") }
  detail = "It goes to whoever is next in line. {who} sit out this round, and keep {their} place for the next."
  if await dialog.confirm("Pass this step on?", detail, accept: "Pass it on") {
    await Server.steps.pass(number, turn.step, turn.holder)
  }
}

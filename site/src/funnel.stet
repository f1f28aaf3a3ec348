// The narrowing, drawn as three columns of five cards, three cards and one.
import avatar { Avatar }
import widgets/relative_time { RelativeTime }
import ../../share/step { Step }
import ../../src/round { Position }
import ../../src/rounds { Board, Turn }
import ./prompt_card { PromptCard }

pub view Funnel(board: Board) {
  <div class="funnel">
    for turn in board.turns {
      <section
        class="stage-{turn.step.name}"
        aria-label={turn.step.title}
        aria-current={if board.due == turn.step { "step" }}
      >
        <TurnHeader turn={turn} is_due={board.due == turn.step}/>
        <Cards board={board} turn={turn}/>
      </section>
    }
  </div>
}

view TurnHeader(turn: Turn, is_due: Bool) {
  <header class.to-come={turn.taken is none and not is_due}>
    <b aria-hidden="true">"{turn.step.leaves}"</b>
    <div>
      <h2>{headline(turn, is_due)}</h2>
      <small class="muted">
        if turn.taken is some(at) {
          <RelativeTime at={at} is_past={true}/>
        } else if is_due {
          <span class="status primary">"Now"</span>
        } else {
          "Still to come"
        }
      </small>
    </div>
    <Avatar name={turn.name}/>
  </header>
}

fn headline(turn: Turn, is_due: Bool) -> Text {
  who: Str = if turn.is_mine { "You" } else { turn.name }
  (bare, ongoing, past) = verbs(turn.step)
  if turn.taken is not none { return "{who} {past}" }
  if not is_due { return "{who} will {bare}" }
  if turn.is_mine { "Your turn to {bare}" } else { "{who} is {ongoing}" }
}

table verbs(step: Step) -> (Str, Str, Str) {
  :offer => ("offer five", "offering five", "offered five")
  :cut   => ("keep three", "keeping three", "kept three")
  :pick  => ("pick one", "picking one", "picked one")
}

view Cards(board: Board, turn: Turn) {
  live positions = left_after(board, turn.step)

  <div class="cards">
    <ul>
      for position in @positions key position {
        <PromptCard
          card={board.offered[position]}
          class.dropped={is_dropped(board, turn.step, position)}
        >
          if is_dropped(board, turn.step, position) { <span class="sr-only">"Left behind"</span> }
        </PromptCard>
      }
      for slot in @positions.size..turn.step.leaves { <li class="slot" aria-hidden="true"></li> }
    </ul>
    if not turn.note.is_blank() {
      <blockquote>{turn.note} <cite>{turn.name}</cite></blockquote>
    }
  </div>
}

// The prompts that a step left, which are none until it's taken.
fn left_after(board: Board, step: Step) -> List<Position> {
  match step {
    :offer => List.filled_by(board.offered.size, i => Position(i))
    :cut => board.kept
    :pick => if board.winner is some(winner) { [winner] } else { [] }
  }
}

// Whether the step after `step` has been taken, and left this prompt behind.
fn is_dropped(board: Board, step: Step, position: Position) -> Bool {
  following = Step.all.get(Int(step) + 1) else return false
  left = left_after(board, following)
  not left.is_empty() and not left.has(position)
}

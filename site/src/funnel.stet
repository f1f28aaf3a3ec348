// The narrowing, drawn as three columns of five cards, three cards and one.
import icons { Icon }
import widgets/toasts
import ../../share/step { Step }
import ../../src/notebook
import ../../src/prompt { Card }
import ../../src/round { Note, Position }
import ../../src/rounds { Board }
import ../../src/steps
import ./choosing { CardTick, StepForm }
import ./flagging { FlagButton }
import ./phase { phase_of }
import ./prompt_card { PromptCard }
import ./turn_header { TurnHeader }

// Whoever is cutting or picking ticks cards in one column, and sees them appear in the next.
pub view Funnel(board: Board, on.flag: Position) {
  var chosen: List<Position> = []
  live choosing = if board.is_my_turn and board.due != :offer { board.due } else { none }

  fn choose(position: Position, is_chosen: Bool) {
    @chosen.retain(other => other != position and @choosing != :pick)
    if is_chosen { @chosen.push(position) }
  }

  <div class="funnel" class.picking={@choosing == :pick}>
    for turn in board.turns {
      is_mine_now = @choosing == turn.step
      <section
        class="stage-{turn.step.name}"
        aria-label={turn.step.title}
        aria-current={if board.due == turn.step { "step" }}
      >
        <TurnHeader board={board} turn={turn}/>
        <div class="cards" class.unstarted={turn.taken is none and not is_mine_now}>
          <Cards
            board={board}
            step={turn.step}
            positions={if is_mine_now { @chosen.sorted() } else { left_after(board, turn.step) }}
            ticked={
              if @choosing is some(step) and following(turn.step) == step { @chosen } else { none }
            }
            on.tick={choose(value.position, value.is_ticked)}
            on.flag={on.flag(value)}
          />
          if is_mine_now {
            <StepForm
              step={turn.step}
              chosen={@chosen}
              obstacle={obstacle(board, @chosen)}
              on.confirm={await send(board, value.chosen, value.note)}
            />
          }
          if not turn.note.is_blank() {
            <blockquote>{turn.note} <cite>{turn.name}</cite></blockquote>
          }
        </div>
      </section>
    }
  </div>
}

fn send(board: Board, chosen: List<Position>, note: Note) {
  if board.due == :pick and chosen is [winner] {
    await Server.steps.pick(board.number, winner, note)
  } else {
    await Server.steps.cut(board.number, chosen, note)
  }
}

// A flagged prompt can only be chosen to make up a cut's three.
fn may_choose(board: Board, position: Position) -> Bool {
  board.unflagged.has(position) or (board.due == :cut and 0 < board.unflagged.size < 3)
}

// Why the server would refuse these, if it would for anything but their number.
fn obstacle(board: Board, chosen: [Position]) -> Text? {
  phase = phase_of(board)
  if phase is :stuck { return "There's nothing left to choose from." }
  if chosen.first_where(it => not may_choose(board, it)) is some(flagged) {
    remedy = if board.due == :cut { "keep it. Untick it and choose" } else { "pick it. Choose" }
    return "“{board.offered[flagged].text}” has been flagged, so you can't {remedy} another."
  }

  if phase is :reading { return "The reading time isn't over yet." }
  if chosen.size < 3 or chosen.all(it => board.unflagged.has(it)) { return none }
  left_out = try board.unflagged.first_where(it => not chosen.has(it))
  "“{board.offered[left_out].text}” isn't flagged, so you have to keep it before one that is."
}

data Tick { position: Position, is_ticked: Bool }

// The cards have tick boxes if `ticked` is given.
view Cards(
  board: Board,
  step: Step,
  positions: List<Position>,
  ticked: List<Position>?,
  on.tick: Tick,
  on.flag: Position,
) {
  <ul>
    for position in positions key position {
      card = board.offered[position]
      is_left_behind = is_dropped(board, step, position)
      flag = board.flags.first_where(it => it.position == position)
      <PromptCard card={card} class.dropped={is_left_behind} class.flagged={flag is not none}>
        if may_flag(board, step, position) {
          <FlagButton text={card.text} on.click={on.flag(position)}/>
        }
        if is_left_behind {
          <span class="sr-only">"Left behind"</span>
          <SaveButton card={card}/>
        }
        // One that's flagged after it was ticked keeps its box, so that it can be unticked.
        if ticked is some(so_far) and (may_choose(board, position) or so_far.has(position)) {
          <CardTick
            aria-label="Choose {card.text}"
            checked={so_far.has(position)}
            on.change={on.tick(Tick { position, is_ticked: checked })}
          />
        }
        if flag is some(shown) {
          <small class="flag danger"><Icon name={icons.flag}/>"Flagged: {shown.theme}"</small>
        }
      </PromptCard>
    }
    for slot in positions.size..step.leaves { <li class="slot" aria-hidden="true"></li> }
  </ul>
}

view SaveButton(card: Card) {
  <button
    class="ghost icon small"
    aria-label="Save {card.text} to my notebook"
    data-tip="Save to my notebook"
    on.click={
      _ = await Server.notebook.add(card)
      toasts.show("It's in your notebook, for when your turn comes.", kind: :success)
    }
  >
    <Icon name={icons.bookmark_plus}/>
  </button>
}

fn following(step: Step) -> Step? { Step.all.get(Int(step) + 1) }

// The buttons go in the column that's being chosen from.
fn may_flag(board: Board, step: Step, position: Position) -> Bool {
  following(step) == board.due and board.unflagged.has(position) and (board.flags_left else 0) > 0
}

// The prompts that a step left, which are none until it's taken.
fn left_after(board: Board, step: Step) -> List<Position> {
  match step {
    :offer => List.filled_by(board.offered.size, i => Position(i))
    :cut => board.kept
    :pick => if board.winner is some(winner) { [winner] } else { [] }
  }
}

// Whether this prompt got no further than `step`, since the next step left it behind or was called
// off.
fn is_dropped(board: Board, step: Step, position: Position) -> Bool {
  left = left_after(board, following(step) else return false)
  (phase_of(board) is :called_off or not left.is_empty()) and not left.has(position)
}

// One round, as the first screen and the archive both show it.
import icons { Icon }
import locale
import widgets/dialog
import ../../share/step { Step }
import ../../share/stuck { stuck_message }
import ../../src/hosting
import ../../src/notebook
import ../../src/prompt { Card }
import ../../src/round { Position }
import ../../src/rounds { Board }
import ./flagging { FlagDialog, FlagsLeft }
import ./funnel { Funnel }
import ./layout { Logo }
import ./offer_desk { OfferDesk }
import ./phase { phase_of }
import ./prompt_card { Tags }
import ./story_list { StoryList }
import ./words { month_and_year }

// `children` go beside the stories, once there's a winner.
pub view RoundView(board: Board, children: view()) {
  // The funnel starts over at each step, so a dialog in it would vanish without a word.
  var flagging: Position? = none
  live phase = phase_of(board)

  if board.winner is some(winner) {
    <Winner board={board} card={board.offered[winner]}/>
    <div class="columns">
      <StoryList number={board.number}/>
      children()
    </div>
    <h2>"How it was chosen"</h2>
  } else {
    <header>
      <hgroup>
        <h1>
          if @phase is :called_off { "Called off: " } else { "Choosing for " }
          {month_and_year(board.month)}
        </h1>
        <p class.danger={@phase is :stuck}>{progress(board)}</p>
      </hgroup>
      if board.may_call_off and board.due is some(due) {
        <button class="small" on.click={call_off(board.number, due)}>"Call off the round"</button>
      }
    </header>
  }
  if board.due is not none and board.reading is not :no_wait { <Reading board={board}/> }
  <RuledOut board={board}/>
  if board.flags_left is some(count) { <FlagsLeft count={count}/> }
  if board.is_my_turn and board.due == :offer { <Offering number={board.number}/> }
  <Funnel board={board} key={board.due} on.flag={@flagging = value}/>
  if @flagging is some(position) {
    <FlagDialog board={board} position={position} on.close={@flagging = none}/>
  }
}

fn progress(board: Board) -> Text {
  match phase_of(board) {
    :taking(step) if board.is_my_turn => instructions(step, board.unflagged.size)
    :taking(step) => "We're waiting for {holder_name(board, step)} to {step.task}."
    :reading if board.is_my_turn => "You can pick once the reading time is over."
    :reading => "{holder_name(board, :pick)} can pick once the reading time is over."
    :stuck => stuck_message
    :called_off => "A host called this round off before it had a winner."
    :won => panic("the winner is shown instead")
  }
}

fn holder_name(board: Board, step: Step) -> Text { board.turns[Int(step)].name }

fn instructions(step: Step, unflagged: Int) -> Str {
  match step {
    :offer => "The circle is waiting for your five."
    :cut if unflagged < 3 => "It's your turn. Tick every prompt that isn't flagged, and make up the three with flagged ones, which can't be picked."
    :cut if unflagged < 5 =>
      "It's your turn. Tick the three that you'd keep, of those that aren't flagged."
    :cut => "It's your turn. Tick the three that you'd keep."
    :pick if unflagged < 3 =>
      "It's your turn. Tick the one that we'll all write. A flagged prompt can't be picked."
    :pick => "It's your turn. Of the three that are left, tick the one that we'll all write."
  }
}

action call_off(number: Int, due: Step) {
  skip if running

  detail = "It will have no winner, and you can start another. Whoever hasn't acted yet keeps their place in line."
  if await dialog.confirm(
    "Call off this round?",
    detail,
    accept: "Call it off",
    is_destructive: true,
  ) {
    await Server.hosting.call_off(number, due)
  }
}

view Offering(number: Int) {
  live ideas = Server.notebook.list()

  if @ideas is some(loaded) { <OfferDesk number={number} ideas={loaded}/> }
}

view Winner(board: Board, card: Card) {
  <div class="winner">
    <Logo/>
    <h1>"The prompt for {month_and_year(board.month)}"</h1>
    <p>{card.text}</p>
    <Tags themes={card.themes}/>
  </div>
}

view Reading(board: Board) {
  <p class="reading">
    <Icon name={icons.clock}/>
    match board.reading_ends {
      none => "There will be {board.reading.title} to read the five before one can be picked."
      some(end) if board.is_reading => "The reading time ends on {locale.date_time(end)}."
      some(end) => "The reading time ended on {locale.date_time(end)}."
    }
  </p>
}

view RuledOut(board: Board) {
  <p class="ruled-out">
    <Icon name={icons.ban}/>
    if board.ruled_out.is_empty() {
      "No themes were ruled out when this round began."
    } else {
      "Ruled out:"
      <Tags themes={board.ruled_out.map(it => Text(it))}/>
    }
  </p>
}

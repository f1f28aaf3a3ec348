// One round, as the first screen and the archive both show it.
import icons { Icon }
import ../../src/notebook
import ../../src/prompt { Card }
import ../../src/rounds { Board }
import ./funnel { Funnel }
import ./layout { Logo }
import ./offer_desk { OfferDesk }
import ./prompt_card { Tags }
import ./words { month_and_year }

pub view RoundView(board: Board) {
  if board.winner is some(winner) {
    <Winner board={board} card={board.offered[winner]}/>
    <h2>"How it was chosen"</h2>
  } else {
    <header>
      <hgroup>
        <h1>"Choosing for {month_and_year(board.month)}"</h1>
        <p>{progress(board)}</p>
      </hgroup>
    </header>
  }
  <RuledOut board={board}/>
  if board.is_my_turn and board.due == :offer { <Offering number={board.number}/> }
  <Funnel board={board} key={board.due}/>
}

fn progress(board: Board) -> Text {
  turn = board.turns.first_where(it => board.due == it.step) else return ""
  match (turn.is_mine, turn.step) {
    (true, :offer) => "The circle is waiting for your five."
    (true, :cut) => "It's your turn. Tick the three that you'd keep."
    (true, :pick) => "It's your turn. Tick the one of the three that everyone will write."
    (false, step) => "We're waiting for {turn.name} to {step.task}."
  }
}

view Offering(number: Int) {
  live ideas = Server.notebook.list()

  if @ideas is some(loaded) { <OfferDesk number={number} ideas={loaded}/> }
}

view Winner(board: Board, card: Card) {
  <div class="winner">
    <Logo/>
    <h1>"The prompt for {month_and_year(board.month)}"</h1>
    <p>{card.text}</p>
    <Tags themes={card.themes}/>
  </div>
}

view RuledOut(board: Board) {
  <p class="ruled-out">
    <Icon name={icons.ban}/>
    if board.ruled_out.is_empty() {
      "No themes were ruled out when this round began."
    } else {
      "Ruled out:"
      <Tags themes={board.ruled_out}/>
    }
  </p>
}

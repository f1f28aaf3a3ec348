// One round, as the first screen and the archive both show it.
import icons { Icon }
import locale
import ../../src/rounds { Board }
import ./funnel { Funnel }
import ./prompt_card { Tags }
import ./words { month_and_year }

pub view RoundView(board: Board) {
  <header>
    <hgroup>
      <h1>"Choosing for {month_and_year(board.month)}"</h1>
      <p>"Round {board.number} began on {locale.moment_date(board.began, :month_and_day)}."</p>
    </hgroup>
  </header>
  <RuledOut board={board}/>
  <Funnel board={board}/>
}

view RuledOut(board: Board) {
  <p class="ruled-out">
    <Icon name={icons.ban}/>
    if board.ruled_out.is_empty() {
      "No themes were ruled out when this round began."
    } else {
      "Ruled out:"
      <Tags themes={board.ruled_out}/>
    }
  </p>
}

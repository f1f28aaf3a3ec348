// The first screen has the latest round.
import ../../src/rounds
import ../../src/turns
import ./layout { Shell }
import ./my_turns { MyTurns }
import ./next_round { NextRoundCard }
import ./round_view { RoundView }

view HomeScreen() at "/" in Shell {
  live latest = await Server.rounds.latest()
  live next = await Server.rounds.next()
  live my_turns = await Server.turns.mine()

  if @latest is some(board) {
    <RoundView board={board} key={board.number}/>
  } else {
    <hgroup>
      <h1>"No prompt yet"</h1>
      <p>
        "Before the first round, list the "
        <a href="/themes">"themes you won't write"</a>
        ", and start a "
        <a href="/notebook">"notebook"</a>
        " of prompts."
      </p>
    </hgroup>
  }
  if @next is some(upcoming) { <NextRoundCard next={upcoming}/> }
  <section>
    <header>
      <h2>"When your turn is likely to come"</h2>
      <a href="/turns">"Everyone's turns"</a>
    </header>
    <MyTurns turns={@my_turns}/>
  </section>
}

// The first screen has the latest round.
import ../../src/rounds
import ./layout { Shell }
import ./next_round { NextRoundCard }
import ./round_view { RoundView }

view HomeScreen() at "/" in Shell {
  live latest = await Server.rounds.latest()
  live next = await Server.rounds.next()

  if @latest is some(board) {
    <RoundView board={board} key={board.number}/>
  } else {
    <hgroup>
      <h1>"No prompt yet"</h1>
      <p>
        "Before the first round, list the "
        <a href="/themes">"themes you won't write"</a>
        ", and start a "
        <a href="/notebook">"notebook"</a>
        " of prompts."
      </p>
    </hgroup>
  }
  if @next is some(upcoming) { <NextRoundCard next={upcoming}/> }
}

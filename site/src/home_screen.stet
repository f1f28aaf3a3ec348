// The first screen has the latest round.
import ../../src/archive
import ../../src/rounds
import ../../src/turns
import ./layout { Shell }
import ./my_turns { MyTurns }
import ./next_round { NextRoundCard }
import ./round_view { RoundView }
import ./words { month_name }

view HomeScreen() at "/" in Shell {
  live latest = await Server.rounds.latest()
  live next = await Server.rounds.next()
  live my_turns = await Server.turns.mine()
  live this_month = await Server.archive.this_month()

  if @this_month is some(entry) and entry.number != @latest?.number {
    <a class="meanwhile" href="/archive/{entry.number}">
      <b>"Still writing for {month_name(entry.month)}"</b>
      <q>{entry.prompt}</q>
    </a>
  }
  if @latest is some(board) {
    <RoundView board={board} key={board.number}>
      if @next is some(upcoming) { <NextRoundCard next={upcoming}/> }
    </RoundView>
  } else {
    <hgroup>
      <h1>"No prompt yet"</h1>
      <p>
        "Before the first round, list the "
        <a href="/themes">"themes you won't write"</a>
        ", and start a "
        <a href="/notebook">"notebook"</a>
        " of prompts."
      </p>
    </hgroup>
  }
  if @next is some(upcoming) and @latest?.winner is none { <NextRoundCard next={upcoming}/> }
  <section>
    <header>
      <h2>"When your turn is likely to come"</h2>
      <a href="/turns">"Everyone's turns"</a>
    </header>
    <MyTurns turns={@my_turns}/>
  </section>
}

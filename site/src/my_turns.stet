// When the member's own turns are likely to come.
import ../../src/turns { NextTurn }
import ./words { month_and_year }

pub view MyTurns(turns: List<NextTurn>) {
  <dl class="stats my-turns">
    for turn in turns {
      <div>
        <dt>"Your next {turn.step.name}"</dt>
        match turn.when {
          :now => {
            <dd class="primary">"This round"</dd>
            <dd>"It's yours"</dd>
          }
          :likely(month) => {
            <dd>{month_and_year(month)}</dd>
            <dd>"If nothing changes"</dd>
          }
          :on_break => {
            <dd class="muted">"Not in line"</dd>
            <dd>"You're on a break"</dd>
          }
          :too_few => {
            <dd class="muted">"Not in line"</dd>
            <dd>"Too few are taking turns"</dd>
          }
        }
      </div>
    }
  </dl>
}

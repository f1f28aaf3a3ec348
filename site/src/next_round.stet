// Who is next in line between rounds, with the host's buttons to begin.
import avatar { Avatar }
import ../../share/reading_time { ReadingTime }
import ../../share/step { Step }
import ../../src/hosting
import ../../src/rounds { NextRound }
import ./words { month_name }

pub view NextRoundCard(next: NextRound) {
  var reading = ReadingTime.one_day

  <div class="card stack next-round">
    <h2>"Next round"</h2>
    if next.names.is_empty() {
      <p class="muted">
        "A round needs three members who aren't on a break. Hosts add them under People."
      </p>
    }
    <ul>
      for i, name in next.names key i {
        <li>
          <Avatar name={name}/>
          <div>
            <span class="name">{name}</span> <small class="muted">
              "is next to {Step.all[i].task}"
            </small>
          </div>
        </li>
      }
    </ul>
    if next.may_start {
      <label>
        "Reading time"
        <select value={edit @reading}>
          for choice in ReadingTime.all { <option value={choice.name}>{choice.title}</option> }
        </select>
        <small>
          "How long everyone has to read the five, and flag any, before one can be picked."
        </small>
      </label>
      <div class="row">
        for i, month in next.months key month {
          <button
            class.primary={i == 0}
            on.click={await Server.hosting.start(month, reading: @reading)}
          >
            "Start {month_name(month)}'s round"
          </button>
        }
      </div>
    } else if not next.names.is_empty() {
      <p class="muted">"It begins when a host starts it."</p>
    }
  </div>
}

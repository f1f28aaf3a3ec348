// Flagging a prompt that has a ruled-out theme after all.
import icons { Icon }
import widgets/combobox
import widgets/dialog
import ../../src/flags
import ../../src/round { Position }
import ../../src/rounds { Board }
import ./words { suggestions }

pub view FlagsLeft(count: Int) {
  <p class="flags-left">
    <Icon name={icons.flag}/>
    <span>
      if count > 0 {
        "If a prompt has one of those themes after all, flag it. Nobody is told that it was you. "
        <b>"You have {count.with_noun("flag", "flags")} left in this round."</b>
      } else {
        <b>"You've used both of your flags in this round."</b>
      }
    </span>
  </p>
}

pub view FlagButton(text: Str, ...button) {
  <button class="ghost icon small" aria-label="Flag {text}" data-tip="Flag this prompt" ...>
    <Icon name={icons.flag}/>
  </button>
}

pub view FlagDialog(board: Board, position: Position, on.close) {
  var typed = ""

  <dialog.AlertDialog aria-label="Flag this prompt?" on.close={on.close()}>
    <h2>"Flag this prompt?"</h2>
    <q>{board.offered[position].text}</q>
    // What's typed here would show the next user of this device who had flagged.
    // allow(unchecked-edit): the field starts empty, and the call only adds a flag.
    <form
      data-never-store=""
      on.submit={
        await Server.flags.add(board.number, position, form)
        on.close()
      }
    >
      <p class="muted">
        "A flag is final. The prompt can't win, and counts as tagged with the theme that you name in later rounds. Everyone will see the flag, but not who sent it."
      </p>
      <div>
        <label>
          "Which ruled-out theme does it have?"
          <combobox.Combobox
            name="named"
            text={@typed}
            options={suggestions(board.ruled_out, @typed)}
            no_options=""
            required
            on.input={@typed = value}
            on.pick={@typed = value}
          >
            view row(option) { {option} }
          </combobox.Combobox>
        </label>
      </div>
      <footer>
        <button class="danger">"Flag it"</button>
        <button type="button" on.click={on.close()}>"Cancel"</button>
      </footer>
    </form>
  </dialog.AlertDialog>
}

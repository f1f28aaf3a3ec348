// A member's own settings.
import editing { Draft }
import widgets/toasts
import ../../src/account { Me }
import ./layout { Field, Shell }

view AccountScreen() at "/account" in Shell {
  live me = await Server.account.me()

  <title>"Settings"</title>
  <h1>"Settings"</h1>
  <div class="columns">
    <div class="stack">
      <NameForm me={@me}/>
      <Switches me={@me}/>
    </div>
    <div><PasswordForm/></div>
  </div>
}

view NameForm(me: Me) {
  var draft = Draft.of(me.name)

  <form
    class="card"
    edits={edit @draft}
    key={1}
    on.submit={
      await Server.account.rename(form)
      toasts.show("Your name has been changed.", kind: :success)
    }
  >
    <Field label="Pen name" value={edit @draft} required autocomplete="nickname"/>
    <footer><button>"Save name"</button></footer>
  </form>
}

view Switches(me: Me) {
  live is_on_break = Server.account.set_break.pending.last()?.args.is_on_break else me.is_on_break
  live wants_mail = Server.account.set_wants_mail.pending.last()?.args.wants_mail else me.wants_mail

  <div class="card stack">
    <Switch
      label="Take a break from turns"
      checked={@is_on_break}
      on.change={Server.account.set_break(checked)}
    >
      "You won't be given new steps. You keep any step that you already hold, and your place in line. The themes that you won't write are still ruled out."
    </Switch>
    <Switch
      label="Email me about rounds"
      checked={@wants_mail}
      on.change={Server.account.set_wants_mail(checked)}
    >
      "You'll hear when there are prompts to read, when a step is waiting for you, and when a winner is picked. Hosts also hear if a round has to be called off."
    </Switch>
  </div>
}

view Switch(label: Str, children: view(), ...input) {
  <div class="stack" style.--gap="0.25rem">
    <label><input type="checkbox" role="switch" .../> {label}</label>
    <small class="muted">children()</small>
  </div>
}

view PasswordForm() {
  var is_changed = false

  <form
    class="card"
    on.submit={
      @is_changed = false
      await Server.account.change_password(form)
      form.reset()
      @is_changed = true
    }
  >
    <Field
      label="Current password"
      name="old_password"
      type="password"
      required
      autocomplete="current-password"
    />
    <Field
      label="New password"
      name="new_password"
      type="password"
      required
      autocomplete="new-password"
    />
    <footer><button>"Change password"</button></footer>
    <p role="status">
      if @is_changed { "Your password has been changed." }
    </p>
  </form>
}

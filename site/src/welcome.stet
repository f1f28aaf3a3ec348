// What someone sees before they're in the circle.
import ./layout { Logo }
import ./sign_in { SignInForm }

pub view Welcome() {
  <main class="welcome">
    <div class="stack">
      <Logo/>
      <h1>"Five, Three, Then One"</h1>
      <p class="muted">"One prompt a month, for the whole circle to write to."</p>
      <ol>
        <li><b>"5"</b> "One of us offers five prompts."</li>
        <li><b>"3"</b> "Another cuts them to three."</li>
        <li><b>"1"</b> "A third picks the one we all write."</li>
      </ol>
    </div>
    <SignInForm/>
  </main>
}

pub view Waiting() {
  task live { await Server.follow_changes() }

  <main class="welcome">
    <div class="stack">
      <Logo/>
      <h1>"You've asked to join"</h1>
      <p class="muted">
        "A host has to let you in, so tell them that you're here. This page will open the circle as soon as they have."
      </p>
      <div><button on.click={Server.sign_out("/")}>"Sign out"</button></div>
    </div>
  </main>
}

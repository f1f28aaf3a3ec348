// The server's routes.
import server/backend
import server/http
import ./account
import ./account_mail
import ./archive
import ./flags
import ./hosting
import ./notebook
import ./notices
import ./people
import ./reset
import ./rounds
import ./state { database }
import ./steps
import ./stories
import ./themes
import ./turns

pub fn config() -> http.Config {
  http.Config {
    logged_params: ["id"],  // The log shows each mutation's id, so it mustn't be a secret.
  }
}

// A file's add_routes serves its queries and mutations.
pub fn add(edit router: backend.Router) {
  account.add_routes(edit router)
  archive.add_routes(edit router)
  flags.add_routes(edit router)
  hosting.add_routes(edit router)
  notebook.add_routes(edit router)
  people.add_routes(edit router)
  reset.add_routes(edit router)
  rounds.add_routes(edit router)
  steps.add_routes(edit router)
  stories.add_routes(edit router)
  themes.add_routes(edit router)
  turns.add_routes(edit router)
  backend.add_sign_out(edit router, database)
  router.background(() => account_mail.send_codes(database))
  router.background(() => account_mail.send_links(database))
  router.background(() => notices.send_all())
  router.background(() => notices.run_timers())
}

// Says who sent each request.
pub fn identify(request: backend.Credentials) -> backend.Identity {
  backend.identify(request, database.members())
}

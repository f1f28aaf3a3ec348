// Starts the server, which embeds the built page. Its settings are HOST, PORT, HOSTS, DATA,
// STET_BEHIND_PROXY, ADMIN_EMAIL, ADMIN_PASSWORD and those in mail_settings.stet.

import cores
import settings
import system
import server/backend
import server/built_page
import server/compression
import server/config
import server/earlier_pages
import server/http
import server/members
import server/private_rows
import server/saved_state
import ./access
import ./activity
import ./flags
import ./hosting
import ./people
import ./privacy
import ./rounds
import ./routes
import ./rules
import ./state { database }
import ./themes

// Nothing else can look inside a private row.
claim never uses private_rows.read_as except [access.own, access.everyones_themes]

// The merged themes are only read as a round begins.
claim never uses access.everyones_themes except [hosting.start, rules.has_everyones_themes]

// Nothing else changes a list of themes, so their claims say all that can happen to one.
claim never uses state.State.save_themes except [themes.add, themes.remove]

// A theme only leaves a list when its owner sends that call.
claim never uses themes.remove except [themes.add_routes]

// Nothing can tell who has flagged, apart from a member's asking about themselves.
claim never uses state.State.flags_used_by except [access.flags_left]
claim never uses access.flags_left except [flags.add, rounds.latest, rounds.one]

// Only the hosts' list of people reads when members were last active.
claim never uses state.State.saved_activity except [activity.of_everyone]
claim never uses activity.of_everyone except [people.list]

// Apart from the host in ADMIN_EMAIL, nobody gets a role in any other way.
claim never uses members.set_role except [people.set_role, people.remove]

fn main() {
  system.private_file_modes()  // so that this machine's other users can't read what it saves
  host = settings.host("HOST") else "127.0.0.1"
  port = settings.port("PORT") else 8080
  routes.config().validate(host)  // so that a bad setting stops it before it upgrades the data
  var page = built_page.load()
  with saved_state.Store = database.open(state.store_options) {
    // After a deploy, a returning visitor then downloads only what has changed in the scripts.
    earlier_pages.remember(edit page, database.upload_folder().path)
    people.add_first_host()

    // Up to four cores serve requests. They share what's provided above, and each has its own
    // copy of anything that's created inside this call (stet doc SERVICE.cores).
    cores.each(config.core_count(port), _ => {
      http.serve(
        host,
        port,
        routes.config(),
        routes.identify,
        backend.error_response,
        store: database.upkeep(),
        router => {
          routes.add(edit router)

          router.public_page("GET /*", page)
          router.health("/healthz", () => true)
        },
        order: compression.Gzipped(),
      )
    })
  }
}

// Starts the server, which embeds the built page. Its settings are HOST, PORT, HOSTS, DATA,
// STET_BEHIND_PROXY, ADMIN_EMAIL, ADMIN_PASSWORD and those in mail_settings.stet.

import cores
import settings
import system
import server/backend
import server/built_page
import server/compression
import server/config
import server/earlier_pages
import server/http
import server/private_rows
import server/saved_state
import ./access
import ./chasing
import ./inbox
import ./people
import ./reminders
import ./routes
import ./state { database }

// Only these can look inside a private row. This doesn't cover a copy of what they return.
claim never uses private_rows.read_as except [
  access.as_head_office,
  access.deadline_of,
  access.is_asked,
  access.limit_in_force,
  access.own_deadline,
  access.own_letter,
  access.own_acknowledgment,
  access.title_if_asked,
  state.State.rules,
]

// These answer about any manager or memo, so no export may use them.
claim never uses access.is_asked except [
  access.title_if_asked,
  state.State.add_to_change,
  state.State.invariants,
]

claim never uses access.title_if_asked except [reminders.mail_reminders, chasing.mail_chasers]
claim never uses access.deadline_of except [chasing.watch_deadlines, chasing.mail_chasers]
claim never uses access.limit_in_force except [state.State.add_to_change, state.State.invariants]

// A manager gets a letter's seal only by opening it.
claim never uses state.State.seal except [inbox.open, access.was_shown]

fn main() {
  system.private_file_modes()  // so that this machine's other users can't read what it saves
  host = settings.host("HOST") else "127.0.0.1"
  port = settings.port("PORT") else 8080
  routes.config().validate(host)  // so that a bad setting stops it before it upgrades the data
  var page = built_page.load()
  with saved_state.Store = database.open(state.store_options) {
    // After a deploy, a returning visitor then downloads only what has changed in the scripts.
    earlier_pages.remember(edit page, database.upload_folder().path)
    people.add_first_admin()
    state.add_seal_key()

    // Up to four cores serve requests. They share what's provided above, and each has its own
    // copy of anything that's created inside this call (stet doc SERVICE.cores).
    cores.each(config.core_count(port), _ => {
      http.serve(
        host,
        port,
        routes.config(),
        routes.identify,
        backend.error_response,
        store: database.upkeep(),
        router => {
          routes.add(edit router)

          router.public_page("GET /*", page)
          router.health("/healthz", () => true)
        },
        order: compression.Gzipped(),
      )
    })
  }
}

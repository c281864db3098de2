// The server's routes.
import server/backend
import server/http
import ./account
import ./account_mail
import ./chasing
import ./details
import ./home
import ./importing
import ./inbox
import ./managers
import ./memos
import ./overdue
import ./people
import ./publishing
import ./reminders
import ./reset
import ./sample
import ./state { database }
import ./stores
import ./tracking

pub fn config() -> http.Config {
  http.Config {
    logged_params: ["id"],  // The log shows each mutation's id, so it mustn't be a secret.
    memory: 512 << 20,  // One change may send 60 MB, which takes this much if its lines are short.
  }
}

// Saving an import sends its rows, and each store as it was and will be. That's 64 MB for the most
// stores and details. Only someone who is signed in gets to send so much.
const import_options = http.Options { max_body: 70_000_000 }

// A file's add_routes serves its queries and mutations.
pub fn add(edit router: backend.Router) {
  account.add_routes(edit router)
  details.add_routes(edit router)
  home.add_routes(edit router)
  router.with(import_options, group => importing.add_routes(edit group))
  inbox.add_routes(edit router)
  managers.add_routes(edit router)
  memos.add_routes(edit router)
  overdue.add_routes(edit router)
  people.add_routes(edit router)
  publishing.add_routes(edit router)
  reminders.add_routes(edit router)
  reset.add_routes(edit router)
  sample.add_routes(edit router)
  stores.add_routes(edit router)
  tracking.add_routes(edit router)
  backend.add_sign_out(edit router, database)
  router.background(() => account_mail.send_links(database))
  router.background(() => reminders.mail_reminders())
  router.background(() => chasing.watch_deadlines())
  router.background(() => chasing.mail_chasers())
}

// Says who sent each request.
pub fn identify(request: backend.Credentials) -> backend.Identity {
  backend.identify(request, database.members())
}

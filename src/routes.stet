// The server's routes.
import server/backend
import server/http
import ./account
import ./account_mail
import ./agreements
import ./disputes
import ./endings
import ./fixes
import ./group
import ./listeners
import ./lists
import ./marks
import ./minutes
import ./moderators
import ./moves
import ./notes
import ./people
import ./reminders
import ./reset
import ./state { database }
import ./transcript

// To keep one user from filling the server, add `calls_per_tenant` (`stet doc OVERLOAD`).
pub fn config() -> http.Config {
  http.Config {
    logged_params: ["id"],  // The log shows each mutation's id, so it mustn't be a secret.
  }
}

// A file's add_routes serves its queries and mutations.
pub fn add(edit router: backend.Router) {
  account.add_routes(edit router)
  agreements.add_routes(edit router)
  disputes.add_routes(edit router)
  endings.add_routes(edit router)
  fixes.add_routes(edit router)
  group.add_routes(edit router)
  listeners.add_routes(edit router)
  lists.add_routes(edit router)
  marks.add_routes(edit router)
  minutes.add_routes(edit router)
  moderators.add_routes(edit router)
  moves.add_routes(edit router)
  notes.add_routes(edit router)
  people.add_routes(edit router)
  reminders.add_routes(edit router)
  reset.add_routes(edit router)
  transcript.add_routes(edit router)
  backend.add_sign_out(edit router, database)
  router.background(() => account_mail.send_codes(database))
  router.background(() => account_mail.send_links(database))
  router.background(() => reminders.queue_when_due())
  router.background(() => reminders.send_queued())
}

// Says who sent each request.
pub fn identify(request: backend.Credentials) -> backend.Identity {
  backend.identify(request, database.members())
}

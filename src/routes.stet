// The server's routes.
import server/backend
import server/http
import ./account
import ./account_mail
import ./ratings
import ./activities
import ./areas
import ./downloads
import ./findings
import ./mine_log
import ./nights
import ./people
import ./reminders
import ./reset
import ./state { database }

pub fn config() -> http.Config {
  http.Config {
    logged_params: ["id"],  // The log shows each mutation's id, so it mustn't be a secret.
  }
}

// A file's add_routes serves its queries and mutations.
pub fn add(edit router: backend.Router) {
  account.add_routes(edit router)
  activities.add_routes(edit router)
  areas.add_routes(edit router)
  downloads.add_routes(edit router)
  findings.add_routes(edit router)
  mine_log.add_routes(edit router)
  nights.add_routes(edit router)
  ratings.add_routes(edit router)
  people.add_routes(edit router)
  reminders.add_routes(edit router)
  reset.add_routes(edit router)
  backend.add_sign_out(edit router, database)
  router.background(() => account_mail.send_links(database))
  router.background(() => reminders.queue_each_morning())
  router.background(() => reminders.send_queued())
}

// Says who sent each request.
pub fn identify(request: backend.Credentials) -> backend.Identity {
  backend.identify(request, database.members())
}

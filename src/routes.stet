// The server's routes.
import server/backend
import server/http
import ./account
import ./account_mail
import ./answers
import ./due_dates
import ./left_behind
import ./people
import ./reminders
import ./reset
import ./roster
import ./round_mail
import ./rounds
import ./rule_page
import ./rulebook
import ./state { database }
import ./upkeep

pub fn config() -> http.Config {
  http.Config {
    logged_params: ["id"],  // The log shows each mutation's id, so it mustn't be a secret.
  }
}

// A file's add_routes serves its queries and mutations.
pub fn add(edit router: backend.Router) {
  account.add_routes(edit router)
  answers.add_routes(edit router)
  due_dates.add_routes(edit router)
  left_behind.add_routes(edit router)
  people.add_routes(edit router)
  reminders.add_routes(edit router)
  reset.add_routes(edit router)
  roster.add_routes(edit router)
  rounds.add_routes(edit router)
  rule_page.add_routes(edit router)
  rulebook.add_routes(edit router)
  upkeep.add_routes(edit router)
  backend.add_sign_out(edit router, database)
  router.background(() => account_mail.send_codes(database))
  router.background(() => account_mail.send_links(database))
  router.background(() => round_mail.send_saved())
}

// Says who sent each request.
pub fn identify(request: backend.Credentials) -> backend.Identity {
  backend.identify(request, database.members())
}

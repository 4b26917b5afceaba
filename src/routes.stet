// The server's routes.
import server/backend
import server/http
import ./account
import ./account_mail
import ./breaks
import ./check_ins
import ./circle
import ./goals
import ./home
import ./hourly
import ./journal
import ./letters
import ./people
import ./promising
import ./reset
import ./state { database }
import ./time_zone
import ./waiting

// To keep one user from filling the server, add `calls_per_tenant` (`stet doc OVERLOAD`).
pub fn config() -> http.Config {
  http.Config {
    logged_params: ["id"],  // The log shows each mutation's id, so it mustn't be a secret.
  }
}

// A file's add_routes serves its queries and mutations.
pub fn add(edit router: backend.Router) {
  account.add_routes(edit router)
  breaks.add_routes(edit router)
  check_ins.add_routes(edit router)
  circle.add_routes(edit router)
  goals.add_routes(edit router)
  home.add_routes(edit router)
  journal.add_routes(edit router)
  people.add_routes(edit router)
  promising.add_routes(edit router)
  reset.add_routes(edit router)
  time_zone.add_routes(edit router)
  waiting.add_routes(edit router)
  backend.add_sign_out(edit router, database)
  router.background(() => account_mail.send_codes(database))
  router.background(() => account_mail.send_links(database))
  router.background(() => letters.send_all())
  router.background(() => hourly.run())
}

// Says who sent each request.
pub fn identify(request: backend.Credentials) -> backend.Identity {
  backend.identify(request, database.members())
}

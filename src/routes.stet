// The server's routes.
import server/backend
import server/http
import ./account
import ./account_mail
import ./crossings
import ./entries
import ./estimates
import ./finishes
import ./paddlers
import ./people
import ./publishing
import ./race_clock
import ./races
import ./reset
import ./sheets
import ./state { database }
import ./walk_ups

// To keep one user from filling the server, add `calls_per_tenant` (`stet doc OVERLOAD`).
pub fn config() -> http.Config {
  http.Config {
    logged_params: ["id"],  // The log shows each mutation's id, so it mustn't be a secret.
  }
}

// A file's add_routes serves its queries and mutations.
pub fn add(edit router: backend.Router) {
  account.add_routes(edit router)
  crossings.add_routes(edit router)
  entries.add_routes(edit router)
  estimates.add_routes(edit router)
  finishes.add_routes(edit router)
  paddlers.add_routes(edit router)
  people.add_routes(edit router)
  publishing.add_routes(edit router)
  race_clock.add_routes(edit router)
  races.add_routes(edit router)
  reset.add_routes(edit router)
  sheets.add_routes(edit router)
  walk_ups.add_routes(edit router)
  backend.add_sign_out(edit router, database)
  router.background(() => account_mail.send_codes(database))
  router.background(() => account_mail.send_links(database))
}

// Says who sent each request.
pub fn identify(request: backend.Credentials) -> backend.Identity {
  backend.identify(request, database.members())
}

// The server's routes.
import server/backend
import server/http
import ./account
import ./account_mail
import ./agreement
import ./answers
import ./corrections
import ./cuttings
import ./entries
import ./jobs
import ./notices
import ./overview
import ./partnerships
import ./people
import ./reset
import ./settlements
import ./state { database }
import ./team

// To keep one user from filling the server, add `calls_per_tenant` (`stet doc OVERLOAD`).
pub fn config() -> http.Config {
  http.Config {
    logged_params: ["id"],  // The log shows each mutation's id, so it mustn't be a secret.
  }
}

// A file's add_routes serves its queries and mutations.
pub fn add(edit router: backend.Router) {
  account.add_routes(edit router)
  agreement.add_routes(edit router)
  answers.add_routes(edit router)
  corrections.add_routes(edit router)
  cuttings.add_routes(edit router)
  entries.add_routes(edit router)
  jobs.add_routes(edit router)
  overview.add_routes(edit router)
  partnerships.add_routes(edit router)
  people.add_routes(edit router)
  reset.add_routes(edit router)
  settlements.add_routes(edit router)
  team.add_routes(edit router)
  backend.add_sign_out(edit router, database)
  router.background(() => account_mail.send_codes(database))
  router.background(() => account_mail.send_links(database))
  router.background(() => notices.send_all())
}

// Says who sent each request.
pub fn identify(request: backend.Credentials) -> backend.Identity {
  backend.identify(request, database.members())
}

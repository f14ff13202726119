// The server's routes.
import server/backend
import server/http
import ./account
import ./account_mail
import ./answers
import ./broadcasters
import ./contest
import ./fee_sheet
import ./lineup
import ./people
import ./reset
import ./state { database }
import ./support
import ./what_if

// To keep one user from filling the server, add `calls_per_tenant` (`stet doc OVERLOAD`).
pub fn config() -> http.Config {
  http.Config {
    logged_params: ["id"],  // The log shows each mutation's id, so it mustn't be a secret.
  }
}

// A file's add_routes serves its queries and mutations.
pub fn add(edit router: backend.Router) {
  account.add_routes(edit router)
  answers.add_routes(edit router)
  broadcasters.add_routes(edit router)
  contest.add_routes(edit router)
  fee_sheet.add_route(edit router)
  lineup.add_routes(edit router)
  people.add_routes(edit router)
  reset.add_routes(edit router)
  support.add_routes(edit router)
  what_if.add_routes(edit router)
  backend.add_sign_out(edit router, database)
  router.background(() => account_mail.send_links(database))
}

// Says who sent each request.
pub fn identify(request: backend.Credentials) -> backend.Identity {
  backend.identify(request, database.members())
}

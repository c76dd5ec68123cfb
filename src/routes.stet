// The server's routes.
import server/backend
import server/http
import ./account
import ./account_mail
import ./assessments
import ./estimates
import ./measures
import ./panels
import ./people
import ./planning
import ./reset
import ./results
import ./rounds
import ./so_far
import ./spreadsheet
import ./stages
import ./state { database }
import ./trees

// To keep one user from filling the server, add `calls_per_tenant` (`stet doc OVERLOAD`).
pub fn config() -> http.Config {
  http.Config {
    logged_params: ["id"],  // The log shows each mutation's id, so it mustn't be a secret.
  }
}

// A file's add_routes serves its queries and mutations.
pub fn add(edit router: backend.Router) {
  account.add_routes(edit router)
  assessments.add_routes(edit router)
  estimates.add_routes(edit router)
  measures.add_routes(edit router)
  panels.add_routes(edit router)
  people.add_routes(edit router)
  planning.add_routes(edit router)
  reset.add_routes(edit router)
  results.add_routes(edit router)
  rounds.add_routes(edit router)
  so_far.add_routes(edit router)
  spreadsheet.add_routes(edit router)
  stages.add_routes(edit router)
  trees.add_routes(edit router)
  backend.add_sign_out(edit router, database)
  router.background(() => account_mail.send_codes(database))
  router.background(() => account_mail.send_links(database))
}

// Says who sent each request.
pub fn identify(request: backend.Credentials) -> backend.Identity {
  backend.identify(request, database.members())
}

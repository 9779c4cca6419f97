// The server's routes.
import server/backend
import server/http
import ./account
import ./account_mail
import ./categories
import ./decisions
import ./history
import ./log
import ./people
import ./proposals
import ./reset
import ./reviews
import ./setup
import ./state { database }
import ./station

// To keep one user from filling the server, add `calls_per_tenant` (`stet doc OVERLOAD`).
pub fn config() -> http.Config {
  http.Config {
    logged_params: ["id", "number"],  // The log shows these, so they mustn't be secrets.
  }
}

// A file's add_routes serves its queries and mutations.
pub fn add(edit router: backend.Router) {
  account.add_routes(edit router)
  categories.add_routes(edit router)
  decisions.add_routes(edit router)
  history.add_routes(edit router)
  log.add_routes(edit router)
  log.add_download(edit router)
  people.add_routes(edit router)
  proposals.add_routes(edit router)
  reset.add_routes(edit router)
  reviews.add_routes(edit router)
  setup.add_routes(edit router)
  station.add_routes(edit router)
  backend.add_sign_out(edit router, database)
  router.background(() => account_mail.send_codes(database))
  router.background(() => account_mail.send_links(database))
}

// Says who sent each request.
pub fn identify(request: backend.Credentials) -> backend.Identity {
  backend.identify(request, database.members())
}

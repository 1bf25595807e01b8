// The server's routes.
import server/backend
import server/http
import ./account
import ./account_mail
import ./agreements
import ./approvals
import ./board
import ./jobs
import ./lines
import ./messages
import ./news
import ./offers
import ./orders
import ./overview
import ./people
import ./profiles
import ./quotes
import ./reset
import ./state { database }

// To keep one user from filling the server, add `calls_per_tenant` (`stet doc OVERLOAD`).
pub fn config() -> http.Config {
  http.Config {
    logged_params: ["id"],  // The log shows each mutation's id, so it mustn't be a secret.
  }
}

// A file's add_routes serves its queries and mutations.
pub fn add(edit router: backend.Router) {
  account.add_routes(edit router)
  agreements.add_routes(edit router)
  approvals.add_routes(edit router)
  board.add_routes(edit router)
  jobs.add_routes(edit router)
  lines.add_routes(edit router)
  messages.add_routes(edit router)
  offers.add_routes(edit router)
  orders.add_routes(edit router)
  overview.add_routes(edit router)
  people.add_routes(edit router)
  profiles.add_routes(edit router)
  quotes.add_routes(edit router)
  reset.add_routes(edit router)
  backend.add_sign_out(edit router, database)
  router.background(() => account_mail.send_codes(database))
  router.background(() => account_mail.send_links(database))
  router.background(() => news.send_queued())
}

// Says who sent each request.
pub fn identify(request: backend.Credentials) -> backend.Identity {
  backend.identify(request, database.members())
}

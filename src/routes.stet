// The server's routes.
import server/backend
import server/http
import ./account
import ./account_mail
import ./amendments
import ./board
import ./closures
import ./customers
import ./day_changes
import ./deliveries
import ./notice_mail
import ./notices
import ./pauses
import ./people
import ./reset
import ./roster
import ./sales
import ./shop
import ./state { database }
import ./subscriptions
import ./switches
import ./trips

pub fn config() -> http.Config {
  http.Config {
    logged_params: ["id"],  // The log shows each mutation's id, so it mustn't be a secret.
  }
}

// A file's add_routes serves its queries and mutations.
pub fn add(edit router: backend.Router) {
  account.add_routes(edit router)
  amendments.add_routes(edit router)
  board.add_routes(edit router)
  closures.add_routes(edit router)
  customers.add_routes(edit router)
  day_changes.add_routes(edit router)
  deliveries.add_routes(edit router)
  notices.add_routes(edit router)
  pauses.add_routes(edit router)
  people.add_routes(edit router)
  reset.add_routes(edit router)
  roster.add_routes(edit router)
  sales.add_routes(edit router)
  shop.add_routes(edit router)
  subscriptions.add_routes(edit router)
  switches.add_routes(edit router)
  trips.add_routes(edit router)
  backend.add_sign_out(edit router, database)
  router.background(() => account_mail.send_codes(database))
  router.background(() => account_mail.send_links(database))
  router.background(() => notice_mail.send_all())
}

// Says who sent each request.
pub fn identify(request: backend.Credentials) -> backend.Identity {
  backend.identify(request, database.members())
}

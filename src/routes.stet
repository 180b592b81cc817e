// The server's routes.
import server/backend
import server/http
import ./account
import ./account_mail
import ./doors
import ./home
import ./knocks
import ./news_mail
import ./people
import ./plans
import ./promises
import ./requests
import ./reset
import ./sample
import ./sheet
import ./state { database }
import ./stops
import ./streets
import ./withdrawals

// To keep one user from filling the server, add `calls_per_tenant` (`stet doc OVERLOAD`).
pub fn config() -> http.Config {
  http.Config {
    logged_params: ["id"],  // The log shows each mutation's id, so it mustn't be a secret.
  }
}

// A file's add_routes serves its queries and mutations.
pub fn add(edit router: backend.Router) {
  account.add_routes(edit router)
  doors.add_routes(edit router)
  home.add_routes(edit router)
  knocks.add_routes(edit router)
  people.add_routes(edit router)
  plans.add_routes(edit router)
  promises.add_routes(edit router)
  requests.add_routes(edit router)
  reset.add_routes(edit router)
  sample.add_routes(edit router)
  sheet.add_routes(edit router)
  stops.add_routes(edit router)
  streets.add_routes(edit router)
  withdrawals.add_routes(edit router)
  backend.add_sign_out(edit router, database)
  router.background(() => account_mail.send_codes(database))
  router.background(() => account_mail.send_links(database))
  router.background(() => news_mail.send_queued())
}

// Says who sent each request.
pub fn identify(request: backend.Credentials) -> backend.Identity {
  backend.identify(request, database.members())
}

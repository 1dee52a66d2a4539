// The server's routes.
import server/backend
import server/http
import ./account
import ./account_mail
import ./call_log
import ./campaigns
import ./desk
import ./do_not_call
import ./hand_overs
import ./people
import ./prospects
import ./reset
import ./results
import ./state { database }

// To keep one user from filling the server, add `calls_per_tenant` (`stet doc OVERLOAD`).
pub fn config() -> http.Config {
  http.Config {
    logged_params: ["id"],  // The log shows each mutation's id, so it mustn't be a secret.
  }
}

// A file's add_routes serves its queries and mutations.
pub fn add(edit router: backend.Router) {
  account.add_routes(edit router)
  call_log.add_routes(edit router)
  campaigns.add_routes(edit router)
  desk.add_routes(edit router)
  hand_overs.add_routes(edit router)
  people.add_routes(edit router)
  reset.add_routes(edit router)
  results.add_routes(edit router)

  // A whole list is added in one request, and this has room for the longest.
  router.with(http.Options { max_body: 16_000_000 }, group => {
    do_not_call.add_routes(edit group)
    prospects.add_routes(edit group)
  })

  backend.add_sign_out(edit router, database)
  router.background(() => account_mail.send_codes(database))
  router.background(() => account_mail.send_links(database))
}

// Says who sent each request.
pub fn identify(request: backend.Credentials) -> backend.Identity {
  backend.identify(request, database.members())
}

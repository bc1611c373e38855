// The server's routes.
import server/backend
import server/http
import ./account
import ./account_mail
import ./corrections
import ./farm
import ./findings
import ./forecast
import ./history
import ./nights
import ./people
import ./recorders
import ./reset
import ./seasons
import ./state { database }
import ./stays
import ./strays
import ./supplies
import ./turbines
import ./visit_form
import ./visits

// To keep one user from filling the server, add `calls_per_tenant` (`stet doc OVERLOAD`).
pub fn config() -> http.Config {
  http.Config {
    logged_params: ["id"],  // The log shows each mutation's id, so it mustn't be a secret.
  }
}

// A file's add_routes serves its queries and mutations.
pub fn add(edit router: backend.Router) {
  account.add_routes(edit router)
  corrections.add_routes(edit router)
  farm.add_routes(edit router)
  findings.add_routes(edit router)
  forecast.add_routes(edit router)
  history.add_routes(edit router)
  nights.add_routes(edit router)
  people.add_routes(edit router)
  recorders.add_routes(edit router)
  reset.add_routes(edit router)
  seasons.add_routes(edit router)
  stays.add_routes(edit router)
  strays.add_routes(edit router)
  supplies.add_routes(edit router)
  turbines.add_routes(edit router)
  visit_form.add_routes(edit router)
  visits.add_routes(edit router)
  backend.add_sign_out(edit router, database)
  router.background(() => account_mail.send_links(database))
}

// Says who sent each request.
pub fn identify(request: backend.Credentials) -> backend.Identity {
  backend.identify(request, database.members())
}

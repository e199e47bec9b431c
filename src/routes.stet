// The server's routes.
import server/backend
import server/http
import ./account
import ./account_mail
import ./buyers
import ./people
import ./reset
import ./state { database }
import ./calendar
import ./history
import ./orders
import ./closures
import ./days_off
import ./farm_calendar
import ./quiet
import ./follow_ups
import ./team
import ./check_ins
import ./losses
import ./results
import ./importing
import ./deleting
import ./search

pub fn config() -> http.Config {
  http.Config {
    logged_params: ["id"],  // The log shows each mutation's id, so it mustn't be a secret.
  }
}

// A file's add_routes serves its queries and mutations.
pub fn add(edit router: backend.Router) {
  account.add_routes(edit router)
  buyers.add_routes(edit router)
  calendar.add_routes(edit router)
  history.add_routes(edit router)
  orders.add_routes(edit router)
  closures.add_routes(edit router)
  days_off.add_routes(edit router)
  farm_calendar.add_routes(edit router)
  quiet.add_routes(edit router)
  follow_ups.add_routes(edit router)
  team.add_routes(edit router)
  check_ins.add_routes(edit router)
  losses.add_routes(edit router)
  results.add_routes(edit router)
  importing.add_routes(edit router)
  deleting.add_routes(edit router)
  search.add_routes(edit router)
  people.add_routes(edit router)
  reset.add_routes(edit router)
  backend.add_sign_out(edit router, database)
  router.background(() => account_mail.send_links(database))
}

// Says who sent each request.
pub fn identify(request: backend.Credentials) -> backend.Identity {
  backend.identify(request, database.members())
}

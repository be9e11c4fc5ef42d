// The server's routes.
import server/backend
import server/http
import ./account
import ./account_mail
import ./planning
import ./reporting
import ./calendar
import ./claims
import ./compensation
import ./desk
import ./history
import ./hours
import ./mistakes
import ./officers
import ./people
import ./reset
import ./state { database }
import ./waits

// allowance.stet limits what an officer saves. To limit their calls too, add `calls_per_tenant`.
pub fn config() -> http.Config {
  http.Config {
    logged_params: ["id"],  // The log shows each mutation's id, so it mustn't be a secret.
  }
}

// A file's add_routes serves its queries and mutations.
pub fn add(edit router: backend.Router) {
  account.add_routes(edit router)
  reporting.add_routes(edit router)
  calendar.add_routes(edit router)
  claims.add_routes(edit router)
  desk.add_routes(edit router)
  waits.add_routes(edit router)
  history.add_routes(edit router)
  hours.add_routes(edit router)
  officers.add_routes(edit router)
  planning.add_routes(edit router)
  mistakes.add_routes(edit router)
  compensation.add_routes(edit router)
  people.add_routes(edit router)
  reset.add_routes(edit router)
  backend.add_sign_out(edit router, database)
  router.background(() => account_mail.send_links(database))
}

// Says who sent each request.
pub fn identify(request: backend.Credentials) -> backend.Identity {
  backend.identify(request, database.members())
}

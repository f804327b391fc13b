// The server's routes.
import server/backend
import server/http
import ./account
import ./account_mail
import ./closures
import ./containers
import ./contracts
import ./harbor
import ./importers
import ./invoices
import ./invoicing
import ./landings
import ./people
import ./removals
import ./reset
import ./returns
import ./state { database }
import ./unloading

pub fn config() -> http.Config {
  http.Config {
    logged_params: ["id"],  // The log shows each mutation's id, so it mustn't be a secret.
  }
}

// A file's add_routes serves its queries and mutations.
pub fn add(edit router: backend.Router) {
  account.add_routes(edit router)
  closures.add_routes(edit router)
  containers.add_routes(edit router)
  contracts.add_routes(edit router)
  harbor.add_routes(edit router)
  importers.add_routes(edit router)
  invoices.add_routes(edit router)
  invoicing.add_routes(edit router)
  landings.add_routes(edit router)
  people.add_routes(edit router)
  removals.add_routes(edit router)
  reset.add_routes(edit router)
  returns.add_routes(edit router)
  unloading.add_routes(edit router)
  backend.add_sign_out(edit router, database)
  router.background(() => account_mail.send_links(database))
}

// Says who sent each request.
pub fn identify(request: backend.Credentials) -> backend.Identity {
  backend.identify(request, database.members())
}

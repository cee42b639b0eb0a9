// The server's routes.
import server/backend
import server/http
import ./account
import ./account_mail
import ./categories
import ./commitments
import ./contracts
import ./departments
import ./due
import ./people
import ./plans
import ./reset
import ./state { database }

// To keep one user from filling the server, add `calls_per_tenant` (`stet doc OVERLOAD`).
pub fn config() -> http.Config {
  http.Config {
    logged_params: ["id"],  // The log shows each mutation's id, so it mustn't be a secret.
  }
}

// A file's add_routes serves its queries and mutations.
pub fn add(edit router: backend.Router) {
  account.add_routes(edit router)
  categories.add_routes(edit router)
  commitments.add_routes(edit router)
  contracts.add_routes(edit router)
  departments.add_routes(edit router)
  due.add_routes(edit router)
  people.add_routes(edit router)
  plans.add_routes(edit router)
  reset.add_routes(edit router)
  backend.add_sign_out(edit router, database)
  router.background(() => account_mail.send_links(database))
}

// Says who sent each request.
pub fn identify(request: backend.Credentials) -> backend.Identity {
  backend.identify(request, database.members())
}

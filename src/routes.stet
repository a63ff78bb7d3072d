// The server's routes.
import server/backend
import server/http
import ./account
import ./account_mail
import ./asking
import ./deciding
import ./departments
import ./invoices
import ./ledger
import ./letters
import ./notes
import ./overruns
import ./people
import ./policy
import ./queue
import ./reset
import ./review
import ./state { database }
import ./suppliers
import ./totals

// To keep one user from filling the server, add `calls_per_tenant` (`stet doc OVERLOAD`).
pub fn config() -> http.Config {
  http.Config {
    logged_params: ["id"],  // The log shows each mutation's id, so it mustn't be a secret.
  }
}

// A file's add_routes serves its queries and mutations.
pub fn add(edit router: backend.Router) {
  account.add_routes(edit router)
  asking.add_routes(edit router)
  deciding.add_routes(edit router)
  departments.add_routes(edit router)
  invoices.add_routes(edit router)
  ledger.add_routes(edit router)
  notes.add_routes(edit router)
  overruns.add_routes(edit router)
  people.add_routes(edit router)
  policy.add_routes(edit router)
  queue.add_routes(edit router)
  reset.add_routes(edit router)
  review.add_routes(edit router)
  suppliers.add_routes(edit router)
  totals.add_routes(edit router)
  backend.add_sign_out(edit router, database)
  router.background(() => account_mail.send_codes(database))
  router.background(() => account_mail.send_links(database))
  router.background(() => letters.send_all())
  router.background(() => letters.remind_daily())
}

// Says who sent each request.
pub fn identify(request: backend.Credentials) -> backend.Identity {
  backend.identify(request, database.members())
}

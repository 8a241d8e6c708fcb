// The server's routes.
import server/backend
import server/http
import server/verbs { Verbs }
import ./account
import ./account_mail
import ./catalog
import ./cataloging
import ./asking
import ./deciding
import ./overview
import ./trays
import ./test_page
import ./benches
import ./moving
import ./history
import ./register
import ./photos
import ./people
import ./reset
import ./state { database }

pub fn config() -> http.Config {
  http.Config {
    logged_params: ["id"],  // The log shows each mutation's id, so it mustn't be a secret.
  }
}

// A file's add_routes serves its queries and mutations.
pub fn add(edit router: backend.Router) {
  account.add_routes(edit router)
  catalog.add_routes(edit router)
  cataloging.add_routes(edit router)
  asking.add_routes(edit router)
  deciding.add_routes(edit router)
  overview.add_routes(edit router)
  trays.add_routes(edit router)
  test_page.add_routes(edit router)
  benches.add_routes(edit router)
  moving.add_routes(edit router)
  history.add_routes(edit router)
  register.add_routes(edit router)
  photos.add_routes(edit router)
  people.add_routes(edit router)
  router.stream("GET /photos/:id", photos.send)
  reset.add_routes(edit router)
  backend.add_sign_out(edit router, database)
  router.background(() => account_mail.send_codes(database))
  router.background(() => account_mail.send_links(database))
}

// Says who sent each request.
pub fn identify(request: backend.Credentials) -> backend.Identity {
  backend.identify(request, database.members())
}

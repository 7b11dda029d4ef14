// The server's routes.
import server/backend
import server/http
import ./account
import ./account_mail
import ./empty_cars
import ./hike_mail_sender
import ./hikes
import ./history
import ./leading
import ./people
import ./profile
import ./reset
import ./seats
import ./sign_ups
import ./state { database }

pub fn config() -> http.Config {
  http.Config {
    logged_params: ["id"],  // The log shows each mutation's id, so it mustn't be a secret.
  }
}

// A file's add_routes serves its queries and mutations.
pub fn add(edit router: backend.Router) {
  account.add_routes(edit router)
  empty_cars.add_routes(edit router)
  hikes.add_routes(edit router)
  history.add_routes(edit router)
  leading.add_routes(edit router)
  people.add_routes(edit router)
  profile.add_routes(edit router)
  reset.add_routes(edit router)
  seats.add_routes(edit router)
  sign_ups.add_routes(edit router)
  backend.add_sign_out(edit router, database)
  router.background(() => account_mail.send_codes(database))
  router.background(() => account_mail.send_links(database))
  router.background(() => hike_mail_sender.send_queued())
}

// Says who sent each request.
pub fn identify(request: backend.Credentials) -> backend.Identity {
  backend.identify(request, database.members())
}

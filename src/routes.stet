// The server's routes.
import server/backend
import server/http
import ./account
import ./account_mail
import ./links
import ./bookings
import ./schedule
import ./closures
import ./notice_mail
import ./notices
import ./outing_preview
import ./outings
import ./people
import ./reset
import ./route_book
import ./state { database }

pub fn config() -> http.Config {
  http.Config {
    logged_params: ["id"],  // The log shows each mutation's id, so it mustn't be a secret.
  }
}

// A file's add_routes serves its queries and mutations.
pub fn add(edit router: backend.Router) {
  account.add_routes(edit router)
  bookings.add_routes(edit router)
  closures.add_routes(edit router)
  links.add_routes(edit router)
  notices.add_routes(edit router)
  outing_preview.add_routes(edit router)
  outings.add_routes(edit router)
  people.add_routes(edit router)
  reset.add_routes(edit router)
  route_book.add_routes(edit router)
  schedule.add_routes(edit router)
  backend.add_sign_out(edit router, database)
  router.background(() => account_mail.send_links(database))
  router.background(() => notice_mail.run_booking_queue())
  router.background(() => notice_mail.run_outing_queue())
}

// Says who sent each request.
pub fn identify(request: backend.Credentials) -> backend.Identity {
  backend.identify(request, database.members())
}

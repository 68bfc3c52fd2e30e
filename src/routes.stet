// The server's routes.
import server/backend
import server/http
import ./account
import ./account_mail
import ./booking_mail
import ./bookings
import ./business
import ./choices
import ./delays
import ./diary
import ./dog_page
import ./dogs
import ./moves
import ./people
import ./report_mail
import ./requests
import ./reset
import ./round
import ./state { database }
import ./terms
import ./visits

pub fn config() -> http.Config {
  http.Config {
    logged_params: ["id"],  // The log shows each mutation's id, so it mustn't be a secret.
  }
}

// A file's add_routes serves its queries and mutations.
pub fn add(edit router: backend.Router) {
  account.add_routes(edit router)
  bookings.add_routes(edit router)
  business.add_routes(edit router)
  choices.add_routes(edit router)
  delays.add_routes(edit router)
  diary.add_routes(edit router)
  dog_page.add_routes(edit router)
  dogs.add_routes(edit router)
  moves.add_routes(edit router)
  people.add_routes(edit router)
  requests.add_routes(edit router)
  reset.add_routes(edit router)
  round.add_routes(edit router)
  terms.add_routes(edit router)
  visits.add_routes(edit router)
  backend.add_sign_out(edit router, database)
  router.background(() => account_mail.send_links(database))
  router.background(() => booking_mail.send_all())
  router.background(() => report_mail.send_all())
}

// Says who sent each request.
pub fn identify(request: backend.Credentials) -> backend.Identity {
  backend.identify(request, database.members())
}

// The server's routes.
import server/backend
import server/http
import ./account
import ./account_mail
import ./book
import ./chapters
import ./desk
import ./extra_days
import ./forecast
import ./lists
import ./people
import ./planning
import ./queue
import ./reading
import ./reset
import ./state { database }
import ./tiers

pub fn config() -> http.Config {
  http.Config {
    logged_params: ["id"],  // The log shows each mutation's id, so it mustn't be a secret.
  }
}

// A file's add_routes serves its queries and mutations.
pub fn add(edit router: backend.Router) {
  account.add_routes(edit router)
  book.add_routes(edit router)
  chapters.add_routes(edit router)
  desk.add_routes(edit router)
  extra_days.add_routes(edit router)
  forecast.add_routes(edit router)
  lists.add_routes(edit router)
  people.add_routes(edit router)
  planning.add_routes(edit router)
  queue.add_routes(edit router)
  reading.add_routes(edit router)
  reset.add_routes(edit router)
  tiers.add_routes(edit router)
  backend.add_sign_out(edit router, database)
  router.background(() => account_mail.send_codes(database))
  router.background(() => account_mail.send_links(database))
}

// Says who sent each request.
pub fn identify(request: backend.Credentials) -> backend.Identity {
  backend.identify(request, database.members())
}

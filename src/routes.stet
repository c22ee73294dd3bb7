// The server's routes.
import server/backend
import server/http
import server/jobs
import server/verbs { Verbs }
import ./account
import ./account_mail
import ./activity
import ./askers
import ./board
import ./clear_out
import ./closing
import ./messages
import ./moderation
import ./news
import ./offers
import ./people
import ./photos
import ./pickups
import ./posts
import ./rejoining
import ./requests
import ./reset
import ./stars
import ./state { database }

pub fn config() -> http.Config {
  http.Config {
    logged_params: ["id"],  // The log shows each mutation's id, so it mustn't be a secret.
  }
}

// A file's add_routes serves its queries and mutations.
pub fn add(edit router: backend.Router) {
  account.add_routes(edit router)
  activity.add_routes(edit router)
  askers.add_routes(edit router)
  board.add_routes(edit router)
  clear_out.add_routes(edit router)
  messages.add_routes(edit router)
  moderation.add_routes(edit router)
  offers.add_routes(edit router)
  people.add_routes(edit router)
  photos.add_routes(edit router)
  pickups.add_routes(edit router)
  posts.add_routes(edit router)
  rejoining.add_routes(edit router)
  requests.add_routes(edit router)
  reset.add_routes(edit router)
  stars.add_routes(edit router)
  router.stream("GET /photos/:id", photos.send)
  backend.add_sign_out(edit router, database)
  router.background(
    () => jobs.when_due(database, db => db.posts.times(it => it.closing), closing.close)
  )
  router.background(() => account_mail.send_codes(database))
  router.background(() => account_mail.send_links(database))
  router.background(() => news.send_all())
}

// Says who sent each request.
pub fn identify(request: backend.Credentials) -> backend.Identity {
  backend.identify(request, database.members())
}

// The server's routes.
import server/backend
import server/http
import ./account
import ./account_mail
import ./crystals
import ./home
import ./lake_settings
import ./lakes
import ./lobby
import ./people
import ./rematch
import ./reset
import ./salamanders
import ./state { database }
import ./talk
import ./turn_clock
import ./turns

// No parameter is logged, since a lake's id is its invitation.
pub fn config() -> http.Config { http.Config {} }

// A file's add_routes serves its queries and mutations.
pub fn add(edit router: backend.Router) {
  account.add_routes(edit router)
  crystals.add_routes(edit router)
  home.add_routes(edit router)
  lake_settings.add_routes(edit router)
  lakes.add_routes(edit router)
  lobby.add_routes(edit router)
  people.add_routes(edit router)
  rematch.add_routes(edit router)
  reset.add_routes(edit router)
  salamanders.add_routes(edit router)
  talk.add_routes(edit router)
  turn_clock.add_routes(edit router)
  turns.add_routes(edit router)
  backend.add_sign_out(edit router, database)
  router.background(() => account_mail.send_codes(database))
  router.background(() => account_mail.send_links(database))
  router.background(() => turn_clock.keep_time())
}

// Says who sent each request.
pub fn identify(request: backend.Credentials) -> backend.Identity {
  backend.identify(request, database.members())
}

// The server's routes.
import server/backend
import server/http
import server/verbs { Verbs }
import ./account
import ./account_mail
import ./artists
import ./characters
import ./hand_ins
import ./home
import ./last_time
import ./people
import ./pictures
import ./pinning
import ./reset
import ./round_page
import ./rounds
import ./seasons
import ./standings
import ./state { database }
import ./vetting
import ./voting

pub fn config() -> http.Config {
  http.Config {
    logged_params: ["id"],  // The log shows each mutation's id, so it mustn't be a secret.
  }
}

// A file's add_routes serves its queries and mutations.
pub fn add(edit router: backend.Router) {
  account.add_routes(edit router)
  artists.add_routes(edit router)
  characters.add_routes(edit router)
  hand_ins.add_routes(edit router)
  home.add_routes(edit router)
  last_time.add_routes(edit router)
  people.add_routes(edit router)
  pictures.add_routes(edit router)
  pinning.add_routes(edit router)
  reset.add_routes(edit router)
  round_page.add_routes(edit router)
  rounds.add_routes(edit router)
  seasons.add_routes(edit router)
  standings.add_routes(edit router)
  vetting.add_routes(edit router)
  voting.add_routes(edit router)
  router.stream("GET /pictures/:round_id/:id", pictures.send)
  backend.add_sign_out(edit router, database)
  router.background(() => account_mail.send_links(database))
}

// Says who sent each request.
pub fn identify(request: backend.Credentials) -> backend.Identity {
  backend.identify(request, database.members())
}

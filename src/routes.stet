// The server's routes.
import server/backend
import server/http
import ./absence
import ./account
import ./account_mail
import ./board
import ./dealing
import ./endings
import ./home
import ./invitations
import ./lobby
import ./moves
import ./people
import ./reset
import ./state { database }
import ./swapping
import ./talk

pub fn config() -> http.Config {
  http.Config {
    logged_params: ["id"],  // The log shows each mutation's id, so it mustn't be a secret.

    // This is enough to drag a slider, and makes guessing an invitation code slow.
    calls_per_tenant_per_second: 200,
  }
}

// A file's add_routes serves its queries and mutations.
pub fn add(edit router: backend.Router) {
  absence.add_routes(edit router)
  account.add_routes(edit router)
  board.add_routes(edit router)
  dealing.add_routes(edit router)
  endings.add_routes(edit router)
  home.add_routes(edit router)
  invitations.add_routes(edit router)
  lobby.add_routes(edit router)
  moves.add_routes(edit router)
  people.add_routes(edit router)
  reset.add_routes(edit router)
  swapping.add_routes(edit router)
  talk.add_routes(edit router)
  backend.add_sign_out(edit router, database)
  router.background(() => account_mail.send_codes(database))
  router.background(() => account_mail.send_links(database))
}

// Says who sent each request.
pub fn identify(request: backend.Credentials) -> backend.Identity {
  backend.identify(request, database.members())
}

// The server's routes.
import server/backend
import server/http
import server/members
import ./account
import ./account_mail
import ./answers
import ./cautions
import ./desk
import ./embed
import ./excerpt_mail
import ./excerpts
import ./firm
import ./invitations
import ./offers
import ./people
import ./picks
import ./reset
import ./reviews
import ./showcases
import ./state { database }
import ./wall

pub fn config() -> http.Config {
  http.Config {
    logged_params: ["id"],  // The log shows each mutation's id, so it mustn't be a secret.
  }
}

// A file's add_routes serves its queries and mutations.
pub fn add(edit router: backend.Router) {
  account.add_routes(edit router)
  answers.add_routes(edit router)
  cautions.add_routes(edit router)
  desk.add_routes(edit router)
  embed.add_routes(edit router)
  excerpts.add_routes(edit router)
  firm.add_routes(edit router)
  offers.add_routes(edit router)
  people.add_routes(edit router)
  picks.add_routes(edit router)
  reset.add_routes(edit router)
  reviews.add_routes(edit router)
  showcases.add_routes(edit router)
  wall.add_routes(edit router)
  backend.add_sign_out(edit router, database)
  members.on_removed(edit router, database, (db, _, id) => invitations.forget(edit db, id))
  router.background(() => account_mail.send_codes(database))
  router.background(() => account_mail.send_links(database))
  router.background(() => excerpt_mail.send_requests())
}

// Says who sent each request.
pub fn identify(request: backend.Credentials) -> backend.Identity {
  backend.identify(request, database.members())
}

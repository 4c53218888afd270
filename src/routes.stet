// The server's routes.
import server/backend
import server/http
import ./account
import ./account_mail
import ./admissions
import ./ask_mail
import ./asks
import ./board
import ./concerns
import ./guests
import ./history
import ./notice_mail
import ./notices
import ./people
import ./progress
import ./projects
import ./reset
import ./roll
import ./state { database }
import ./vouches
import ./welcome_mail

pub fn config() -> http.Config {
  http.Config {
    logged_params: ["id"],  // The log shows each mutation's id, so it mustn't be a secret.
  }
}

// A file's add_routes serves its queries and mutations.
pub fn add(edit router: backend.Router) {
  account.add_routes(edit router)
  admissions.add_routes(edit router)
  asks.add_routes(edit router)
  board.add_routes(edit router)
  concerns.add_routes(edit router)
  guests.add_routes(edit router)
  history.add_routes(edit router)
  notices.add_routes(edit router)
  people.add_routes(edit router)
  progress.add_routes(edit router)
  projects.add_routes(edit router)
  reset.add_routes(edit router)
  roll.add_routes(edit router)
  vouches.add_routes(edit router)
  backend.add_sign_out(edit router, database)
  router.background(() => account_mail.send_links(database))
  router.background(() => ask_mail.send_all())
  router.background(() => notice_mail.send_all())
  router.background(() => notices.mark_ends())
  router.background(() => welcome_mail.send_all())
}

// Says who sent each request.
pub fn identify(request: backend.Credentials) -> backend.Identity {
  backend.identify(request, database.members())
}

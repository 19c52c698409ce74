// The server's routes.
import server/backend
import server/http
import ./account
import ./account_mail
import ./board
import ./deadlines
import ./desk
import ./duplicates
import ./letter_writing
import ./letters
import ./people
import ./register
import ./removal
import ./reset
import ./residents
import ./state { database }
import ./stewarding
import ./support
import ./threads
import ./tower
import ./writing

// The usual audit line names the caller of each write and gives its time, so anyone who read the
// log could tell who had posted.
pub fn config() -> http.Config { http.Config { audit_before_write: false } }

// A file's add_routes serves its queries and mutations.
pub fn add(edit router: backend.Router) {
  account.add_routes(edit router)
  register.add_routes(edit router)
  residents.add_routes(edit router)
  stewarding.add_routes(edit router)
  support.add_routes(edit router)
  threads.add_routes(edit router)
  tower.add_routes(edit router)
  writing.add_routes(edit router)
  board.add_routes(edit router)
  deadlines.add_routes(edit router)
  desk.add_routes(edit router)
  duplicates.add_routes(edit router)
  letter_writing.add_routes(edit router)
  letters.add_routes(edit router)
  people.add_routes(edit router)
  removal.add_routes(edit router)
  reset.add_routes(edit router)
  backend.add_sign_out(edit router, database)
  router.background(() => account_mail.send_codes(database))
  router.background(() => account_mail.send_links(database))
}

// Says who sent each request.
pub fn identify(request: backend.Credentials) -> backend.Identity {
  backend.identify(request, database.members())
}

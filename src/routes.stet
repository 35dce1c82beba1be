// The server's routes.
import server/backend
import server/http
import ./account
import ./account_mail
import ./agenda
import ./attendance
import ./bylaws
import ./declarations
import ./interests
import ./meetings
import ./minutes
import ./moves
import ./organizations
import ./people
import ./register
import ./reminders
import ./reset
import ./state { database }

// To keep one user from filling the server, add `calls_per_tenant` (`stet doc OVERLOAD`).
pub fn config() -> http.Config {
  http.Config {
    logged_params: ["id"],  // The log shows each mutation's id, so it mustn't be a secret.
  }
}

// A file's add_routes serves its queries and mutations.
pub fn add(edit router: backend.Router) {
  account.add_routes(edit router)
  agenda.add_routes(edit router)
  attendance.add_routes(edit router)
  bylaws.add_routes(edit router)
  declarations.add_routes(edit router)
  interests.add_routes(edit router)
  meetings.add_routes(edit router)
  minutes.add_routes(edit router)
  moves.add_routes(edit router)
  organizations.add_routes(edit router)
  people.add_routes(edit router)
  register.add_routes(edit router)
  register.add_downloads(edit router)
  reminders.add_routes(edit router)
  reset.add_routes(edit router)
  backend.add_sign_out(edit router, database)
  router.background(() => account_mail.send_links(database))
  router.background(() => reminders.deliver_all())
}

// Says who sent each request.
pub fn identify(request: backend.Credentials) -> backend.Identity {
  backend.identify(request, database.members())
}

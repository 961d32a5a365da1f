// The server's routes.
import server/backend
import server/http
import ./account
import ./account_mail
import ./reader
import ./texts
import ./people
import ./reset
import ./state { database }
import ./turns
import ./absences
import ./evenings
import ./programme
import ./readings
import ./home
import ./swaps
import ./partners
import ./notes
import ./study
import ./stand_ins
import ./reminders
import ./reminder_mail
import ./notice_mail

// To keep one user from filling the server, add `calls_per_tenant` (`stet doc OVERLOAD`).
pub fn config() -> http.Config {
  http.Config {
    logged_params: ["id"],  // The log shows each mutation's id, so it mustn't be a secret.
  }
}

// A file's add_routes serves its queries and mutations.
pub fn add(edit router: backend.Router) {
  account.add_routes(edit router)
  reader.add_routes(edit router)
  texts.add_routes(edit router)
  people.add_routes(edit router)
  reset.add_routes(edit router)
  turns.add_routes(edit router)
  absences.add_routes(edit router)
  evenings.add_routes(edit router)
  programme.add_routes(edit router)
  readings.add_routes(edit router)
  home.add_routes(edit router)
  swaps.add_routes(edit router)
  partners.add_routes(edit router)
  notes.add_routes(edit router)
  study.add_routes(edit router)
  stand_ins.add_routes(edit router)
  reminders.add_routes(edit router)
  backend.add_sign_out(edit router, database)
  router.background(() => account_mail.send_codes(database))
  router.background(() => account_mail.send_links(database))
  router.background(() => notice_mail.send_all())
  router.background(() => reminders.queue_daily())
  router.background(() => reminder_mail.send_all())
}

// Says who sent each request.
pub fn identify(request: backend.Credentials) -> backend.Identity {
  backend.identify(request, database.members())
}

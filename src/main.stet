// Starts the server. Any number of copies can share the database.
import cores
import settings
import system
import server/config
import server/db { Db }
import server/http
import server/members
import server/session
import server/session_sql
import ./accounts
import ./blind
import ./code_mail
import ./competitions
import ./database
import ./downloads
import ./entries
import ./flights
import ./judges
import ./scores
import ./storage

// A competition is only ever changed by `storage.update`, which keeps the rules in rules.stet.
claim never uses Db.write except [storage.create, storage.update]

// An account is only ever made by the route that takes a mailed code, or for the organizer.
claim never uses members.sign_up_and_log_in except [accounts.post_signup]
claim never uses members.sign_up
claim never uses members.sign_up_by_name
claim never uses members.sign_up_as_guest
claim never uses members.sign_up_with_identity

claim never uses members.add_account except [
  accounts.post_signup,
  accounts.add_organizer_from_settings,
]

// Once an account is made, only a function that takes an organizer's `Staff` changes its role.
claim never uses members.set_role except [accounts.put_organizer]

fn add_routes(edit router: http.Router<Text>) {
  // Without an account, one can do nothing but get one, or log in.
  claim before http.Router.adds(_, route, _) {
    not route.writes
      or route.entry is :credential | :maybe_staff | :staff
      or ["POST /codes", "POST /signup", "POST /login"].has(route.text)
  }

  accounts.add_routes(edit router)

  // Each of these may load and check a whole competition.
  router.with(http.Options { cpu: 2s }, group => {
    competitions.add_routes(edit group)
    entries.add_routes(edit group)
    judges.add_routes(edit group)
    flights.add_routes(edit group)
    scores.add_routes(edit group)
    downloads.add_routes(edit group)
  })

  router.background(() => code_mail.from_settings().send_codes())
  router.health("/healthz", () => true)
}

fn main() {
  system.private_file_modes()
  session.bearer_only()
  host = settings.host("HOST") else "127.0.0.1"
  port = settings.port("PORT") else 8080

  // The largest body is an offer with 200 categories and 20 sessions, each of 100 escaped
  // characters.
  http_config = http.Config { max_body: 294_912, staff_role: accounts.organizer_role }

  // Check the settings first, since a migration can't be undone.
  http_config.validate(host)
  _ = code_mail.from_settings()

  // Changes to a competition take turns by its lock (storage.update), so they never have to retry.
  var opened = db.open_from_settings(db.all_read_committed())
  opened.migrate<database.Migrations>()
  with Db = opened { accounts.add_organizer_from_settings() }

  cores.each(config.core_count(port), _ => {
    with Db = opened, session.Sessions = session_sql.in_db() {
      http.serve(host, port, http_config, accounts.identify, http.json_errors, add_routes)
    }
  })
}

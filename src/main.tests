// Scenes run the real server beside an empty database, on a simulated network and clock.
import server/db { Schema }
import server/scenarios
import server/test_db

pub fn with_server(scene: fn()) {
  settings: [Str] = [
    "ORGANIZER_EMAIL=organizer@example.com",
    "ORGANIZER_PASSWORD=a good password",
    "SMTP={scenarios.mail_relay_address("smtp")}",
    "MAIL_FROM=club@example.com",
  ]

  test_db.run(main, database.Migrations.steps, settings: settings, scene)
}

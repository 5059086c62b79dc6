// Starts the real server for a scene, and makes the requests that scenes share.
import csv
import json
import server/db { Schema }
import server/scenarios {
  Reply, TestClient, anonymous, as_user, becomes_true, checkpoint, last_as_reply,
}
import server/test_db
import ../database
import ../flights { FlightList, FlightView, PanelForm }
import ../judges { JudgeForm }
import ../main
import ../model { Name, Points, Rank, Settings }
import ./samples { sheet_of, small_settings }

pub fn with_server(scene: fn()) {
  settings: [Str] = [
    "ORGANIZER_EMAIL=organizer@example.com",
    "ORGANIZER_PASSWORD=a good password",
    "SMTP={scenarios.mail_relay_address("smtp")}",
    "MAIL_FROM=club@example.com",
  ]

  test_db.run(main.main, database.Migrations.steps, settings: settings, scene)
}

pub fn is_refused(reply: Reply, status: Int, code: Str) -> Bool {
  reply.status() == status and reply.text_at("code") == code
}

// Ann's address is ann@example.com, and her offers to judge are in the name "Ann".
pub data Person { id: Text, name: Name, client: TestClient }

pub fn signed_up(name: Str) -> Person {
  user = name.lower_ascii()
  person(name, post_sign_up(user, mailed_code(user)))
}

pub fn logged_in(name: Str) -> Person {
  person(name, post_log_in(name.lower_ascii(), "a good password"))
}

fn person(name: Str, reply: Reply) -> Person {
  client = as_user(name.lower_ascii()).with_login(reply)
  Person { id: reply.text_at("id"), name: Name("{name}"), client }
}

pub fn form_for(name: Str) -> json.Writer { json.object().put("email", "{name}@example.com") }

pub fn mailed_code(name: Str) -> Text {
  since = checkpoint()
  expect anonymous().post("/codes", form_for(name).finish()).status() == 202
  to_them: Text = "MAIL {name.lower_ascii()}@example.com"
  expect becomes_true(20s, () => not since.outgoing_calls(to_them).is_empty())
  copy last_as_reply(since.outgoing_calls(to_them)).body.lines()[0]
}

pub fn post_sign_up(name: Str, code: Str) -> Reply {
  form = form_for(name).put("code", code).put("password", "a good password")
  anonymous().post("/signup", form.finish())
}

pub fn post_log_in(name: Str, password: Str) -> Reply {
  anonymous().post("/login", form_for(name).put("password", password).finish())
}

pub fn appoint(by: Person, email: Str) -> Reply {
  by.client.put("/organizers", json.object().put("email", email).finish())
}

// A competition on the scene's server.
pub data Cup { organizer: Person, path: Text }

pub fn new_cup(settings: Settings = small_settings()) -> Cup {
  organizer = logged_in("organizer")
  id = organizer.client.post("/competitions", json.encode(settings)).int_at("id")
  Cup { organizer, path: "/competitions/{id}" }
}

// The organizer makes a request, unless it's `by` someone else.
fn Cup.client(self, by: Person?) -> TestClient { by?.client else @organizer.client }

pub fn patch(cup: Cup, change: Str, by: Person? = none) -> Reply {
  cup.client(by).patch(cup.path, change)
}

pub fn post_beer(cup: Cup, entrant: Person, category: Str, beer: Str = "Old Faithful") -> Reply {
  new = json.object().put("brewer", "The Brewer").put("beer", beer).put("category", category)
  entrant.client.post("{cup.path}/entries", new.finish())
}

// Returns the new entry's id.
pub fn enter(cup: Cup, entrant: Person, category: Str) -> Int {
  post_beer(cup, entrant, category).int_at("id")
}

pub fn withdraw_entry(cup: Cup, by: Person, entry_id: Int) -> Reply {
  by.client.delete("{cup.path}/entries/{entry_id}")
}

pub fn entries_seen_by(cup: Cup, person: Person) -> Reply {
  person.client.get("{cup.path}/entries")
}

pub fn offer(
  cup: Cup,
  judge: Person,
  rank: Rank,
  entered: [Name] = [],
  away: [Name] = [],
) -> Reply {
  form = JudgeForm { name: judge.name, rank, entered: copy entered, away: copy away }
  judge.client.put("{cup.path}/judges/me", json.encode(form))
}

// Signs someone up, and has them offer to judge.
pub fn new_judge(
  cup: Cup,
  name: Str,
  rank: Rank,
  entered: [Name] = [],
  away: [Name] = [],
) -> Person {
  judge = signed_up(name)
  expect offer(cup, judge, rank, entered, away).status() == 204
  judge
}

pub fn judges_seen_by(cup: Cup, person: Person) -> Reply { person.client.get("{cup.path}/judges") }

pub fn withdraw_judge(cup: Cup, by: Person, judge: Person) -> Reply {
  by.client.delete("{cup.path}/judges/{judge.id}")
}

pub fn unbar(cup: Cup, by: Person, judge: Person) -> Reply {
  by.client.delete("{cup.path}/bars/{judge.id}")
}

pub fn draw_flights(cup: Cup, by: Person? = none) -> Reply {
  cup.client(by).post("{cup.path}/flights", "")
}

pub fn discard_flights(cup: Cup, by: Person? = none) -> Reply {
  cup.client(by).delete("{cup.path}/flights")
}

pub fn seat_panel(cup: Cup, number: Int, panel: [Person], by: Person? = none) -> Reply {
  form = PanelForm { judges: panel.map(judge => judge.id) }
  cup.client(by).put("{cup.path}/flights/{number}/panel", json.encode(form))
}

pub fn flights_seen_by(cup: Cup, person: Person) -> List<FlightView> {
  json.decode<FlightList>(person.client.get("{cup.path}/flights").body).items
}

pub fn all_flights(cup: Cup) -> List<FlightView> { flights_seen_by(cup, cup.organizer) }

// Returns each flight's number, session, entries and panel, as in "1 PM [1, 2, 3] Ann Cy".
pub fn drawn(cup: Cup) -> List<Text> {
  all_flights(cup).map(flight => {
    panel = flight.panel.map(seat => seat.name).join(" ")
    "{flight.number} {flight.session else "-"} {flight.entries.map(bottle => bottle.id)} {panel}"
  })
}

pub fn key_in(cup: Cup, typist: Person, entry_id: Int, scores: [(Text, Points)]) -> Reply {
  typist.client.put("{cup.path}/entries/{entry_id}/scores", json.encode(sheet_of(scores)))
}

pub fn erase_scores(cup: Cup, by: Person, entry_id: Int) -> Reply {
  by.client.delete("{cup.path}/entries/{entry_id}/scores")
}

// `name` is "flights", "schedule" or "results".
pub fn download(cup: Cup, name: Str) -> List<Text> {
  rows_of(cup.organizer.client.get("{cup.path}/{name}.csv").body)
}

pub fn notes_in(cup: Cup, name: Str) -> List<Text> { column(download(cup, name), "note") }

// Returns each row with its cells between bars.
pub fn rows_of(text: Str) -> List<Text> {
  csv.rows(text.trim_prefix("\u{feff}"), ',').map(cells => cells.join("|"))
}

// Returns the cells under a heading.
pub fn column(rows: [Text], heading: Str) -> List<Text> {
  at = rows[0].split('|').list().find(heading) else panic("no column has that heading")
  rows[1..].map(row => row.split('|').get(at) else panic("a row is short"))
}

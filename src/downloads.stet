// The flight sheets, the schedule and the results, as CSV for a spreadsheet.
import csv
import server/db { Tx }
import server/http { Response, Staff }
import server/sheets
import server/verbs { Verbs }
import ./model { Competition, Entry, Judge }
import ./storage

pub fn add_routes(edit router: http.Router<Text>) {
  router.query("GET /competitions/:id/flights.csv", get_flight_sheets)
  router.query("GET /competitions/:id/schedule.csv", get_schedule)
  router.query("GET /competitions/:id/results.csv", get_results)
}

fn get_flight_sheets(_: Staff<Text>, edit tx: Tx, id: Int) -> Response {
  sheets.download("flights.csv", flight_sheets(storage.load(edit tx, id)))
}

fn get_schedule(_: Staff<Text>, edit tx: Tx, id: Int) -> Response {
  competition = storage.load(edit tx, id)
  sheets.download("schedule.csv", schedule(competition, storage.addresses(edit tx, id)))
}

fn get_results(_: Staff<Text>, edit tx: Tx, id: Int) -> Response {
  competition = storage.load(edit tx, id)
  sheets.download("results.csv", results(competition, storage.addresses(edit tx, id)))
}

// A row for each entry, with a blank beside each judge for their score until that's keyed in. The
// judges see these, so they have no brewer and no beer's name.
fn flight_sheets(competition: Competition) -> csv.Writer {
  seats = competition.flights.map((_, flight) => flight.panel.value.size).max() else 0
  var columns: List<csv.ColumnFormat> = [:general, :general, :words, :general]
  var header: List<Text> = ["flight", "entry", "category", "note"]
  if not competition.settings.sessions.value.is_empty() {
    columns.push(:words)
    header.push("session")
  }

  for seat in 1..=seats {
    columns.extend([:words, :general])
    header.extend(["judge {seat}", "score {seat}"])
  }

  var sheet = csv.Writer.for_people(',', columns)
  sheet.write_row(header)
  doubts = doubts_by_flight(competition)
  for number, flight in competition.flights {
    needs_rerun = competition.needs_rerun(number)
    judges = flight.panel.value.map(id => judge_cell(competition.judges[id]))
    for id, entry in competition.entries {
      if entry.flight != some(number) { continue }
      note = sheet_note(entry, needs_rerun, doubts)
      var cells: List<Text> = ["{number}", "{id}", entry.category, note]
      if flight.session is some(session) { cells.push(session) }
      for at, judge in judges {
        cells.push(judge)
        cells.push(number_cell(entry.scores.value.get(at)))
      }

      cells.grow_to(header.size, "")
      sheet.write_row(cells)
    }
  }

  sheet
}

fn judge_cell(judge: Judge) -> Text { "{judge.name} ({judge.rank.name})" }

fn sheet_note(entry: Entry, needs_rerun: Bool, doubts: Map<Int, Doubt>) -> Str {
  if entry.is_withdrawn { return "withdrawn" }
  if needs_rerun { return "to be redrawn" }
  score_note(entry, doubts)
}

// What an organizer should know before they trust a flight's scores.
type Doubt = disputed | barred_judge

// Returns the graver doubt about each flight that has any.
fn doubts_by_flight(competition: Competition) -> Map<Int, Doubt> {
  var doubts = Map<Int, Doubt>()
  for number, flight in competition.flights {
    if competition.is_disputed(number) {
      doubts[number] = :disputed
    } else if flight.panel.value.any(id => competition.bars.has(id)) {
      doubts[number] = :barred_judge
    }
  }

  doubts
}

// A dispute is noted on all of a flight's rows, and a bar only on those that have scores.
fn score_note(entry: Entry, doubts: Map<Int, Doubt>) -> Str {
  number = entry.flight else return ""
  doubt = doubts.get(number) else return ""
  match doubt {
    :disputed => "disputed"
    :barred_judge => if entry.is_scored() { "barred judge" } else { "" }
  }
}

// A row for each judge, with the number of their flight in each session. A blank means they're
// spare.
fn schedule(competition: Competition, addresses: Map<Text, Text>) -> csv.Writer {
  sessions = competition.settings.sessions.value
  var header: List<Text> = ["judge", "email"]
  for session in sessions { header.push(session) }
  var sheet = csv.Writer.for_people(',', List.filled<csv.ColumnFormat>(header.size, :words))
  sheet.write_row(header)
  seats = competition.seats()
  for id, judge in competition.judges {
    var cells: List<Text> = [judge.name, addresses[id]]
    for session in sessions {
      number = seats.get((id, session))
      is_away = not judge.can_attend(session)
      cells.push(if number is none and is_away { "away" } else { number_cell(number) })
    }

    sheet.write_row(cells)
  }

  sheet
}

// Each category's entries, best first. Those that have no score yet come last, with no place.
fn results(competition: Competition, addresses: Map<Text, Text>) -> csv.Writer {
  var sheet =
    csv.Writer.for_people(',', [:words, :general, :general, :general, :words, :words, :words])
  sheet.write_row([
    "category", "place", "score", "entry", "beer", "brewer", "email", "flight", "note",
  ])
  doubts = doubts_by_flight(competition)
  for category in competition.settings.categories.value {
    ids = competition.entries.filter_map((id, entry) => {
      if entry.category == category and not entry.is_withdrawn { some(id) } else { none }
    })

    scores = ids.filter_map(id => competition.entries[id].score())
    for id in ids.sorted_by(id => best_first(competition.entries[id])) {
      entry = competition.entries[id]
      sheet.write_row([
        category,
        number_cell(entry.score().map(score => place(score, scores))),
        number_cell(entry.score()),
        "{id}",
        entry.beer,
        entry.brewer,
        addresses[entry.member_id],
        number_cell(entry.flight),
        score_note(entry, doubts),
      ])
    }
  }

  sheet
}

fn best_first(entry: Entry) -> (Bool, Int) {
  if entry.score() is some(score) { (false, -score) } else { (true, 0) }
}

// Equal scores share a place, so two firsts are followed by a third.
fn place(score: Int, scores: [Int]) -> Int { 1 + scores.count(other => other > score) }

fn number_cell(number: Int?) -> Text {
  if number is some(known) { "{known}" } else { "" }
}

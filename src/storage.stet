// Every SQL statement is here.
import error
import json { Json }
import sql { Row }
import server/db { Tx }
import server/db_group
import server/http { Staff }
import server/members_sql
import server/row
import ./checks
import ./model { Bar, Caller, Competition, Entry, Flight, Judge, Settings }
import ./rules

pub data Listed is Json, Row { id: Int, name: Text }

pub fn list(page: db.PageRequest) -> db.Page<Listed> {
  rows: sql.Rows<Listed> = "select id, name from competition"
  db.page<Listed>(rows, "id", page)
}

// Returns the new competition's id.
pub fn create(edit tx: Tx, new: Settings) -> Int {
  row.required(tx.execute_one<Int>("""
    insert into competition (name, categories, min_flight, max_flight, panel_size, max_spread,
      sessions, sessions_begun)
    values ({new.name}, {new.categories}, {new.min_flight}, {new.max_flight},
      {new.panel_size}, {new.max_spread}, {new.sessions}, {new.sessions_begun})
    returning id
    """))
}

pub fn settings(edit tx: Tx, id: Int) -> Settings {
  error.found(tx.one<Settings>("select * from competition where id = {id}"))
}

data JudgeRow is Row { member_id: Text, judge: Judge }
data FlightRow is Row { number: Int, flight: Flight }
data EntryRow is Row { id: Int, entry: Entry }

// Reads a whole competition, for a query.
pub fn load(edit tx: Tx, id: Int) -> Competition {
  var competition = Competition { settings: settings(edit tx, id) }
  for found in tx.all<JudgeRow>(
    "select * from judge where competition_id = {id} order by name, member_id"
  ) {
    competition.judges[found.member_id] = found.judge
  }

  for member_id in tx.all<Text>("select member_id from bar where competition_id = {id}") {
    competition.bars[member_id] = Bar {}
  }

  for found in tx.all<FlightRow>(
    "select * from flight where competition_id = {id} order by number"
  ) {
    competition.flights[found.number] = found.flight
  }

  for found in tx.all<EntryRow>("select * from entry where competition_id = {id} order by id") {
    competition.entries[found.id] = found.entry
  }

  competition
}

// Returns the confirmed address of everyone in the competition, by their id.
pub fn addresses(edit tx: Tx, id: Int) -> Map<Text, Text> {
  found = tx.all<members_sql.MemberName>("""
    select member.id, member.name from {members_sql.member_names()} member
    where member.id in (
      select member_id from entry where competition_id = {id}
      union select member_id from judge where competition_id = {id}
      union select member_id from bar where competition_id = {id})
    """)

  Map.of(found, member => (member.id, member.name))
}

pub fn next_entry_id(edit tx: Tx) -> Int { db_group.next_id(edit tx, "entry (id)") }

// Locks a competition, lets `change` edit it, and returns it as saved. The rules span flights, so
// the whole competition is one group. `change` is handed the caller, so that the proof knows who it
// acts for.
pub fn update(
  edit tx: Tx,
  id: Int,
  caller: Caller,
  change: pure fn(edit Competition, Caller) fails error.Error,
) -> Competition {
  key = db_group.key(["{id}"])
  (_, saved) = db_group.update(edit tx, key, unloaded(), tables, checks.hold, competition => {
    before = copy competition
    rules.keep(edit competition, caller, change)

    // `checks.hold` backs the proofs up before each save, but can't ask that a scored flight's
    // panel qualifies, since a later offer may end that. So that rule is tested here, as scores
    // arrive. `keep` proves it too, though only of a competition that kept the rules when it was
    // loaded.
    if not checks.new_scores_qualify(before, competition) {
      panic("scores were keyed in at a flight whose panel doesn't qualify")
    }
  })

  saved
}

// The same, for a route that only an organizer may call.
pub fn update_as_organizer(
  edit tx: Tx,
  id: Int,
  staff: Staff<Text>,
  change: pure fn(edit Competition, Caller) fails error.Error,
) {
  _ = update(edit tx, id, Caller { id: staff.id, is_organizer: true }, (competition, caller) => {
    // The router has refused the others already, but a proof about a change doesn't know that.
    if not caller.is_organizer { fail error.forbidden() }
    change(edit competition, caller)
  })
}

fn tables(edit competition: Competition, edit group: db_group.Tables) {
  group.required_row("competition (id)", edit competition.settings)
  group.rows_by_text("judge (competition_id, member_id)", edit competition.judges)
  group.rows_by_text("bar (competition_id, member_id)", edit competition.bars)
  group.rows("flight (competition_id, number)", edit competition.flights)
  group.rows("entry (competition_id, id)", edit competition.entries)
}

// What a competition is loaded into. Its row is required, so these settings are always replaced.
fn unloaded() -> Competition {
  Competition {
    settings: Settings {
      name: "unloaded",
      categories: json.AsText(["unloaded"]),
      min_flight: 1,
      max_flight: 1,
      panel_size: 1,
      max_spread: 0,
    },
  }
}

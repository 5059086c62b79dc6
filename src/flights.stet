// The routes for drawing flights, setting their panels and looking at them.
import error
import json { Json }
import server/db { Tx }
import server/http { MaybeStaff, Staff }
import server/verbs { Verbs }
import ./accounts
import ./draw
import ./model { Caller, Competition, Entry, Flight, Name, Points, Rank }
import ./rights
import ./storage
import ./substitution

pub fn add_routes(edit router: http.Router<Text>) {
  // A large competition with many conflicts takes a search.
  router.with(
    http.Options { cpu: 20s },
    group => group.change("POST /competitions/:id/flights", post_flights),
  )
  router.change("DELETE /competitions/:id/flights", delete_flights)
  router.change("PUT /competitions/:id/flights/:flight/panel", put_panel)
  router.query("GET /competitions/:id/flights", get_flights)
}

fn post_flights(staff: Staff<Text>, edit tx: Tx, id: Int) {
  storage.update_as_organizer(edit tx, id, staff, (competition, _) => draw.run(edit competition))
}

fn delete_flights(staff: Staff<Text>, edit tx: Tx, id: Int) {
  storage.update_as_organizer(
    edit tx,
    id,
    staff,
    (competition, _) => draw.discard(edit competition),
  )
}

pub data PanelForm is Json { judges: List<Text> }

fn put_panel(staff: Staff<Text>, edit tx: Tx, id: Int, flight: Int, form: http.Later<PanelForm>) {
  storage.update_as_organizer(edit tx, id, staff, (competition, _) => {
    // An unknown flight gets 404, whatever is wrong with the body.
    if not competition.flights.has(flight) { fail error.not_found() }
    substitution.set_panel(edit competition, flight, form.read().judges)
  })
}

// What a table is told. Judging is blind, so this has no brewer and no beer's name.
pub data FlightView {
  number: Int,
  session: Name?,
  is_judged: Bool,
  is_disputed: Bool,
  needs_rerun: Bool,
  panel: List<SeatView>,
  entries: List<Bottle>,
}

pub data SeatView { id: Text, name: Text, rank: Rank, is_withdrawn: Bool }
pub data Bottle { id: Int, category: Text, is_withdrawn: Bool, scores: List<Points>, score: Int? }
pub data FlightList is Json { items: List<FlightView> }

fn get_flights(user: MaybeStaff<Text>, edit tx: Tx, id: Int) -> FlightList {
  seen_by(accounts.caller(user), storage.load(edit tx, id))
}

pub fn seen_by(caller: Caller, competition: Competition) -> FlightList {
  claim every shown in result.items { rights.may_see_flight(competition, caller, shown.number) }
  claim every number, _ in competition.flights {
    if rights.may_see_flight(competition, caller, number) {
      any shown in result.items { shown.number == number }
    }
  }

  FlightList { items: views(competition, visible_to(caller, competition)) }
}

// An organizer sees every flight, and a judge their own unless they're barred.
pub fn visible_to(caller: Caller, competition: Competition) -> Map<Int, Flight> {
  competition.flights.filter((_, flight) => {
    caller.is_organizer
      or (flight.panel.value.has(caller.id) and not competition.bars.has(caller.id))
  })
}

pub fn views(competition: Competition, shown: Map<Int, Flight>) -> List<FlightView> {
  shown.map((number, flight) => view(competition, number, flight))
}

pub fn view(competition: Competition, number: Int, flight: Flight) -> FlightView {
  FlightView {
    number,
    session: flight.session,
    is_judged: competition.is_judged(number),
    is_disputed: competition.is_disputed(number),
    needs_rerun: competition.needs_rerun(number),
    panel: flight.panel.value.map(id => {
      judge = competition.judges[id]
      SeatView { id, name: judge.name, rank: judge.rank, is_withdrawn: judge.is_withdrawn }
    }),
    entries: bottles_at(competition, number),
  }
}

pub fn bottles_at(competition: Competition, number: Int) -> List<Bottle> {
  competition.entries.filter_map((id, entry) => bottle_at(number, id, entry))
}

pub fn bottle_at(number: Int, id: Int, entry: Entry) -> Bottle? {
  if entry.flight != some(number) { return none }
  Bottle {
    id,
    category: entry.category,
    is_withdrawn: entry.is_withdrawn,
    scores: entry.scores.value,
    score: entry.score(),
  }
}

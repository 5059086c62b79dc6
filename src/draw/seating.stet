// Seats panels in sessions, where a judge can only be at one table at a time. As in panels.stet, a
// table is the set of judges who are free to score everything on it.
import bitset { BitSet }
import ./panels { Roster, Staffing }

pub data Day {
  roster: Roster,
  present: List<BitSet>,  // For each open session, the judges who aren't away or at a kept flight.
  workload: List<Int>,    // How many kept flights each judge has.
}

// The whole panel has to be present in the same session.
pub Day is Staffing {
  fn can_staff(self, free: BitSet) -> Bool {
    @present.any(present => {
      var there = copy free
      there.retain_all(present)
      @roster.can_staff(there)
    })
  }
}

// The most tables that a session can hold. It can hold any that many, if nobody has a conflict.
pub fn Day.room_in(self, session: Int) -> Int {
  present = @present[session]
  min(present.count_shared(@roster.ranked), present.count() / @roster.panel_size)
}

pub fn Day.room(self) -> Int {
  List.filled_by(@present.size, session => @room_in(session)).sum()
}

// A step is the work of considering one judge. Finding whom to consider takes about this many.
const steps_to_look = 10

// A panel's first chair is for a ranked judge.
data Seat { session: Int, at: Int, chair: Int }

pub type Seating {
  pub readonly day: Day,
  pub readonly tables: List<BitSet>,
  pub readonly sessions: List<Int?>,  // For each table, once it's added.
  pub readonly panels: List<List<Size>>,  // For each table.
  pub readonly room: List<Int>,  // What's left of each session's.
  pub readonly workload: List<Int>,  // For each judge.
  pub readonly steps: Int = 0,  // How much searching it has taken.
  seats: List<List<Seat?>>,  // For each session and judge.
  unasked: List<BitSet>,  // For each session, the judges whom a search has yet to try.
}

// No table has a session yet.
pub fn Seating.new(day: Day, tables: [BitSet]) -> Seating {
  Seating {
    day,
    tables: copy tables,
    sessions: List.filled<Int?>(tables.size, none),
    panels: List.filled(tables.size, List<Size>()),
    room: List.filled_by(day.present.size, session => day.room_in(session)),
    workload: day.workload,
    seats: day.present.map(_ => List.filled<Seat?>(day.workload.size, none)),
    unasked: day.present,
  }
}

// Puts a table in a session, if there's any way to staff it along with those that are there.
pub fn Seating.add(edit self, at: Int, session: Int) -> Bool {
  require @sessions[at] is none

  if @room[session] == 0 { return false }
  for chair in 0..@day.roster.panel_size {
    @unasked[session] = @day.present[session]
    if not @fill(Seat { session, at, chair }, Int.max_value()) {
      while @panels[at].pop() is some(judge) { @stand_up(judge, session) }
      return false
    }
  }

  @sessions[at] = session
  @room[session] -= 1
  true
}

// Spreads the work as evenly as it can be while each table stays in its session.
pub fn Seating.even_out(edit self) {
  most = @workload.max() else return
  for flights in reverse 2..=most {
    // A search that failed changed nothing, so those whom it asked can't help the next one either.
    @unasked = @day.present
    for judge in 0..@workload.size {
      if @workload[judge] == flights and @relieve(judge, flights - 1) { @unasked = @day.present }
    }
  }
}

// Gives a seat to a new judge, who may hand a seat of theirs to another, and so on. Only the last
// of that chain gets more work, and they must have had fewer than `limit` flights. No seat changes
// if it returns false.
// allow(may-not-terminate): each call takes a judge out of `unasked` before it goes deeper.
fn Seating.fill(edit self, seat: Seat, limit: Int) -> Bool {
  var candidates = copy @unasked[seat.session]
  candidates.retain_all(@tables[seat.at])
  if seat.chair == 0 { candidates.retain_all(@day.roster.ranked) }
  @unasked[seat.session].remove_all(candidates)
  @steps += steps_to_look + candidates.count()

  spare = candidates.iter()
    .filter(judge => @seats[seat.session][judge] is none and @workload[judge] < limit)
  if spare.min_by(judge => (@workload[judge], @day.roster.ranked.has(judge))) is some(judge) {
    @sit_down(judge, seat)
    return true
  }

  for judge in candidates.iter() {
    is_freed = match @seats[seat.session][judge] {
      some(own) => @fill(own, limit)
      none => @relieve(judge, limit)
    }

    if is_freed {
      @sit_down(judge, seat)
      return true
    }
  }

  false
}

// Hands over one of a judge's seats, in any session.
fn Seating.relieve(edit self, judge: Size, limit: Int) -> Bool {
  for session in 0..@seats.size {
    seat = @seats[session][judge] else continue
    if @unasked[session].remove(judge) and @fill(seat, limit) { return true }
  }

  false
}

fn Seating.sit_down(edit self, judge: Size, seat: Seat) {
  if @panels[seat.at].get(seat.chair) is some(leaving) {
    @stand_up(leaving, seat.session)
    @panels[seat.at][seat.chair] = judge
  } else {
    @panels[seat.at].push(judge)
  }

  @seats[seat.session][judge] = seat
  @workload[judge] += 1
}

fn Seating.stand_up(edit self, judge: Size, session: Int) {
  @seats[session][judge] = none
  @workload[judge] -= 1
}

// This is lower when the same work is spread more evenly.
pub fn Seating.unevenness(self) -> Int { @workload.sum(flights => flights * flights) }

// How many tables have no session.
pub fn Seating.left_out(self) -> Int { @sessions.count(session => session is none) }

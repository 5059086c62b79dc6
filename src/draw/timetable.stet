// Chooses each table's session, and leaves its judges to seating.stet. Without conflicts the first
// try is the best that there is. With them, it searches, and can miss a timetable that exists.
import bitset { BitSet }
import random
import ./seating { Day, Seating }

// What a search may still spend, in a Seating's steps. These take about a second. Counting them and
// not the time makes a draw the same on every machine.
pub data Effort { steps: Int = 100_000_000 }

pub fn Effort.is_spent(self) -> Bool { @steps <= 0 }

// Tries to give every table a session, and returns the try that left out the fewest.
pub fn fit(day: Day, tables: [BitSet], tries: Int, edit effort: Effort) -> Seating {
  var rng = random.new(1)
  var best = seat_in_order(day, tables, hardest_first(day, tables), edit effort)
  for _ in 1..tries {
    if best.left_out() == 0 or effort.is_spent() { break }
    next = shake_up(best, edit rng, edit effort)
    if next.left_out() <= best.left_out() { best = next }
  }

  best
}

const tries_to_improve = 500

// Fills the earliest sessions first, and then spreads the work.
pub fn improve(take fitted: Seating) -> Seating {
  require fitted.left_out() == 0

  var rng = random.new(1), effort = Effort {}, best = fitted
  best.even_out()
  ideal = cost(without_conflicts(best.day, best.tables.size))
  for _ in 0..tries_to_improve {
    if cost(best) == ideal or effort.is_spent() { break }
    var next = shake_up(best, edit rng, edit effort)
    if next.left_out() > 0 or next.room > best.room { continue }
    steps_before = next.steps
    next.even_out()
    effort.steps -= next.steps - steps_before
    if cost(next) <= cost(best) { best = next }
  }

  best
}

// Lists compare from the front, so it's better to leave less room in an earlier session.
fn cost(seating: Seating) -> (List<Int>, Int) { (seating.room, seating.unevenness()) }

fn without_conflicts(day: Day, count: Size) -> Seating {
  everyone = BitSet.new().complement(day.workload.size)
  var effort = Effort {}, seating = fit(day, List.filled(count, everyone), 1, edit effort)
  seating.even_out()
  seating
}

// Returns the tables' positions, beginning with those that have the least choice of judges.
fn hardest_first(day: Day, tables: [BitSet]) -> List<Int> {
  List
    .filled_by(tables.size, at => at)
    .sorted_by(at => (tables[at].count_shared(day.roster.ranked), tables[at].count()))
}

// Each table goes in the earliest session that can still take it.
fn seat_in_order(day: Day, tables: [BitSet], order: [Int], edit effort: Effort) -> Seating {
  var seating = Seating(day, tables)
  for at in order {
    for session in 0..day.present.size {
      if seating.add(at, session) { break }
    }
  }

  effort.steps -= seating.steps
  seating
}

// Seats the tables again, session by session, which by itself would lose nothing. But those that
// were left out, and a few others, push in at random places.
fn shake_up(seating: Seating, edit rng: random.Rng, edit effort: Effort) -> Seating {
  end = F64(seating.day.present.size)
  var places = seating.sessions.map(session => {
    if session is some(known) { F64(known) + rng.float() } else { end * rng.float() }
  })

  for _ in 0..rng.below(4) { places[rng.below(places.size)] = end * rng.float() }
  order = List.filled_by(places.size, at => at).sorted_by(at => places[at])
  seat_in_order(seating.day, seating.tables, order, edit effort)
}

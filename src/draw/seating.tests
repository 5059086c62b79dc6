import random
import ../testing/samples { judges_in, most_judges, small_day }

test "a judge moves to another table, to make way for one that can't do without them" {
  roster = Roster { ranked: judges_in(0b11), panel_size: 1 }
  day = Day { roster, present: [judges_in(0b11)], workload: [0, 0] }
  var seating = Seating(day, [judges_in(0b11), judges_in(0b01)])
  expect seating.add(0, 0) and seating.panels[0] == [0]
  expect seating.add(1, 0) and seating.panels == [[1], [0]]
}

// Tries every set of judges at every table, each in the given session. Returns the least sum of the
// workloads' squares, or none if the tables can't all be staffed.
pub fn fairest(day: Day, tables: [(BitSet, Int)]) -> Int? {
  (free, session) = tables.first() else return day.workload.sum(flights => flights * flights)
  var least = List<Int>()
  for mask in 0..64 {
    if u64(mask).count_ones() != day.roster.panel_size { continue }
    panel = judges_in(mask)
    if not (panel.has_any(day.roster.ranked) and free.has_all(panel)) { continue }
    if not day.present[session].has_all(panel) { continue }
    var rest = copy day
    rest.present[session].remove_all(panel)
    for judge in panel.iter() { rest.workload[judge] += 1 }
    if fairest(rest, tables[1..]) is some(squares) { least.push(squares) }
  }

  least.min()
}

pub fn check_panels(seating: Seating) {
  var workload = copy seating.day.workload, taken = Set<(Int, Int)>()
  for at, panel in seating.panels {
    session = seating.sessions[at] else {
      expect panel.is_empty()
      continue
    }

    expect panel.size == seating.day.roster.panel_size and seating.day.roster.ranked.has(panel[0])
    for judge in panel {
      expect seating.tables[at].has(judge) and seating.day.present[session].has(judge)
      expect taken.add((session, judge))
      workload[judge] += 1
    }
  }

  expect workload == seating.workload
}

test "it staffs the tables that an exhaustive search can, and spreads the work as evenly" {
  set_time_limit(120s)
  var rng = random.new(1), refused = 0, evened = 0
  for _ in 0..3000 {
    day = small_day(edit rng)
    tables = List.filled_by(5, _ => most_judges(edit rng))
    var seating = Seating(day, tables), added = List<(BitSet, Int)>()
    for at, free in tables {
      session = rng.below(day.present.size)
      added.push((free, session))
      is_possible = fairest(day, added) is not none
      expect seating.add(at, session) == is_possible
      if not is_possible {
        _ = added.pop()
        refused += 1
      }
    }

    before = seating.unevenness()
    seating.even_out()
    check_panels(seating)
    expect seating.unevenness() == fairest(day, added)
    if seating.unevenness() < before { evened += 1 }
  }

  expect refused > 500 and evened > 100
}

// Chooses each table's judges when there are no sessions, so a judge may sit at any number of
// tables. Here a table is the set of judges who are free to score everything on it.
import bitset { BitSet }

// Where a table's panel has to come from: a `Roster` at any time, or one session of a `Day`.
pub trait Staffing {
  // Whether a table that these judges are free for could have a panel, whatever the others need.
  can_staff(self, free: BitSet) -> Bool
}

pub data Roster { ranked: BitSet, panel_size: Int }

pub Roster is Staffing {
  fn can_staff(self, free: BitSet) -> Bool { free.has_any(@ranked) and free.count() >= @panel_size }
}

// Returns a panel for each table, with a ranked judge first. `workload` says how many flights each
// judge has already, and each seat goes to the least busy judge who may take it.
pub fn Roster.seat(self, tables: [BitSet], take workload: List<Int>) -> List<List<Size>> {
  require tables.all(free => @can_staff(free))

  // Among equally busy judges, save the ranked and the versatile for the tables that come later.
  reach = List.filled_by(workload.size, judge => tables.count(free => free.has(judge)))
  var panels = List.filled(tables.size, List<Size>())

  // Every table gets its ranked judge before any gets a second judge.
  for seat in 0..@panel_size {
    var candidates = copy tables
    for at, panel in panels {
      if seat == 0 { candidates[at].retain_all(@ranked) }
      for judge in panel { candidates[at].remove(judge) }
    }

    for at in fewest_first(candidates) {
      chosen = candidates[at].list()
          .min_by(judge => (workload[judge], @ranked.has(judge), reach[judge]))
        else panic("a table that can be staffed has a judge for each seat")
      panels[at].push(chosen)
      workload[chosen] += 1
    }
  }

  @even_out(tables, edit panels, edit workload)
  panels
}

// Hands seats to judges who have at least two flights fewer, until there's no such seat. Each move
// lowers the sum of the workloads' squares, so this ends.
fn Roster.even_out(
  self,
  tables: [BitSet],
  edit panels: List<List<Size>>,
  edit workload: List<Int>,
) {
  var has_moved = true
  while has_moved {
    has_moved = false
    for at, free in tables {
      for seat in 0..@panel_size {
        busy = panels[at][seat]
        relief = free.iter().first_where(judge => {
          workload[judge] + 2 <= workload[busy]
            and not panels[at].has(judge)
            and (seat > 0 or @ranked.has(judge))
        }) else continue

        panels[at][seat] = relief
        workload[busy] -= 1
        workload[relief] += 1
        has_moved = true
      }
    }
  }
}

// Returns the tables' positions, beginning with those that have the least choice.
fn fewest_first(candidates: [BitSet]) -> List<Int> {
  List.filled_by(candidates.size, at => at).sorted_by(at => candidates[at].count())
}

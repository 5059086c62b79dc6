// Finds tables that fit the open sessions. As in grouping.stet, a table is a list of styles.
import random
import ./grouping { Limits, count_mixes }
import ./seating { Day, Seating }
import ./timetable { Effort }

pub data Plan { tables: List<List<Size>>, seating: Seating }

// `usual` is the tables that there would be without sessions, which stay if they fit. Without
// conflicts, this only returns none if no tables could fit.
pub fn plan(limits: Limits, day: Day, counts: [Size], usual: [List<Size>]) -> Plan? {
  if limits.fewest_tables(counts.sum()) > day.room() { return none }
  by_session = Limits { ..limits, present: day.present }
  found = try (first_to_fit(limits, day, [copy usual])
    else first_to_fit(limits, day, by_session.ways_to_cut(grouping.in_order(counts), day.room()))
    else search(by_session, day, counts))
  Plan { tables: found.tables, seating: timetable.improve(found.seating) }
}

// Tables in the list's order get many tries at a timetable. Other orders are plentiful, and get
// few.
const thorough_tries = 300
const quick_tries = 4
const orders = 5_000

// The choices share the effort equally, so that the first few can't use it up.
fn first_to_fit(limits: Limits, day: Day, choices: [List<List<Size>>]) -> Plan? {
  for tables in choices {
    var effort = Effort { steps: Effort {}.steps / choices.size }
    if try_tables(limits, day, tables, thorough_tries, edit effort) is some(found) { return found }
  }

  none
}

fn try_tables(
  limits: Limits,
  day: Day,
  tables: [List<Size>],
  tries: Int,
  edit effort: Effort,
) -> Plan? {
  if tables.size > day.room() { return none }
  seating = timetable.fit(day, tables.map(styles => limits.free_for(styles)), tries, edit effort)
  if seating.left_out() > 0 { return none }
  Plan { tables: copy tables, seating }
}

// Tries other orders, and keeps the tables that mix the fewest styles. It can miss some that fit.
fn search(limits: Limits, day: Day, counts: [Size]) -> Plan? {
  // The line's tables have to be this full, for the sessions to hold them all.
  fuller = Limits { ..limits, min_size: max(limits.min_size, counts.sum().ceil_div(day.room())) }
  var rng = random.new(1), effort = Effort {}, best: Plan? = none
  var stranded = List.filled(counts.size, 0), seen = Map<List<List<Size>>, Int>()
  for _ in 0..orders {
    if effort.is_spent() { break }
    line = fuller.line_up(counts, rng.chance(0.5), edit stranded, edit rng)
    ways = limits.ways_to_cut(line, day.room())

    // Lining up and cutting take about this long.
    effort.steps -= line.size * (counts.size + limits.max_size * (1 + ways.size))
    for tables in ways {
      if best is some(known) and count_mixes(known.tables) <= count_mixes(tables) { break }
      if effort.is_spent() { break }
      edit times = seen.get_or_insert(tables.map(styles => styles.sorted()).sorted(), 0)
      times += 1

      // If the same tables come up again, there can't be many others to try.
      tries = match times {
        1 => quick_tries
        2 => thorough_tries
        else => continue
      }

      best = try_tables(limits, day, tables, tries, edit effort) else continue
    }
  }

  best
}

// Finds tables that fit the open sessions. As in grouping.stet, a table is a list of styles.
import random
import ./grouping { Limits, count_mixes }
import ./seating { Day, Seating }
import ./timetable { Effort }

pub data Plan { tables: List<List<Size>>, seating: Seating }

// `usual` is the tables that there would be without sessions, which stay if they fit. Without
// conflicts, this only returns none if no tables could fit.
pub fn plan(limits: Limits, day: Day, counts: [Size], usual: [List<Size>]) -> Plan? {
  if limits.fewest_tables(counts.sum()) > day.room() { return none }
  found = try (first_to_fit(limits, day, [copy usual]) else find_other_tables(limits, day, counts))
  Plan { tables: found.tables, seating: timetable.improve(found.seating) }
}

fn find_other_tables(limits: Limits, day: Day, counts: [Size]) -> Plan? {
  ways = limits.ways_to_cut(grouping.listed_line(counts), day.room(), day)
  found = first_to_fit(limits, day, ways)

  // If conflicts ruled out the best way, one that wasn't listed may mix fewer styles than this.
  if found is some(known) and known.tables == ways[0] { return found }
  try_other_lines(limits, day, counts, found)
}

// Tables in the list's order get many tries at a timetable. Other orders are plentiful, and get
// few.
const thorough_tries = 300
const quick_tries = 4
const lines = 5_000
const lines_in_order = 10

// The choices share the effort equally, so that the first few can't use it up.
fn first_to_fit(limits: Limits, day: Day, choices: [List<List<Size>>]) -> Plan? {
  for tables in choices {
    var effort = Effort { steps: Effort {}.steps / choices.size }
    if try_tables(limits, day, tables, thorough_tries, edit effort) is some(found) { return found }
  }

  none
}

fn try_tables(
  limits: Limits,
  day: Day,
  tables: [List<Size>],
  tries: Int,
  edit effort: Effort,
) -> Plan? {
  if tables.size > day.room() { return none }
  seating = timetable.fit(day, tables.map(styles => limits.free_for(styles)), tries, edit effort)
  if seating.left_out() > 0 { return none }
  Plan { tables: copy tables, seating }
}

// Tries less even cuts and other orders, and keeps the tables that mix the fewest styles. It can
// miss some that fit.
fn try_other_lines(limits: Limits, day: Day, counts: [Size], take to_beat: Plan?) -> Plan? {
  // The line's tables have to be this full, for the sessions to hold them all.
  fuller = Limits { ..limits, min_size: max(limits.min_size, counts.sum().ceil_div(day.room())) }
  var rng = random.new(1), effort = Effort {}, best = to_beat
  var stranded = List.filled(counts.size, 0), seen = Map<List<List<Size>>, Int>()
  for attempt in 0..lines {
    if effort.is_spent() { break }
    line = if attempt < lines_in_order {
      grouping.listed_line(counts)
    } else {
      fuller.line_up(counts, rng.chance(0.5), edit stranded, edit rng, day)
    }

    most_toll = if attempt % 4 == 0 { 0 } else { limits.max_size * limits.max_size }
    tolls = line.map(_ => rng.between(0, most_toll))
    ways = limits.ways_to_cut(line, day.room(), day, tolls)

    // Lining up and cutting take about this long.
    effort.steps -= line.size * (counts.size + limits.max_size * (1 + ways.size))
    for tables in ways {
      if best is some(known) and count_mixes(known.tables) <= count_mixes(tables) { break }
      if effort.is_spent() { break }
      edit times = seen.get_or_insert(tables.map(styles => styles.sorted()).sorted(), 0)
      times += 1

      // If the same tables come up again, there can't be many others to try.
      tries = match times {
        1 => quick_tries
        2 => thorough_tries
        else => continue
      }

      best = try_tables(limits, day, tables, tries, edit effort) else continue
    }
  }

  best
}

// Finds tables that fit the open sessions. As in grouping.stet, a table is a list of styles.
import random
import ./grouping { Limits, count_mixes }
import ./seating { Day, Seating }
import ./timetable { Effort }

pub data Plan { tables: List<List<Size>>, seating: Seating }

// `usual` is the tables that there would be without sessions, which stay if they fit. Without
// conflicts, this only returns none if no tables could fit.
pub fn plan(limits: Limits, day: Day, counts: [Size], usual: [List<Size>]) -> Plan? {
  if limits.fewest_tables(counts.sum()) > day.room() { return none }
  found = try (first_to_fit(limits, day, [copy usual]) else find_other_tables(limits, day, counts))
  Plan { tables: found.tables, seating: timetable.improve(found.seating) }
}

fn find_other_tables(limits: Limits, day: Day, counts: [Size]) -> Plan? {
  ways = limits.ways_to_cut(grouping.listed_line(counts), day.room(), day)
  found = first_to_fit(limits, day, ways)

  // If conflicts ruled out the best way, one that wasn't listed may mix fewer styles than this.
  if found is some(known) and known.tables == ways[0] { return found }
  try_other_lines(limits, day, counts, found)
}

// Tables in the list's order get many tries at a timetable. Other orders are plentiful, and get
// few.
const thorough_tries = 300
const quick_tries = 4

// The choices share the effort equally, so that the first few can't use it up.
fn first_to_fit(limits: Limits, day: Day, choices: [List<List<Size>>]) -> Plan? {
  for tables in choices {
    var effort = Effort { steps: Effort {}.steps / choices.size }
    if try_tables(limits, day, tables, thorough_tries, edit effort) is some(found) { return found }
  }

  none
}

fn try_tables(
  limits: Limits,
  day: Day,
  tables: [List<Size>],
  tries: Int,
  edit effort: Effort,
) -> Plan? {
  if tables.size > day.room() { return none }
  seating = timetable.fit(day, tables.map(styles => limits.free_for(styles)), tries, edit effort)
  if seating.left_out() > 0 { return none }
  Plan { tables: copy tables, seating }
}

const most_attempts = 5_000

// Tries less even cuts and other orders, and keeps the tables that mix the fewest styles. It can
// miss some that fit.
fn try_other_lines(limits: Limits, day: Day, counts: [Size], take to_beat: Plan?) -> Plan? {
  var lines = Lines(limits, day, counts), seen = Seen {}, effort = Effort {}, best = to_beat
  for attempt in 0..most_attempts {
    if effort.is_spent() { break }
    for tables in lines.ways_to_cut_one(attempt, edit effort) {
      // The ways come best first, so if this one is no better, nor are the rest.
      if best is some(known) and count_mixes(known.tables) <= count_mixes(tables) { break }
      if effort.is_spent() { break }
      tries = seen.tries_for(tables) else continue
      best = try_tables(limits, day, tables, tries, edit effort) else continue
    }
  }

  best
}

// Makes up the lines of entries that `try_other_lines` tries, and cuts them.
type Lines {
  limits: read Limits,
  day: read Day,
  counts: [Size],
  fuller: Limits,  // For lining up tables that are full enough for the sessions to hold them all.
  stranded: List<Int>,  // What `line_up` remembers from one line to the next.
  rng: random.Rng,
}

fn Lines.new(limits: Limits, day: Day, counts: [Size]) -> Lines {
  fuller = Limits { ..limits, min_size: max(limits.min_size, counts.sum().ceil_div(day.room())) }
  Lines { limits, day, counts, fuller, stranded: List.filled(counts.size, 0), rng: random.new(1) }
}

// Returns the ways to cut this attempt's line, best first, and takes that work from `effort`.
fn Lines.ways_to_cut_one(edit self, attempt: Int, edit effort: Effort) -> List<List<List<Size>>> {
  line = @line(attempt)
  tolls = @tolls(attempt, line)
  ways = @limits.ways_to_cut(line, @day.room(), @day, tolls)

  // Lining up and cutting take about this long.
  effort.steps -= line.size * (@counts.size + @limits.max_size * (1 + ways.size))
  ways
}

// The organizer's order goes first, so that another has to mix fewer styles to displace it.
const listed_attempts = 10

fn Lines.line(edit self, attempt: Int) -> List<Size> {
  if attempt < listed_attempts { return grouping.listed_line(@counts) }
  hardest_first = @rng.chance(0.5)
  @fuller.line_up(@counts, hardest_first, edit @stranded, edit @rng, @day)
}

// Random tolls move the cuts about, since an uneven cut may be the only one that fits. But even
// tables are the better ones, so one line in this many has no tolls, and is cut as evenly as it can
// be.
const even_cut_every = 4

fn Lines.tolls(edit self, attempt: Int, line: [Size]) -> List<Int> {
  // A full table adds this much to the sum of squares, so a toll can outweigh a more even cut.
  most = if attempt % even_cut_every == 0 { 0 } else { @limits.max_size * @limits.max_size }
  line.map(_ => @rng.between(0, most))
}

// How often each set of tables has come up, in any order.
type Seen { times: Map<List<List<Size>>, Int> = Map() }

// Counts these tables, and returns how many tries they get at a timetable. If the same ones come up
// again, there can't be many others to try, so they get more. After that they get none.
fn Seen.tries_for(edit self, tables: [List<Size>]) -> Int? {
  edit times = @times.get_or_insert(tables.map(styles => styles.sorted()).sorted(), 0)
  times += 1
  match times {
    1 => quick_tries
    2 => thorough_tries
    else => none
  }
}

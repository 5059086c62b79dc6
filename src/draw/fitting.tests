import bitset { BitSet }
import ./grouping { best_cut }
import ./panels { Roster }
import ./seating { check_panels, fairest }
import ../testing/samples { everyone, most_judges, small_day }

// Plans a day as a draw does, and checks what it finds.
fn checked_plan(limits: Limits, day: Day, counts: [Size]) -> Plan? {
  found = try plan(limits, day, counts, try limits.group(counts))
  expect found.tables.flat_map(styles => styles).sorted() == grouping.listed_line(counts)
  expect found.seating.left_out() == 0 and found.seating.tables.size == found.tables.size
  for at, styles in found.tables {
    expect limits.min_size <= styles.size <= limits.max_size
    expect styles.all(style => limits.free[style].has_all(BitSet.of(found.seating.panels[at])))
  }

  check_panels(found.seating)
  found
}

// Counts the panels that can sit at once, by making one after another.
fn panels_among(present: BitSet, roster: Roster) -> Int {
  ranked = present.list().count(judge => roster.ranked.has(judge))
  var panels = 0
  while panels < ranked and (panels + 1) * roster.panel_size <= present.count() { panels += 1 }
  panels
}

test "without conflicts it finds any draw that there is, mixes the least, and starts early" {
  var rng = random.new(4), fuller = 0, impossible = 0
  for _ in 0..5000 {
    day = small_day(edit rng)
    min_size = rng.between(1, 3)
    counts = List.filled_by(5, _ => Size(rng.below(5)))
    limits = Limits {
      min_size,
      max_size: min_size + rng.below(6),
      roster: day.roster,
      free: List.filled(5, everyone(6)),
    }

    usual = limits.group(counts) else continue
    room = day.present.map(present => panels_among(present, day.roster))
    least = List
      .filled_by(room.sum() + 1, tables => tables)
      .filter_map(tables => best_cut(limits, grouping.listed_line(counts), tables)?.0)
      .min()
    found = checked_plan(limits, day, counts) else {
      expect least is none
      impossible += 1
      continue
    }

    expect count_mixes(found.tables) == least
    if usual.size <= room.sum() { expect found.tables == usual } else { fuller += 1 }
    var left = found.tables.size
    for session, most in room {
      expect found.seating.sessions.count(own => own == some(session)) == min(left, most)
      left -= min(left, most)
    }
  }

  expect fuller > 100 and impossible > 100
}

// A table's session, the judges who may score all of it, and its number of entries.
data Laid { session: Int, free: BitSet, size: Int }

// Tries every table and session for each entry of the line.
fn is_possible(limits: Limits, day: Day, line: [Size], tables: [Laid]) -> Bool {
  if tables.sum(laid => max(limits.min_size - laid.size, 0)) > line.size { return false }
  if fairest(day, tables.map(laid => (laid.free, laid.session))) is none { return false }
  style = line.first() else return true
  for at, laid in tables {
    if laid.size == limits.max_size { continue }
    var joined = copy tables
    joined[at].free.retain_all(limits.free[style])
    joined[at].size += 1
    if is_possible(limits, day, line[1..], joined) { return true }
  }

  any session in 0..day.present.size {
    is_possible(
      limits,
      day,
      line[1..],
      tables + [Laid { session, free: limits.free[style], size: 1 }],
    )
  }
}

// Tries every way to cut the line, and every session for each table.
fn fewest_mixes(limits: Limits, day: Day, line: [Size], tables: [(BitSet, Int)]) -> Int? {
  if tables.last() is some((_, latest)) {
    _ = try fairest(day, tables.filter(((_, session)) => session == latest))
  }

  if line.is_empty() { return 0 }
  var mixes = List<Int>()
  for size in limits.min_size..=min(limits.max_size, line.size) {
    for session in 0..day.present.size {
      with_next = tables + [(limits.free_for(line[..size]), session)]
      rest = fewest_mixes(limits, day, line[size..], with_next) else continue
      mixes.push(rest + Set.of(line[..size]).size - 1)
    }
  }

  mixes.min()
}

test "on a small day full of conflicts, it does as well as an exhaustive search" {
  set_time_limit(8m)
  var rng = random.new(5), regrouped = 0
  for _ in 0..2000 {
    day = small_day(edit rng)
    min_size = rng.between(1, 3)
    counts = List.filled_by(4, _ => Size(rng.between(1, 2)))
    free = counts.map(_ => most_judges(edit rng))
    limits = Limits { min_size, max_size: min_size + rng.below(3), roster: day.roster, free }
    usual = limits.group(counts) else continue
    found = checked_plan(limits, day, counts)
    expect (found is not none) == is_possible(limits, day, grouping.listed_line(counts), [])
    if fewest_mixes(limits, day, grouping.listed_line(counts), []) is some(least) {
      expect found is some(known) and count_mixes(known.tables) <= least
    }

    if found is some(known) and known.tables != usual { regrouped += 1 }
  }

  expect regrouped > 50
}

// A quarter to a half of the judges are ranked, and they're the first.
fn club_day(edit rng: random.Rng) -> Day {
  judges = Size(rng.between(8, 40))
  ranked = everyone(Size(rng.between(judges / 4 + 1, judges / 2)))
  absence = if rng.chance(0.5) { 0.0 } else { 0.25 }
  Day {
    roster: Roster { ranked, panel_size: rng.between(2, 3) },
    present: List.filled_by(rng.between(2, 4), _ => {
      BitSet.of(everyone(judges).list().filter(_ => not rng.chance(absence)))
    }),
    workload: List.filled(judges, 0),
  }
}

// Makes up a panel for every table that the sessions can hold.
fn hidden_panels(day: Day, edit rng: random.Rng) -> List<List<Size>> {
  var panels = List<List<Size>>()
  for present in day.present {
    ranked = present.list().filter(judge => day.roster.ranked.has(judge))
    leads = rng.sample(ranked, Size(panels_among(present, day.roster)))
    var others = present.list().filter(judge => not leads.has(judge))
    rng.shuffle(edit others)
    for lead in leads {
      panels.push([lead] + others.split_off(others.size - (day.roster.panel_size - 1)))
    }
  }

  panels
}

// Makes up a draw that leaves two tables to spare, with the rest nearly full, and hides it. Half
// the judges, including all the ranked, have entered the three most popular styles that it lets
// them.
fn club_with_a_hidden_draw(day: Day, edit rng: random.Rng) -> (Limits, List<Size>)? {
  every_panel = hidden_panels(day, edit rng)
  panels = rng.sample(every_panel, try Size.of(every_panel.size - 2)).sorted()
  max_size = Size(rng.between(6, 12))
  min_size = Size(rng.between(3, max_size - 1))
  var counts = List.filled(Size(rng.between(6, 30)), Size(0))
  entries = panels.size * max_size - rng.below(panels.size + 1)
  for _ in 0..entries { counts[rng.below(rng.between(1, counts.size))] += 1 }
  rng.shuffle(edit counts)

  var styles = everyone(counts.size).list()
  rng.shuffle(edit styles)
  line = styles.flat_map(style => List.filled(counts[style], style))
  var free = List.filled(counts.size, everyone(day.workload.size))
  for judge in 0..day.workload.size / 2 {
    var untasted = styles.sorted_by(style => -counts[style])
    for at, panel in panels {
      tasted = line[at * entries / panels.size..(at + 1) * entries / panels.size]
      if panel.has(judge) { untasted.retain(style => not tasted.has(style)) }
    }

    for style in untasted.first_items(3) { free[style].remove(judge) }
  }

  (Limits { min_size, max_size, roster: day.roster, free }, counts)
}

test "at a club's size, with two tables to spare, it finds a draw that's known to exist" {
  set_time_limit(120s)
  var rng = random.new(u64(each(0..300)))
  day = club_day(edit rng)
  (limits, counts) = club_with_a_hidden_draw(day, edit rng) else return
  expect checked_plan(limits, day, counts) is not none
}

fn sorted_tables(found: Plan?) -> List<List<Size>> {
  (found?.tables else []).map(styles => styles.sorted()).sorted()
}

test "tables that only fit one way round are tried until they do" {
  judges_by_style: [[Size; 4]] = [[0, 3, 4, 5], [0, 1, 3, 5], [0, 2, 4, 5], [0, 1, 3, 4]]
  free = judges_by_style.map(judges => BitSet.of(judges))
  roster = Roster { ranked: everyone(1), panel_size: 3 }
  present = [BitSet.of([0, 1, 3, 4, 5]), BitSet.of([0, 1, 4, 5])]
  day = Day { roster, present, workload: List.filled(6, 0) }
  found = checked_plan(Limits { min_size: 3, max_size: 5, roster, free }, day, [2, 2, 1, 2])
  expect sorted_tables(found) == [[0, 0, 2], [1, 1, 3, 3]]
}

test "tables are uneven, if that mixes fewer styles" {
  // The second session's judge can only score the first style.
  roster = Roster { ranked: everyone(2), panel_size: 1 }
  day = Day { roster, present: [BitSet.of([0]), BitSet.of([1])], workload: [0, 0] }
  free: List<BitSet> = [everyone(2), everyone(1), everyone(1)]
  found = checked_plan(Limits { min_size: 2, max_size: each(7, 9), roster, free }, day, [2, 3, 4])
  expect sorted_tables(found) == [[0, 0], [1, 1, 1, 2, 2, 2, 2]]
}

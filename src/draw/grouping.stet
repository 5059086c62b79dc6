// Groups entries into tables, by putting them in a line and cutting it. Here an entry is just the
// number of its style, and a table is a list of those. ../draw.stet says how the modules fit
// together.
import bitset { BitSet }
import random
import ./panels { Roster, Staffing }

pub data Limits {
  min_size: Size,
  max_size: Size,
  roster: Roster,
  free: List<BitSet>,  // For each style, the judges who may score it.
} where 1 <= min_size <= max_size

// Returns the judges who may score all of these styles.
pub fn Limits.free_for(self, styles: [Size]) -> BitSet {
  require not styles.is_empty()

  var free = copy @free[styles[0]]
  for style in styles[1..] { free.retain_all(@free[style]) }
  free
}

pub fn Limits.fewest_tables(self, entries: Size) -> Int { entries.ceil_div(@max_size) }

// Whether this many entries can be split into tables at all.
pub fn Limits.fits(self, entries: Size) -> Bool { @fewest_tables(entries) * @min_size <= entries }

// Returns the styles at each table, once for each entry, or none if it finds no tables that all
// have a panel. `counts` has each style's number of entries. Styles that have to share a table are
// neighbors in that list, unless the judges' conflicts rule that out.
pub fn Limits.group(self, counts: [Size]) -> List<List<Size>>? {
  @cut(listed_line(counts), @roster)
    else @try_other_orders(counts, hardest_first: false)
    else @try_other_orders(counts, hardest_first: true)
}

// Lines the entries up in the order of their styles.
pub fn listed_line(counts: [Size]) -> List<Size> {
  var line = List<Size>()
  for style, count in counts { line.grow_by(count, style) }
  line
}

const tries = 500

// Tries other orders, and keeps the tables that mix the fewest styles. It can miss a grouping that
// exists, since trying them all would take too long. With `hardest_first`, the styles that were
// most often stranded get the first choice of partners.
fn Limits.try_other_orders(self, counts: [Size], hardest_first: Bool) -> List<List<Size>>? {
  var rng = random.new(1), best: List<List<Size>>? = none, stranded = List.filled(counts.size, 0)
  for _ in 0..tries {
    line = @line_up(counts, hardest_first, edit stranded, edit rng, @roster)
    found = @cut(line, @roster) else continue
    if best is some(known) and count_mixes(known) <= count_mixes(found) { continue }
    best = found
  }

  best
}

pub fn count_mixes(tables: [List<Size>]) -> Int {
  tables.sum(styles => BitSet.of(styles).count() - 1)
}

// A style usually brings all the entries that fit, which keeps it together. If it always did, the
// lines would differ only in their order, and a large style would seldom be left to fill the
// tables of small ones that can't meet. So the rest of the time it brings a random number.
const chance_to_take_most = 0.75

// Lines the entries up a table at a time, each from styles that one panel could judge. `stranded`
// counts, for each style, the tables that it began and couldn't fill.
pub fn Limits.line_up(
  self,
  counts: [Size],
  hardest_first: Bool,
  edit stranded: List<Int>,
  edit rng: random.Rng,
  judges: any Staffing,
) -> List<Size> {
  var styles = List.filled_by(counts.size, style => Size(style)).filter(style => counts[style] > 0)
  rng.shuffle(edit styles)
  if hardest_first { styles.sort_by(style => -stranded[style]) }

  var left = copy counts, line = List<Size>()
  while not styles.is_empty() {
    // The style in front is sure of a place at this table, and the others join only if they suit
    // it. One that's too small for a table needs partners, so it's swapped to the front while some
    // are left to choose from.
    first = styles.find_where(style => left[style] < @min_size) else 0
    styles.swap(0, first)

    var free = copy @free[styles[0]], size = 0
    for style in styles {
      var still_free = copy free
      still_free.retain_all(@free[style])
      if size > 0 and not judges.can_staff(still_free) { continue }
      free = still_free
      most = min(left[style], @max_size - size)
      taken = if rng.chance(chance_to_take_most) { most } else { rng.between(1, most) }
      line.grow_by(taken, style)
      left[style] -= taken
      size += taken
      if size >= @min_size { break }
    }

    if size < @min_size { stranded[styles[0]] += 1 }
    styles.retain(style => left[style] > 0)
  }

  line
}

// The best way that's known to cut the front of a line. Fewer mixed styles are better, then fewer
// tables, and then more even sizes, which have a smaller sum of squares.
data Cuts { mixes: Int = 0, tables: Int = 0, squares: Int = 0, last_start: Size = 0 }

fn Cuts.cost(self) -> (Int, Int, Int) { (@mixes, @tables, @squares) }

// Adds the table from `start` to `end`, which mixes in that many more styles than its first.
fn Cuts.with_table(self, start: Size, end: Size, mixes: Int) -> Cuts {
  Cuts {
    mixes: @mixes + mixes,
    tables: @tables + 1,
    squares: @squares + (end - start) * (end - start),
    last_start: start,
  }
}

fn keep_better(edit best: Cuts?, cuts: Cuts) {
  if not (best is some(known) and known.cost() <= cuts.cost()) { best = cuts }
}

// Calls `visit` with the end and the mixes of each table that could begin at `start`.
fn Limits.each_table(self, line: [Size], start: Size, judges: any Staffing, visit: fn(Size, Int)) {
  var free = copy @free[line[start]], mixes = 0
  for last in start..min(start + @max_size, line.size) {
    if last == start or line[last] != line[last - 1] {
      free.retain_all(@free[line[last]])
      if not judges.can_staff(free) { break }
      if last > start { mixes += 1 }
    }

    if last + 1 - start >= @min_size { visit(last + 1, mixes) }
  }
}

// Cuts a line of entries into the best tables that keep its order.
fn Limits.cut(self, line: [Size], judges: any Staffing) -> List<List<Size>>? {
  // best[n] is for the first n entries.
  var best = List.filled<Cuts?>(line.size + 1, none)
  best[0] = Cuts {}
  for start in 0..line.size {
    before = best[start] else continue
    @each_table(line, start, judges, (end, mixes) => {
      keep_better(edit best[end], before.with_table(start, end, mixes))
    })
  }

  var tables = List<List<Size>>(), end = line.size
  while end > 0 {
    start = (try best[end]).last_start
    tables.push(copy line[start..end])
    end = start
  }

  tables.reversed()
}

// Returns the best way to cut a line into each number of tables up to `most`, best first. It leaves
// out those with more tables than `cut` makes. To get less even sizes, give each entry a toll,
// which counts as unevenness if a table begins with it.
pub fn Limits.ways_to_cut(
  self,
  line: [Size],
  most: Int,
  judges: any Staffing,
  tolls: [Int] = [],
) -> List<List<List<Size>>> {
  unlimited = @cut(line, judges) else return []
  spare = Size.of(min(most, unlimited.size) - @fewest_tables(line.size)) else return []

  // best[n][extra] is for the first n entries, at that many more tables than they need. No later
  // table can make up for one of those.
  var best = List.filled(line.size + 1, List.filled<Cuts?>(spare + 1, none))
  best[0][0] = Cuts {}
  for start in 0..line.size {
    toll = if tolls.is_empty() { 0 } else { tolls[start] }
    known = best[start]
      .filter_map(cuts => cuts)
      .map(cuts => Cuts { ..cuts, squares: cuts.squares + toll })
    @each_table(line, start, judges, (end, mixes) => {
      needed = @fewest_tables(end)
      for before in known {
        extra = before.tables + 1 - needed
        if extra > spare { break }
        keep_better(edit best[end][extra], before.with_table(start, end, mixes))
      }
    })
  }

  best[line.size].filter_map(cuts => cuts).sorted_by(cuts => cuts.cost()).map(whole => {
    var tables = List<List<Size>>(), end = line.size
    while end > 0 {
      cuts = best[end][whole.tables - tables.size - @fewest_tables(end)]
        else panic("each table follows a way to cut what's before it")
      tables.push(copy line[cuts.last_start..end])
      end = cuts.last_start
    }

    tables.reversed()
  })
}

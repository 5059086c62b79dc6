// Groups entries into tables. Here an entry is just the number of its style.
import bitset { BitSet }
import ./panels { Roster }

pub data Limits {
  min_size: Size,
  max_size: Size,
  roster: Roster,
  free: List<BitSet>,  // For each style, the judges who may score it.
} where 1 <= min_size <= max_size

// Returns the judges who may score all of these styles.
pub fn Limits.free_for(self, styles: [Size]) -> BitSet {
  require not styles.is_empty()

  var free = copy @free[styles[0]]
  for style in styles[1..] { free.retain_all(@free[style]) }
  free
}

// Whether this many entries can be split into tables at all.
pub fn Limits.fits(self, entries: Size) -> Bool {
  entries.ceil_div(@max_size) * @min_size <= entries
}

// Returns the styles at each table, once for each entry, or none if it finds no tables that all
// have a panel. `counts` has each style's number of entries. Styles that have to share a table are
// neighbors in that list.
pub fn Limits.group(self, counts: [Size]) -> List<List<Size>>? {
  var line = List<Size>()
  for style, count in counts { line.grow_by(count, style) }
  @cut(line)
}

// The best way that's known to cut the front of a line. Fewer mixed styles are better, then fewer
// tables, and then more even sizes, which have a smaller sum of squares.
data Cuts { mixes: Int = 0, tables: Int = 0, squares: Int = 0, last_start: Size = 0 }

fn Cuts.cost(self) -> (Int, Int, Int) { (@mixes, @tables, @squares) }

// Cuts a line of entries into the best tables that keep its order.
fn Limits.cut(self, line: [Size]) -> List<List<Size>>? {
  // best[n] is for the first n entries.
  var best = List.filled<Cuts?>(line.size + 1, none)
  best[0] = Cuts {}
  for start in 0..line.size {
    before = best[start] else continue
    var free = copy @free[line[start]], mixes = before.mixes
    for last in start..min(start + @max_size, line.size) {
      if last == start or line[last] != line[last - 1] {
        free.retain_all(@free[line[last]])
        if not @roster.can_staff(free) { break }
        if last > start { mixes += 1 }
      }

      size = last + 1 - start
      if size < @min_size { continue }
      cuts = Cuts {
        mixes,
        tables: before.tables + 1,
        squares: before.squares + size * size,
        last_start: start,
      }

      if best[last + 1] is some(known) and known.cost() <= cuts.cost() { continue }
      best[last + 1] = cuts
    }
  }

  var tables = List<List<Size>>(), end = line.size
  while end > 0 {
    start = (try best[end]).last_start
    tables.push(copy line[start..end])
    end = start
  }

  tables.reversed()
}

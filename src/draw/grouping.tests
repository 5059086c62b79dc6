import ../testing/samples { everyone }

// There are eight judges, of whom the first four are ranked. A mask has a bit for each free one.
fn limits(min_size: Size, max_size: Size, masks: [u8], panel_size: Int = 2) -> Limits {
  roster = Roster { ranked: BitSet.of([0, 1, 2, 3]), panel_size }
  Limits { min_size, max_size, roster, free: masks.map(mask => BitSet.of_words([mask])) }
}

fn without_conflicts(min_size: Size, max_size: Size, counts: [Size]) -> List<List<Size>>? {
  limits(min_size, max_size, List.filled(counts.size, u8(0xff))).group(counts)
}

fn sizes(tables: List<List<Size>>?) -> List<Int> {
  (tables else panic("no tables were found")).map(styles => styles.size).sorted()
}

test "a style has a table to itself if it fits one" {
  expect without_conflicts(2, 4, [2, 0, 2, 3]) == some([[0, 0], [2, 2], [3, 3, 3]])
}

test "a large style is split evenly" { expect sizes(without_conflicts(4, 12, [25])) == [8, 8, 9] }

test "small styles share a table, and leave the others whole" {
  expect without_conflicts(3, 4, [1, 2, 4]) == some([[0, 1, 1], [2, 2, 2, 2]])
}

test "no entries need no tables" { expect sizes(without_conflicts(3, 4, [0, 0])).is_empty() }

test "styles don't share a table if that would leave it no panel" {
  // No ranked judge is free for both of the first two styles.
  found = limits(2, 3, [0b1111_0011, 0b1111_1100, 0xff]).group([2, 1, 2])
  expect found == some([[0, 0], [1, 2, 2]])
}

test "without conflicts, tables are found whenever the number of entries allows" {
  (min_size, slack, entries) = (each(1..6), each(0..3), each(0..20))
  max_size = min_size + slack
  is_possible = any tables in 0..=entries { tables * min_size <= entries <= tables * max_size }
  expect limits(min_size, max_size, []).fits(entries) == is_possible
  found = without_conflicts(min_size, max_size, [entries / 3, entries - entries / 3])
  expect (found is not none) == is_possible
}

type Few = Int where 1 <= it <= 4
type Count = Int where 0 <= it <= 9

test "tables have every entry, the right sizes and a possible panel" (
  styles: List<(Count, u8)>,
  min_size: Few,
  slack: Few,
) {
  given = limits(min_size, min_size + slack - 1, styles.map(((_, barred)) => ~barred))
  tables = given.group(styles.map(((count, _)) => Size(count))) else return
  for style, (count, _) in styles {
    expect tables.sum(at_table => at_table.count(placed => placed == style)) == count
  }

  for at_table in tables {
    expect given.min_size <= at_table.size <= given.max_size
    expect given.roster.can_staff(given.free_for(at_table))
  }
}

test "a style joins one that isn't its neighbor, if no panel could judge the neighbors" {
  (some_judges, the_others) = (u8(0b0011_0011), u8(0b1100_1100))
  found = limits(2, 2, [some_judges, the_others, some_judges, the_others]).group([1, 1, 1, 1])
  expect (found else []).map(styles => styles.sorted()).sorted() == [[0, 2], [1, 3]]
}

test "one style fills the tables of three that can't meet" {
  found = limits(3, 3, [0b0001_0001, 0b0010_0010, 0b0100_0100, 0xff]).group([1, 1, 1, 6])
  expect (found else []).map(styles => styles.sorted()).sorted()
    == [[0, 3, 3], [1, 3, 3], [2, 3, 3]]
}

test "a small club whose judges have entered many styles gets its tables" {
  // Two of its four judges are ranked, and each has entered two to four of the ten styles.
  masks: List<u8> = [0x11, 0x31, 0x32, 0x23, 0x31, 0x22, 0x21, 0x32, 0x13, 0x23]
  found = limits(6, 8, masks).group([6, 2, 1, 2, 1, 3, 3, 3, 1, 2])
  expect found is some(tables) and tables.map(styles => styles.size) == [8, 8, 8]
}

// Tries every way to seat these entries, each of which is the mask of its free judges.
fn is_possible(entries: [u8], min_size: Int, max_size: Int, edit tables: List<(Int, u8)>) -> Bool {
  if tables.any(((_, free)) => (free & 0x0f) == 0 or free.count_ones() < 2) { return false }
  if tables.sum(((size, _)) => max(min_size - size, 0)) > entries.size { return false }
  next = entries.first() else return true
  for at in 0..tables.size {
    (size, free) = tables[at]
    if size == max_size { continue }
    tables[at] = (size + 1, free & next)
    if is_possible(entries[1..], min_size, max_size, edit tables) { return true }
    tables[at] = (size, free)
  }

  tables.push((1, next))
  if is_possible(entries[1..], min_size, max_size, edit tables) { return true }
  _ = tables.pop()
  false
}

test "in small competitions full of conflicts, it finds tables whenever an exhaustive search does" {
  set_time_limit(120s)
  var rng = random.new(7), possible = 0
  for _ in 0..3000 {
    min_size = rng.between(2, 4)
    max_size = min_size + rng.below(3)
    masks =
      List.filled_by(rng.between(2, 5), _ => u8(rng.below(256)) | u8(1 << rng.below(4)) | 0x80)
    counts = masks.map(_ => Size(rng.between(1, 3)))
    var entries = List<u8>(), tables = List<(Int, u8)>()
    for style, count in counts { entries.grow_by(count, masks[style]) }
    expected = is_possible(entries, min_size, max_size, edit tables)
    expect (limits(min_size, max_size, masks).group(counts) is not none) == expected
    if expected { possible += 1 }
  }

  expect possible > 100
}

// Makes up tables of six to eight, each with a panel of three, and returns their styles in any
// order. Every other judge has most likely entered a style, so few other groupings work.
fn styles_of_hidden_tables(tables: Int, edit rng: random.Rng) -> List<(Size, u8)> {
  var styles = List<(Size, u8)>()
  for _ in 0..tables {
    var panel = u8(1 << rng.below(4)), left = rng.between(6, 8)
    while panel.count_ones() < 3 { panel |= u8(1 << rng.below(8)) }
    while left > 0 {
      count = rng.between(1, left)
      styles.push((Size(count), panel | u8(rng.below(256) & rng.below(256))))
      left -= count
    }
  }

  rng.shuffle(edit styles)
  styles
}

test "at a club's size, it finds tables for entries that are known to have some" {
  set_time_limit(120s)
  var rng = random.new(u64(each(0..200)))
  styles = styles_of_hidden_tables(rng.between(3, 15), edit rng)
  given = limits(6, 8, styles.map(((_, free)) => free), panel_size: 3)
  expect given.group(styles.map(((count, _)) => count)) is not none
}

test "a search that can't succeed ends, at the largest size" {
  // Each style has its own ranked judge, and too few entries for a table.
  roster = Roster { ranked: everyone(200), panel_size: 2 }
  free = List.filled_by(200, style => BitSet.of([Size(style), 299]))
  expect Limits { min_size: 20, max_size: 100, roster, free }.group(List.filled(200, Size(10)))
    is none
}

test "fewer tables mix more styles" {
  given = limits(2, 4, [0xff, 0xff, 0xff, 0xff])
  ways = given.ways_to_cut([0, 0, 1, 1, 1, 2, 2, 3, 3], 9, given.roster)
  expect ways == [[[0, 0], [1, 1, 1], [2, 2], [3, 3]], [[0, 0], [1, 1, 1], [2, 2, 3, 3]]]
}

// Tries every way to cut a line into exactly this many tables. Returns the fewest mixes, and then
// the least sum of the sizes' squares.
pub fn best_cut(given: Limits, line: [Size], tables: Int) -> (Int, Int)? {
  if tables == 0 {
    return if line.is_empty() { some((0, 0)) } else { none }
  }

  var costs = List<(Int, Int)>()
  for size in given.min_size..=min(given.max_size, line.size) {
    if not given.roster.can_staff(given.free_for(line[..size])) { continue }
    (mixes, squares) = best_cut(given, line[size..], tables - 1) else continue
    costs.push((mixes + Set.of(line[..size]).size - 1, squares + size * size))
  }

  costs.min()
}

test "each number of tables is cut as well as an exhaustive search can" {
  var rng = random.new(3), choices = 0
  for _ in 0..1000 {
    min_size = rng.between(1, 3)
    masks = List.filled_by(5, _ => u8(rng.below(256) | rng.below(256)))
    (given, most) = (limits(min_size, min_size + rng.below(5), masks), rng.between(0, 8))
    line = List.filled_by(rng.below(14), _ => Size(rng.below(5))).sorted()
    var expected = List<(Int, Int, Int)>()
    usual = given.cut(line, given.roster)
    for tables in 0..=min(most, usual?.size else -1) {
      (mixes, squares) = best_cut(given, line, tables) else continue
      expected.push((mixes, tables, squares))
    }

    ways = given.ways_to_cut(line, most, given.roster)
    expect ways.all(way => way.flat_map(styles => styles) == line)
    expect ways.map(
      way => (count_mixes(way), way.size, way.sum(styles => styles.size * styles.size))
    ) == expected.sorted()
    if ways.size > 1 { choices += 1 }
  }

  expect choices > 100
}

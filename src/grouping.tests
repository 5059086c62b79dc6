// There are eight judges, of whom the first four are ranked. A mask has a bit for each free one.
fn limits(min_size: Size, max_size: Size, masks: [u8], panel_size: Int = 2) -> Limits {
  roster = Roster { ranked: BitSet.of([0, 1, 2, 3]), panel_size }
  Limits { min_size, max_size, roster, free: masks.map(mask => BitSet.of_words([mask])) }
}

fn without_conflicts(min_size: Size, max_size: Size, counts: [Size]) -> List<List<Size>>? {
  limits(min_size, max_size, List.filled(counts.size, u8(0xff))).group(counts)
}

fn sizes(tables: List<List<Size>>?) -> List<Int> {
  (tables else panic("no tables were found")).map(styles => styles.size).sorted()
}

test "a style has a table to itself if it fits one" {
  expect without_conflicts(2, 4, [2, 0, 2, 3]) == some([[0, 0], [2, 2], [3, 3, 3]])
}

test "a large style is split evenly" { expect sizes(without_conflicts(4, 12, [25])) == [8, 8, 9] }

test "small styles share a table, and leave the others whole" {
  expect without_conflicts(3, 4, [1, 2, 4]) == some([[0, 1, 1], [2, 2, 2, 2]])
}

test "no entries need no tables" { expect sizes(without_conflicts(3, 4, [0, 0])).is_empty() }

test "styles don't share a table if that would leave it no panel" {
  // No ranked judge is free for both of the first two styles.
  found = limits(2, 3, [0b1111_0011, 0b1111_1100, 0xff]).group([2, 1, 2])
  expect found == some([[0, 0], [1, 2, 2]])
}

test "without conflicts, tables are found whenever the number of entries allows" {
  (min_size, slack, entries) = (each(1..6), each(0..3), each(0..20))
  max_size = min_size + slack
  is_possible = any tables in 0..=entries { tables * min_size <= entries <= tables * max_size }
  expect limits(min_size, max_size, []).fits(entries) == is_possible
  found = without_conflicts(min_size, max_size, [entries / 3, entries - entries / 3])
  expect (found is not none) == is_possible
}

type Few = Int where 1 <= it <= 4
type Count = Int where 0 <= it <= 9

test "tables have every entry, the right sizes and a possible panel" (
  styles: List<(Count, u8)>,
  min_size: Few,
  slack: Few,
) {
  given = limits(min_size, min_size + slack - 1, styles.map(((_, barred)) => ~barred))
  tables = given.group(styles.map(((count, _)) => Size(count))) else return
  for style, (count, _) in styles {
    expect tables.sum(at_table => at_table.count(placed => placed == style)) == count
  }

  for at_table in tables {
    expect given.min_size <= at_table.size <= given.max_size
    expect given.roster.can_staff(given.free_for(at_table))
  }
}

import ../testing/samples { everyone }

test "a table needs enough free judges, and a ranked one among them" {
  roster = Roster { ranked: BitSet.of([0]), panel_size: 2 }
  expect roster.can_staff(BitSet.of([0, 1]))
  expect not roster.can_staff(BitSet.of([0]))
  expect not roster.can_staff(BitSet.of([1, 2]))
}

test "ranked judges are spread over the tables" {
  roster = Roster { ranked: BitSet.of([0, 1, 2]), panel_size: 2 }
  expect roster.seat(List.filled(3, everyone(6)), List.filled(6, 0)) == [[0, 3], [1, 4], [2, 5]]
}

test "a judge whom one table can't do without is kept for it" {
  roster = Roster { ranked: BitSet.of([0, 1]), panel_size: 1 }
  expect roster.seat([BitSet.of([0, 1]), BitSet.of([0])], [0, 0]) == [[1], [0]]
}

test "flights that a judge has already count as work" {
  roster = Roster { ranked: BitSet.of([0, 1]), panel_size: 1 }
  expect roster.seat([everyone(2)], [1, 0]) == [[1]]
}

test "judges of one rank who have no conflicts get nearly equal shares" {
  (judges, tables) = (each(3..8), each(1..10))
  roster = Roster { ranked: everyone(judges), panel_size: 3 }
  seats = roster.seat(List.filled(tables, everyone(judges)), List.filled(judges, 0))
    .flat_map(panel => panel)
  for judge in 0..judges {
    expect seats.size / judges
      <= seats.count(seated => seated == judge)
      <= seats.size.ceil_div(judges)
  }
}

type SeatCount = Int where 1 <= it <= 4

test "every panel has different free judges, led by a ranked one" (
  ranked: u8,
  masks: List<u8>,
  panel_size: SeatCount,
) {
  roster = Roster { ranked: BitSet.of_words([ranked]), panel_size }
  tables = masks.map(mask => BitSet.of_words([mask])).filter(free => roster.can_staff(free))
  panels = roster.seat(tables, List.filled(8, 0))
  expect panels.size == tables.size
  for at, panel in panels {
    expect panel.size == panel_size and BitSet.of(panel).count() == panel_size
    expect tables[at].has_all(BitSet.of(panel)) and roster.ranked.has(panel[0])
  }
}

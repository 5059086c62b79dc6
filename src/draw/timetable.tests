import ./panels { Roster }
import ./seating { check_panels, fairest }
import ../testing/samples { everyone, most_judges, small_day }

// Tries every session for each of `waiting`. Returns the best that can be done: the room that's
// left in each session, and then the sum of the workloads' squares.
fn best_of_all(day: Day, waiting: [BitSet], placed: [(BitSet, Int)]) -> (List<Int>, Int)? {
  squares = try fairest(day, placed)
  free = waiting.first() else {
    room = List.filled_by(day.present.size, session => {
      day.room_in(session) - placed.count(((_, own)) => own == session)
    })

    return (room, squares)
  }

  List
    .filled_by(day.present.size, session => session)
    .filter_map(session => best_of_all(day, waiting[1..], placed + [(free, session)]))
    .min()
}

test "on a small day, it's as early and then as even as an exhaustive search" {
  set_time_limit(120s)
  var rng = random.new(2), possible = 0
  for _ in 0..2000 {
    day = small_day(edit rng)
    tables = List.filled_by(rng.between(0, 5), _ => most_judges(edit rng))
    var effort = Effort {}
    fitted = fit(day, tables, 300, edit effort)
    expected = best_of_all(day, tables, [])
    expect (fitted.left_out() == 0) == (expected is not none)
    if expected is none { continue }
    improved = improve(fitted)
    check_panels(improved)
    expect improved.left_out() == 0 and cost(improved) == expected
    if tables.size > 2 { possible += 1 }
  }

  expect possible > 100
}

// Makes up three rounds of ten tables that need all of 30 judges, ten of them ranked. Each table
// bars about half of the judges who aren't on its panel.
fn tables_of_three_full_rounds(edit rng: random.Rng) -> List<BitSet> {
  var tables = List<BitSet>(), others = List.filled_by(20, at => Size(10 + at))
  for _ in 0..3 {
    rng.shuffle(edit others)
    for lead in 0..10 {
      var free = BitSet.of([Size(lead), others[lead], others[10 + lead]])
      for judge in 0..30 {
        if rng.chance(0.5) { free.add(judge) }
      }

      tables.push(free)
    }
  }

  rng.shuffle(edit tables)
  tables
}

test "30 judges take three rounds where three will do" {
  var rng = random.new(u64(each(0..200))), effort = Effort {}
  day = Day {
    roster: Roster { ranked: everyone(10), panel_size: 3 },
    present: List.filled(4, everyone(30)),
    workload: List.filled(30, 0),
  }

  improved = improve(fit(day, tables_of_three_full_rounds(edit rng), 300, edit effort))
  check_panels(improved)
  expect improved.room == [0, 0, 0, 10]
}

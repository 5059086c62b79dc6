import random
import ./competitions { small_settings }
import ./entries { NewEntry }
import ./judges { JudgeForm }
import ./model { Caller, Name, Points, Rank }
import ./scores { sheet_of }

fn organizer() -> Caller { Caller { id: "organizer", is_organizer: true } }

// Does one thing that a caller could. There are few people and categories, so conflicts are common.
fn act(edit competition: Competition, step: Int, edit rng: random.Rng) {
  person: Text = "person {rng.below(12)}"
  category = competition.settings.categories.value[rng.below(4)]
  entry_id = rng.choice(competition.entries.keys()) else 0
  match rng.below(20) {
    0..=6 => entries.register(edit competition, person, step, NewEntry {
      brewer: "A",
      beer: "B",
      category,
    })
    7..=10 => {
      entered: List<Name> = if rng.chance(0.5) { [category] } else { [] }
      rank = Rank.all[rng.below(4)]
      judges.register(edit competition, person, JudgeForm { name: "Jo", rank, entered })
    }
    11 | 12 => entries.withdraw(edit competition, organizer(), entry_id)
    13 => judges.withdraw(edit competition, organizer(), person)
    14 | 15 => if step > 40 { rerun(edit competition) }
    16 | 17 => {
      number = error.found(competition.entries.get(entry_id)?.flight)
      points = competition.flights[number].panel.value.map(id => (id, Points(rng.between(25, 35))))
      scores.record(edit competition, organizer(), entry_id, sheet_of(points))
    }
    18 => scores.erase(edit competition, "organizer", entry_id)
    else => discard(edit competition)
  }
}

// Checks a rerun by the spec's words, with none of the program's own rules.
fn rerun(edit competition: Competition) {
  before = copy competition
  regroup(edit competition)
  staying = before.entries.filter((_, entry) => not entry.is_withdrawn)
  expect competition.entries.keys().sorted() == staying.keys().sorted()
  expect competition.flights.keys().sum(number => ids_in(competition, number).size) == staying.size
  for number, flight in competition.flights {
    ids = ids_in(competition, number)
    panel = flight.panel.value.map(id => competition.judges[id])
    expect 2 <= ids.size <= 3 and panel.size == 2
    expect panel.any(judge => judge.rank is not (:novice | :apprentice))
    for id in ids {
      category = competition.entries[id].category
      expect not panel.any(judge => judge.entered.value.has(category))
      for _, own in staying {
        expect own.category != category or not flight.panel.value.has(own.member_id)
      }
    }

    was_judged = ids_in(before, number).any(id => before.entries[id].score() is not none)
    if was_judged {
      expect flight == before.flights[number] and ids == ids_in(before, number)
      expect ids.all(id => competition.entries[id] == before.entries[id])
    } else {
      expect not panel.any(judge => judge.is_withdrawn)
    }
  }
}

fn ids_in(competition: Competition, number: Int) -> List<Int> {
  competition.entries.filter((_, entry) => entry.flight == some(number)).keys().sorted()
}

test "the rules hold through whole competitions of random acts" {
  set_time_limit(120s)
  var reruns_while_judging = 0
  for seed in 0..300 {
    var rng = random.new(u64(seed)), competition = Competition { settings: small_settings() }
    for step in 1..150 {
      var next = copy competition
      act(edit next, step, edit rng) catch _ { continue }  // A refusal is rolled back.
      expect checks.hold(next) and checks.keeps_judged_flights(competition, next)
      is_judging = next.entries.any((_, entry) => entry.is_scored())
      if is_judging and next.flights != competition.flights { reruns_while_judging += 1 }
      competition = next
    }
  }

  expect reruns_while_judging > 100
}

import random
import ./competitions { change_settings }
import ./entries { NewEntry }
import ./judges { JudgeForm }
import ./model { Caller, Name, Points, Rank, Sessions, Settings }
import ./scores
import ./testing/samples { organizer_caller, sheet_of, small_settings }

// Does one thing that a caller could. There are few people and categories, so conflicts are common.
fn act(edit competition: Competition, step: Int, edit rng: random.Rng) {
  person: Text = "person {rng.below(12)}"
  category = competition.settings.categories.value[rng.below(4)]
  entry_id = rng.choice(competition.entries.keys()) else 0
  match rng.below(21) {
    0..=6 => entries.register(edit competition, person, step, NewEntry {
      brewer: "A",
      beer: "B",
      category,
    })
    7..=10 => {
      entered: List<Name> = if rng.chance(0.5) { [category] } else { [] }
      rank = Rank.all[rng.below(4)]
      judges.register(edit competition, person, JudgeForm {
        name: "Jo",
        rank,
        entered,
        away: competition.settings.sessions.value.filter(_ => rng.chance(0.2)),
      }) catch refusal {
        expect refusal.code == "barred" and competition.bars.has(person)
        fail refusal
      }
    }
    11 | 12 => entries.withdraw(edit competition, organizer_caller(), entry_id)
    13 => {
      caller = if rng.chance(0.5) {
        organizer_caller()
      } else {
        Caller { id: person, is_organizer: false }
      }

      judges.withdraw(edit competition, caller, person)
    }
    14 | 15 => if step > 40 { rerun(edit competition) }
    16 | 17 => {
      number = error.found(competition.entries.get(entry_id)?.flight)
      points = competition.flights[number].panel.value.map(id => (id, Points(rng.between(25, 35))))
      is_fit = is_fit_to_judge(competition, number)
      scores.record(
        edit competition,
        organizer_caller(),
        entry_id,
        sheet_of(points),
      ) catch refusal {
        expect (refusal.code == "disputed") == (was_judged(competition, number) and not is_fit)
        fail refusal
      }

      expect is_fit
    }
    18 => scores.erase(edit competition, "organizer", entry_id)
    19 => judges.lift_bar(edit competition, person)
    else => discard(edit competition)
  }
}

// Checks a rerun by the spec's words, with none of the program's own rules.
fn rerun(edit competition: Competition) {
  before = copy competition
  settings = before.settings
  run(edit competition) catch refusal {
    check_refusal(before, refusal.code)
    fail refusal
  }

  staying = before.entries.filter((_, entry) => not entry.is_withdrawn)
  expect competition.entries.keys().sorted() == staying.keys().sorted()
  expect competition.flights.keys().sum(number => ids_in(competition, number).size) == staying.size
  for number, flight in competition.flights {
    ids = ids_in(competition, number)
    panel = flight.panel.value.map(id => competition.judges[id])
    expect settings.min_flight <= ids.size <= settings.max_flight
    for id in ids {
      category = competition.entries[id].category
      for _, own in staying {
        expect own.category != category or not flight.panel.value.has(own.member_id)
      }
    }

    if must_stay(before, number) {
      expect flight == before.flights[number] and ids == ids_in(before, number)
      expect ids.all(id => competition.entries[id] == before.entries[id])
      expect panel == flight.panel.value.map(id => before.judges[id])
    } else {
      expect Set.of(flight.panel.value).size == panel.size and panel.size == settings.panel_size
      expect is_fit_to_judge(competition, number)
      expect not panel.any(judge => judge.is_withdrawn)
      expect not flight.panel.value.any(id => before.bars.has(id))
      expect (flight.session is none) == settings.sessions.value.is_empty()
      if flight.session is some(session) {
        expect settings.sessions.value.find(session) is some(at) and at >= settings.sessions_begun
        expect not panel.any(judge => judge.away.value.has(session))
      }
    }
  }

  expect before.flights.all(
    (number, _) => competition.flights.has(number) or not must_stay(before, number)
  )
  for session in settings.sessions.value {
    seated = competition.flights.values()
      .filter(flight => flight.session == some(session))
      .flat_map(flight => flight.panel.value)
    expect Set.of(seated).size == seated.size
  }
}

// Whether a flight is judged, or is in a session that has begun and has all that it needs.
fn must_stay(competition: Competition, number: Int) -> Bool {
  if was_judged(competition, number) { return true }
  flight = competition.flights.get(number) else return false
  session = flight.session else return false
  panel = flight.panel.value.map(id => competition.judges[id])
  competition.settings.sessions.value.find(session) is some(at)
    and at < competition.settings.sessions_begun
    and is_fit_to_judge(competition, number)
    and not panel.any(judge => judge.is_withdrawn or judge.away.value.has(session))
    and not ids_in(competition, number).any(id => competition.entries[id].is_withdrawn)
}

// Checks that a draw was refused for the reason that it gave.
fn check_refusal(competition: Competition, code: Str) {
  waiting = competition.entries.values().filter(entry => {
    not entry.is_withdrawn and not (entry.flight is some(number) and must_stay(competition, number))
  })

  Settings { min_flight, max_flight, .. } = competition.settings
  sizes_fit = any tables in 0..=waiting.size {
    tables * min_flight <= waiting.size <= tables * max_flight
  }

  categories = waiting.map(entry => entry.category)
  each_has_panel = categories.all(category => has_panel(competition, [category]))
  match code {
    "sizes_dont_fit" => expect not sizes_fit
    "too_few_judges" => expect not each_has_panel
    // fitting.tests checks that nothing would have fitted.
    "too_few_sessions" => expect sizes_fit
      and each_has_panel
      and not waiting.is_empty()
      and not competition.settings.sessions.value.is_empty()
    else => expect code == "no_grouping" and not has_panel(competition, categories)
  }
}

// Whether one panel could judge all of these categories.
fn has_panel(competition: Competition, categories: [Name]) -> Bool {
  free = competition.judges.filter((id, judge) => {
    has_brewed = competition.entries.any((_, own) => {
      own.member_id == id and categories.has(own.category) and not own.is_withdrawn
    })

    has_listed = judge.entered.value.any(category => categories.has(category))
    not (judge.is_withdrawn or has_brewed or has_listed)
  })

  free.size >= competition.settings.panel_size
    and free.any((_, judge) => judge.rank is not (:novice | :apprentice))
}

fn is_fit_to_judge(competition: Competition, number: Int) -> Bool {
  panel = competition.flights[number].panel.value.map(id => competition.judges[id])
  categories = ids_in(competition, number).map(id => competition.entries[id].category)
  panel.any(judge => judge.rank is not (:novice | :apprentice))
    and not panel.any(judge => judge.entered.value.any(listed => categories.has(listed)))
}

fn was_judged(competition: Competition, number: Int) -> Bool {
  ids_in(competition, number).any(id => competition.entries[id].score() is not none)
}

fn ids_in(competition: Competition, number: Int) -> List<Int> {
  competition.entries.filter((_, entry) => entry.flight == some(number)).keys().sorted()
}

test "the rules hold through whole competitions of random acts" {
  set_time_limit(120s)
  var reruns_while_judging = 0, reruns_while_disputed = 0
  for seed in 0..300 {
    var rng = random.new(u64(seed)), competition = Competition { settings: small_settings() }
    for step in 1..150 {
      var next = copy competition
      act(edit next, step, edit rng) catch _ { continue }  // A refusal is rolled back.
      expect checks.hold(next) and checks.keeps_judged_flights(competition, next)
      is_judging = next.entries.any((_, entry) => entry.is_scored())
      if is_judging and next.flights != competition.flights {
        reruns_while_judging += 1
        if next.flights.any((number, _) => next.is_disputed(number)) { reruns_while_disputed += 1 }
      }

      competition = next
    }
  }

  expect reruns_while_judging > 100
  expect reruns_while_disputed > 20
}

// The categories come in another order, and one may be missing.
fn random_settings(edit rng: random.Rng) -> Settings {
  var categories: List<Name> = ["Lager", "IPA", "Stout", "Sour", "Mead"]
  rng.shuffle(edit categories)
  categories.truncate(rng.between(4, 5))
  min_flight = rng.between(1, 4)
  Settings {
    name: "Spring Cup",
    categories: json.AsText(categories),
    min_flight,
    max_flight: min_flight + rng.below(4),
    panel_size: rng.between(1, 4),
    max_spread: rng.below(11),
  }
}

test "the rules hold under any settings, and while the organizer changes them" {
  set_time_limit(120s)
  var changes_while_judging = 0, mixed_panels = 0
  for seed in 0..300 {
    var rng = random.new(u64(seed))
    var competition = Competition { settings: random_settings(edit rng) }
    for step in 1..150 {
      var next = copy competition
      if rng.chance(0.15) {
        change_settings(edit next, random_settings(edit rng), gives_begun: true) catch _ {
          continue
        }

        if next.entries.any((_, entry) => entry.is_scored()) { changes_while_judging += 1 }
      } else {
        act(edit next, step, edit rng) catch _ { continue }
      }

      expect checks.hold(next) and checks.keeps_judged_flights(competition, next)
      competition = next
    }

    // This takes a rerun with another panel size, after judging has begun.
    sizes = Set.of(competition.flights.map((_, flight) => flight.panel.value.size))
    if sizes.size > 1 { mixed_panels += 1 }
  }

  expect changes_while_judging > 100
  expect mixed_panels > 20
}

test "the rules hold through a day of sessions, as they begin, reopen and change places" {
  set_time_limit(8m)
  var reruns_under_way = 0, too_few_sessions = 0
  for seed in 0..300 {
    var rng = random.new(u64(seed)), sessions: List<Name> = ["AM", "Noon", "PM", "Night"]
    var competition = Competition {
      settings: Settings { ..small_settings(), sessions: json.AsText(Sessions(sessions)) },
    }

    for step in 1..150 {
      var next = copy competition
      if rng.chance(0.1) {
        if rng.chance(0.2) { rng.shuffle(edit sessions) }
        settings = Settings {
          ..next.settings,
          panel_size: rng.between(1, 2),
          sessions: json.AsText(Sessions(sessions)),
          sessions_begun: rng.below(4),
        }

        change_settings(edit next, settings, gives_begun: true)
      } else {
        act(edit next, step, edit rng) catch refusal {
          if refusal.code == "too_few_sessions" { too_few_sessions += 1 }
          continue
        }
      }

      expect checks.hold(next) and checks.keeps_judged_flights(competition, next)
      expect checks.new_placements_suit_sessions(competition, next)
      if next.flights != competition.flights
          and next.flights.any(
            (number, _) => next.is_under_way(number) and not next.is_judged(number)
          ) {
        reruns_under_way += 1
      }

      competition = next
    }
  }

  expect reruns_under_way > 50
  expect too_few_sessions > 50
}

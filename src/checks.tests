import json
import ./model { Bar }
import ./testing/samples { entry, flight, two_flights }

fn holds_after(change: fn(edit Competition)) -> Bool {
  var competition = two_flights()
  change(edit competition)
  hold(competition)
}

expect hold(two_flights())

test "an entry has to be in a flight that exists, and in a category that does" {
  expect not holds_after(changed => changed.entries[1].flight = none)
  expect not holds_after(changed => changed.entries[1].flight = 3)
  expect not holds_after(changed => changed.entries[1].category = "Mead")
}

test "a flight can't be too small or too large" {
  expect holds_after(changed => changed.entries[6] = entry("bo", "Sour", 2))
  expect not holds_after(changed => changed.entries[6] = entry("bo", "Sour", 1))
  expect not holds_after(changed => { _ = changed.entries.swap_remove(4) })
}

test "a panel is one or more different judges" {
  expect not holds_after(changed => changed.flights[1] = flight([]))
  expect not holds_after(changed => changed.flights[1] = flight(["jo", "jo"]))
  expect not holds_after(changed => changed.flights[1] = flight(["jo", "nobody"]))
}

test "a panel with no ranked judge, or one who listed its category, can't be drawn or take scores" {
  var competition = two_flights()
  match each(0..2) {
    0 => competition.judges["jo"].rank = :apprentice
    else => competition.flights[1] = flight(["lee", "kim"])
  }

  expect hold(competition) and competition.needs_rerun(1)
  expect not unjudged_panels_are_ready(competition)
  var scored = copy competition
  scored.entries[1].scores = json.AsText([30, 31])
  expect not new_scores_qualify(competition, scored)

  // Scores that were there already may stay or be erased, but not corrected.
  expect hold(scored) and scored.is_disputed(1) and not scored.needs_rerun(1)
  expect new_scores_qualify(scored, scored) and new_scores_qualify(scored, competition)
  var corrected = copy scored
  corrected.entries[1].scores = json.AsText([31, 31])
  expect not new_scores_qualify(scored, corrected)
}

test "a judge can't sit with a category that they entered at any flight" {
  expect not holds_after(changed => changed.flights[2] = flight(["jo", "kim"]))
  expect not holds_after(changed => changed.entries[1].category = "Stout")
}

test "scores come from the whole panel, and are within the spread" {
  expect holds_after(changed => changed.entries[1].scores = json.AsText([30, 37]))
  expect not holds_after(changed => changed.entries[1].scores = json.AsText([30, 38]))
  expect not holds_after(changed => changed.entries[1].scores = json.AsText([30]))
}

test "a flight with a withdrawn entry can't have scores" {
  expect holds_after(changed => changed.entries[4].is_withdrawn = true)
  expect not holds_after(changed => {
    changed.entries[4].is_withdrawn = true
    changed.entries[5].scores = json.AsText([30, 31])
  })
}

test "a barred member may keep a seat, but only as a judge who has withdrawn" {
  expect holds_after(changed => changed.bars["max"] = Bar {})
  expect not holds_after(changed => changed.bars["kim"] = Bar {})
  expect holds_after(changed => {
    changed.bars["kim"] = Bar {}
    changed.judges["kim"].is_withdrawn = true
  })
}

test "a judged flight can't gain or lose an entry, or change its panel or session" {
  var before = two_flights()
  before.entries[1].scores = json.AsText([30, 31])
  var after = copy before
  after.flights[2] = flight(["lee"])
  expect keeps_judged_flights(before, after)

  match each(0..5) {
    0 => after.entries[2].flight = 2
    1 => after.entries[4].flight = 1
    2 => _ = after.entries.swap_remove(2)
    3 => after.flights[1].session = "PM"
    else => after.flights[1] = flight(["kim", "jo"])
  }

  expect not keeps_judged_flights(before, after)
}

test "a flight that's yet to be judged needs exactly a panel's worth of judges who are still there" {
  var competition = two_flights()
  expect unjudged_panels_are_ready(competition)

  match each(0..3) {
    0 => competition.flights[1] = flight(["jo"])
    1 => competition.flights[1] = flight(["jo", "kim", "lee"])
    else => competition.judges["jo"].is_withdrawn = true
  }

  expect not unjudged_panels_are_ready(competition)
  competition.entries[1].scores = json.AsText([30, 31])
  expect unjudged_panels_are_ready(competition)
}

// Flight 1 is in AM, and flight 2 in PM.
fn two_flights_in_sessions() -> Competition {
  var competition = two_flights()
  competition.settings.sessions = json.AsText(["AM", "PM"])
  competition.flights[1].session = "AM"
  competition.flights[2].session = "PM"
  competition
}

test "with sessions, each flight is in one that exists, and no judge is at two in the same one" {
  var competition = two_flights_in_sessions()
  expect hold(competition)

  match each(0..4) {
    0 => competition.flights[2].session = none
    1 => competition.flights[2].session = "Night"
    2 => competition.flights[2].session = "AM"
    else => competition.judges["jo"].away = json.AsText(["Night"])
  }

  expect not hold(competition)
}

test "a flight may stay in a session that has begun or that a judge misses, but isn't drawn there" {
  var after = two_flights_in_sessions()
  match each(0..2) {
    0 => after.settings.sessions_begun = 1
    else => after.judges["kim"].away = json.AsText(["AM"])
  }

  var before = copy after
  expect new_placements_suit_sessions(before, after)
  before.flights[2].session = none
  expect new_placements_suit_sessions(before, after)

  match each(0..3) {
    0 => before.flights[1].session = "PM"
    1 => before.flights[1].panel = json.AsText(["jo"])
    else => before.entries[1].flight = 2
  }

  expect not new_placements_suit_sessions(before, after)
}

test "a flight of a session that has begun has to be kept, unless it needs a rerun" {
  var before = two_flights_in_sessions()
  var after = copy before
  after.flights[1].session = "PM"
  expect keeps_flights_under_way(before, after)
  before.settings.sessions_begun = 1
  expect keeps_flights_under_way(before, before) and not keeps_flights_under_way(before, after)
  before.judges["jo"].away = json.AsText(["AM"])
  expect keeps_flights_under_way(before, after) and not unjudged_panels_are_ready(before)
}

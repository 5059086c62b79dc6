// Draws a competition's flights. The modules in draw/ propose them, and checks.stet decides.
//
// Those modules know nothing of a competition, so this one turns it into numbers and back. There a
// style is a category's position in the settings, a judge is a position among those who haven't
// withdrawn, and a table is a flight that has yet to get its number and its bottles.
//
// 1. `grouping` decides which styles share each table. It asks only that each could have a panel.
// 2. Without sessions, `panels` then gives each table its judges, and the draw is done.
// 3. With sessions, a judge can only be at one table at a time, so three modules take its place:
//    - `fitting` chooses the tables. It keeps those of step 1 if they fit the open sessions, and
//      otherwise asks `grouping` for others.
//    - `timetable` chooses a session for each of the tables that `fitting` is trying.
//    - `seating` chooses the judges, as `timetable` puts each table in a session.
//
// Every search has a fixed seed, so the same competition always gets the same draw. Changing a
// search's constants, or the order in which it takes random numbers, changes the flights it picks.
import bitset { BitSet }
import error
import json
import ./checks
import ./draw/fitting
import ./draw/grouping { Limits }
import ./model { Competition, Entry, Flight, Name, Settings }
import ./draw/panels { Roster }
import ./rules
import ./draw/seating { Day }

// Replaces the flights that aren't judged or under way, or fails with 409 and says why it can't.
pub fn run(edit competition: Competition) {
  claim if succeeds { rules.are_kept(old competition, competition) }
  claim if succeeds { rules.changes_only_flights(old competition, competition) }
  claim if succeeds { rules.keeps_flights_under_way(old competition, competition) }
  claim if succeeds { rules.unjudged_panels_are_ready(competition) }
  claim if succeeds {
    rules.new_placements_suit_sessions(old competition, competition)
  }

  claim if succeeds and rules.hold(old competition) {
    rules.new_placements_qualify(old competition, competition)
      and rules.new_panels_are_full(old competition, competition)
  }

  claim if succeeds and rules.hold(old competition) {
    every id, _ in (old competition).bars {
      rules.has_no_new_seat(id, old competition, competition)
    }
  }

  before = copy competition
  redraw(edit competition)
  is_sound = checks.hold(competition)
    and checks.keeps_judged_flights(before, competition)
    and checks.keeps_flights_under_way(before, competition)
    and checks.unjudged_panels_are_ready(competition)
    and checks.new_placements_suit_sessions(before, competition)
  if not is_sound { panic("the proposed flights break a rule") }

  // A flight that has been judged or is under way isn't a new one.
  prove if rules.hold(before) {
    every number, flight in competition.flights {
      if rules.is_judged(competition, number) or rules.is_under_way(competition, number) {
        before.flights.get(number) == some(flight) and rules.stay_in(number, competition, before)
      }
    }
  }
}

// This may leave any flights at all, but it can't lose an entry, a score or a judge.
fn redraw(edit competition: Competition) {
  claim if succeeds { rules.changes_only_flights(old competition, competition) }

  kept = competition.flights.filter(
    (number, _) => competition.is_judged(number) or competition.is_under_way(number)
  )
  keep_only(edit competition, kept)
  for number, drawn in propose(competition) {
    invariant rules.changes_only_flights(old competition, competition)

    competition.flights[number] = Flight { panel: json.AsText(drawn.panel), session: drawn.session }
    for id in drawn.entries {
      invariant rules.changes_only_flights(old competition, competition)

      competition.entries[id].flight = number
    }
  }
}

// Goes back to before the first draw, which opens the entries again.
pub fn discard(edit competition: Competition) {
  claim if succeeds { rules.are_kept(old competition, competition) }
  claim if succeeds { rules.changes_only_flights(old competition, competition) }
  claim if succeeds { competition.flights.is_empty() }
  claim succeeds == every _, entry in (old competition).entries { entry.scores.value.is_empty() }

  if competition.entries.any((_, entry) => entry.is_scored()) {
    fail error.conflict("judging has begun", code: "judged")
  }

  keep_only(edit competition, Map())
  prove if rules.hold(old competition) {
    every _, entry in competition.entries { entry.flight is none and not entry.is_scored() }
  }
}

// Breaks up the other flights, and lets go of those who had withdrawn from them.
fn keep_only(edit competition: Competition, take kept: Map<Int, Flight>) {
  claim rules.changes_only_flights(old competition, competition)

  for _, edit entry in competition.entries {
    if entry.flight is some(number) and not kept.has(number) { entry.flight = none }
  }

  competition.entries.retain((_, entry) => not entry.is_withdrawn)
  competition.flights = kept
  competition.release_withdrawn_judges()
}

data Drawn { entries: List<Int>, panel: List<Text>, session: Name? }

// Returns flights for the entries that have none, by the lowest numbers that are free.
fn propose(competition: Competition) -> Map<Int, Drawn> {
  judge_ids = competition.judges.filter((_, judge) => not judge.is_withdrawn).keys().sorted()
  limits = limits_of(competition, judge_ids)
  var waiting = waiting_by_style(competition)
  counts = waiting.map(ids => Size(ids.size))
  usual = find_tables(competition, limits, counts)
  workload = judge_ids.map(id => competition.flights.count((_, kept) => kept.panel.value.has(id)))
  tables = if competition.settings.sessions.value.is_empty() {
    seat_at_any_time(limits, usual, workload)
  } else {
    day = Day {
      roster: limits.roster,
      present: present_by_session(competition, judge_ids),
      workload,
    }

    seat_in_sessions(competition.settings, limits, day, counts, usual)
  }

  var flights = Map<Int, Drawn>(), number = 0
  for seated in tables {
    number += 1
    while competition.flights.has(number) { number += 1 }
    var entries = List<Int>()
    for style in seated.styles { entries.push(waiting[style].remove(0)) }
    panel = seated.panel.map(judge => judge_ids[judge])
    flights[number] = Drawn { entries, panel, session: seated.session }
  }

  flights
}

data Seated { styles: List<Size>, panel: List<Size>, session: Name? = none }

fn seat_at_any_time(
  limits: Limits,
  tables: [List<Size>],
  take workload: List<Int>,
) -> List<Seated> {
  seated = limits.roster.seat(tables.map(styles => limits.free_for(styles)), workload)
  List.filled_by(tables.size, at => Seated { styles: tables[at], panel: seated[at] })
}

fn seat_in_sessions(
  settings: Settings,
  limits: Limits,
  day: Day,
  counts: [Size],
  usual: [List<Size>],
) -> List<Seated> {
  plan = fitting.plan(limits, day, counts, usual) else fail error.conflict(
    "no way was found to fit the flights into the open sessions, with the judges who can attend",
    code: "too_few_sessions",
  )

  List.filled_by(plan.tables.size, at => {
    session = plan.seating.sessions[at] else panic("a plan leaves no table out")
    Seated {
      styles: plan.tables[at],
      panel: plan.seating.panels[at],
      session: settings.open_sessions()[session],
    }
  })
}

// Returns, for each open session, the judges who aren't away or at a flight that's kept.
fn present_by_session(competition: Competition, judge_ids: [Text]) -> List<BitSet> {
  seats = competition.seats()
  competition.settings.open_sessions().map(session => {
    var present = BitSet.new()
    for judge, id in judge_ids {
      is_there = competition.judges[id].can_attend(session)
      if is_there and not seats.has((id, session)) { present.add(judge) }
    }

    present
  })
}

// Each judge becomes their position in `judge_ids`.
fn limits_of(competition: Competition, judge_ids: [Text]) -> Limits {
  settings = competition.settings
  var ranked = BitSet.new(), free = List.filled(settings.categories.value.size, BitSet.new())
  for judge, id in judge_ids {
    if competition.judges[id].rank.is_ranked { ranked.add(judge) }
    entered = competition.entered_by(id)
    for style, category in settings.categories.value {
      if not entered.has(category) { free[style].add(judge) }
    }
  }

  roster = Roster { ranked, panel_size: settings.panel_size }
  Limits { min_size: settings.min_flight, max_size: settings.max_flight, roster, free }
}

fn waiting_by_style(competition: Competition) -> List<List<Int>> {
  competition.settings.categories.value.map(category => {
    competition.entries.filter_map((id, entry) => {
      if entry.flight is none and entry.category == category { some(id) } else { none }
    })
  })
}

fn find_tables(competition: Competition, limits: Limits, counts: [Size]) -> List<List<Size>> {
  total = counts.sum()
  if not limits.fits(total) {
    fail error.conflict(
      "{total} entries can't be split into flights of {limits.min_size} to {limits.max_size}",
      code: "sizes_dont_fit",
    )
  }

  for style, category in competition.settings.categories.value {
    if counts[style] > 0 and not limits.roster.can_staff(limits.free[style]) {
      // The name is the organizer's own, and is public.
      reason = error.any_text(
        "{category} needs a panel of {limits.roster.panel_size} who haven't entered it, one of them ranked"
      )
      fail error.conflict(reason, code: "too_few_judges")
    }
  }

  limits.group(counts) else fail error.conflict(
    "no way was found to combine the small categories that leaves each flight a panel",
    code: "no_grouping",
  )
}

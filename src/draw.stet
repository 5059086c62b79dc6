// Draws a competition's flights. grouping.stet and panels.stet propose them, and the rules decide.
import bitset { BitSet }
import error
import json
import ./grouping { Limits }
import ./model { Competition, Flight }
import ./panels { Roster }
import ./rules

// Replaces the flights with new ones, or fails with 409 and says what stands in the way.
pub fn regroup(edit competition: Competition) {
  claim if succeeds { rules.hold(competition) }

  discard(edit competition)
  for number, drawn in propose(competition) {
    competition.flights[number] = Flight { panel: json.AsText(drawn.panel) }
    for id in drawn.entries { competition.entries[id].flight = number }
  }

  if not rules.hold(competition) { panic("the proposed flights break a rule") }
}

// Takes every entry out of its flight.
pub fn discard(edit competition: Competition) {
  competition.flights.clear()
  for _, edit entry in competition.entries { entry.flight = none }
}

data Drawn { entries: List<Int>, panel: List<Text> }

// Returns flights for the entries that have none, by their numbers.
fn propose(competition: Competition) -> Map<Int, Drawn> {
  judge_ids = competition.judges.keys().sorted()
  limits = limits_of(competition, judge_ids)
  var waiting = waiting_by_style(competition)
  tables = find_tables(competition, limits, waiting.map(ids => ids.size))
  workload = List.filled(judge_ids.size, 0)
  seated = limits.roster.seat(tables.map(styles => limits.free_for(styles)), workload)

  var flights = Map<Int, Drawn>()
  for at, styles in tables {
    var entries = List<Int>()
    for style in styles { entries.push(waiting[style].remove(0)) }
    flights[at + 1] = Drawn { entries, panel: seated[at].map(judge => judge_ids[judge]) }
  }

  flights
}

// A style is a category's position in the settings, and a judge is a position in `judge_ids`.
fn limits_of(competition: Competition, judge_ids: [Text]) -> Limits {
  settings = competition.settings
  var ranked = BitSet.new(), free = List.filled(settings.categories.value.size, BitSet.new())
  for judge, id in judge_ids {
    if competition.judges[id].rank.is_ranked { ranked.add(judge) }
    entered = competition.entered_by(id)
    for style, category in settings.categories.value {
      if not entered.has(category) { free[style].add(judge) }
    }
  }

  roster = Roster { ranked, panel_size: settings.panel_size }
  Limits { min_size: settings.min_flight, max_size: settings.max_flight, roster, free }
}

fn waiting_by_style(competition: Competition) -> List<List<Int>> {
  competition.settings.categories.value.map(category => {
    competition.entries.filter_map((id, entry) => {
      if entry.flight is none and entry.category == category { some(id) } else { none }
    })
  })
}

fn find_tables(competition: Competition, limits: Limits, counts: [Size]) -> List<List<Size>> {
  total = counts.sum()
  if not limits.fits(total) {
    fail error.conflict(
      "{total} entries can't be split into flights of {limits.min_size} to {limits.max_size}",
      code: "sizes_dont_fit",
    )
  }

  for style, category in competition.settings.categories.value {
    if counts[style] > 0 and not limits.roster.can_staff(limits.free[style]) {
      // The name is the organizer's own, and is public.
      reason = error.any_text(
        "{category} needs a panel of {limits.roster.panel_size} who haven't entered it, one of them ranked"
      )
      fail error.conflict(reason, code: "too_few_judges")
    }
  }

  limits.group(counts) else fail error.conflict(
    "no way was found to combine the small categories that leaves each flight a panel",
    code: "no_grouping",
  )
}

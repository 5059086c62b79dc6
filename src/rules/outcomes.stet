// What one kind of change does or leaves alone. The function that makes that change claims these.
part of rules

// Every other entry is as it was, with its scores, and so is the rest of the competition.
pub spec fn changes_only_entry(entry_id: Int, before: Competition, after: Competition) -> Bool {
  identical(after, Competition { ..before, entries: after.entries }) and every id: Int {
    id == entry_id or after.entries.get(id) == before.entries.get(id)
  }
}

pub spec fn changes_only_scores(entry_id: Int, before: Competition, after: Competition) -> Bool {
  changes_only_entry(entry_id, before, after)
    and before.entries.get(entry_id) is some(was)
    and after.entries.get(entry_id) is some(now)
    and now == Entry { ..was, scores: now.scores }
}

// Nothing changes but one member's offer and bar.
pub spec fn changes_only_judge(judge_id: Str, before: Competition, after: Competition) -> Bool {
  identical(after, Competition { ..before, judges: after.judges, bars: after.bars })
    and every id: Text {
      id == judge_id
        or (after.judges.get(id) == before.judges.get(id)
          and after.bars.has(id) == before.bars.has(id))
    }
}

// The flight keeps its session, and every other flight and every entry is as it was. So are the
// settings, the bars and the judges, though one who had withdrawn and has no seat may be gone.
pub spec fn changes_only_panel(number: Int, before: Competition, after: Competition) -> Bool {
  identical(after, Competition { ..before, flights: after.flights, judges: after.judges })
    and before.flights.get(number) is some(was)
    and after.flights.get(number) is some(now)
    and now == Flight { ..was, panel: now.panel }
    and every other: Int {
      other == number or after.flights.get(other) == before.flights.get(other)
    }
    and every id, judge in after.judges { before.judges.get(id) == some(judge) }
    and every id, judge in before.judges {
      after.judges.has(id) or (judge.is_withdrawn and not is_seated(after, id))
    }
}

// The withdrawn entries are gone, and nothing of the others has changed but their flights. The
// settings, the bars and the judges are the same, though one who had withdrawn may be gone.
pub spec fn changes_only_flights(before: Competition, after: Competition) -> Bool {
  after.settings == before.settings
    and identical(after.bars, before.bars)
    and every id, _ in after.entries { before.entries.has(id) }
    and every id, entry in before.entries {
      match after.entries.get(id) {
        some(kept) => not entry.is_withdrawn and kept == Entry { ..entry, flight: kept.flight }
        none => entry.is_withdrawn
      }
    }
    and every id, judge in after.judges { before.judges.get(id) == some(judge) }
    and every id, judge in before.judges { judge.is_withdrawn or after.judges.has(id) }
}

// A rerun keeps these flights whole, though a withdrawal or a discard may still change them.
pub spec fn keeps_flights_under_way(before: Competition, after: Competition) -> Bool {
  every number, flight in before.flights {
    if is_under_way(before, number) { is_kept_whole(number, flight, before, after) }
  }
}

// Each flight that has yet to be judged has a panel as a draw has to leave it. One that's under way
// may have been drawn under another panel size.
pub spec fn unjudged_panels_are_ready(competition: Competition) -> Bool {
  every number, flight in competition.flights {
    (is_full_panel(competition, flight.panel.value)
        and panel_qualifies(competition, number)
        and not has_absent_judge(competition, flight))
      or is_judged(competition, number)
      or is_under_way(competition, number)
  }
}

// Nothing changes, except that flights may lose withdrawn entries, lowest number first.
pub spec fn only_drops_withdrawn_entries(before: Competition, after: Competition) -> Bool {
  identical(after, Competition { ..before, entries: after.entries })
    and every id, entry in after.entries { before.entries.get(id) == some(entry) }
    and every id, entry in before.entries {
      after.entries.has(id)
        or (entry.is_withdrawn
          and entry.flight is not none
          and every kept_id, kept in after.entries {
            if kept.is_withdrawn and kept.flight == entry.flight { id < kept_id }
          })
    }
}

// A withdrawn entry holds up its flight only if that would be too small without it.
pub spec fn no_withdrawn_entry_is_spare(competition: Competition) -> Bool {
  every _, entry in competition.entries {
    if entry.is_withdrawn and entry.flight is some(number) {
      flight_size(competition, number) <= competition.settings.min_flight
    }
  }
}

// No session that stays in the list begins or reopens.
pub spec fn keeps_begun_sessions(before: Settings, after: Settings) -> Bool {
  every session in before.sessions.value {
    if after.sessions.value.has(session) { has_begun(after, session) == has_begun(before, session) }
  }
}

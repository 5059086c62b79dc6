// What must hold of every competition that's saved. These definitions are for proofs, and never
// run.
import error
import ./model { Caller, Competition, Entry, Flight, Name, Settings }
import ./rights

// Every change to a competition goes through here, so these claims are proved of each route.
pub fn keep(
  edit competition: Competition,
  caller: Caller,
  change: pure fn(edit Competition, Caller) fails error.Error,
) {
  spec before = old competition
  claim if succeeds { are_kept(before, competition) }
  claim if succeeds and hold(before) { new_panels_are_full(before, competition) }
  claim if succeeds and hold(before) { new_placements_qualify(before, competition) }
  claim if succeeds and hold(before) {
    new_placements_suit_sessions(before, competition) or is_substitution(before, competition)
  }

  claim if succeeds and hold(before) { new_scores_qualify(before, competition) }
  claim if succeeds { offers_leave_scores(before, competition) }
  claim if succeeds { settings_leave_entries(before, competition) }
  claim if succeeds and hold(before) { rights.entries_are_respected(caller, before, competition) }
  claim if succeeds { rights.scores_are_respected(caller, before, competition) }
  claim if succeeds { rights.offers_are_respected(caller, before, competition) }
  claim if succeeds { rights.bars_are_respected(caller, before, competition) }
  claim if succeeds and hold(before) { rights.the_barred_stay_out(caller, before, competition) }
  claim if succeeds { rights.only_organizers_arrange(caller, before, competition) }

  change(edit competition, caller)
}

pub spec fn are_kept(before: Competition, after: Competition) -> Bool {
  if hold(before) { hold(after) and keeps_judged_flights(before, after) }
}

pub spec fn hold(competition: Competition) -> Bool {
  categories_exist(competition)
    and sessions_exist(competition)
    and entries_are_placed(competition)
    and sizes_fit(competition)
    and panels_are_sound(competition)
    and flights_are_scheduled(competition)
    and no_judge_is_double_booked(competition)
    and no_judge_has_entered_their_category(competition)
    and scores_agree(competition)
    and no_short_flight_is_judged(competition)
    and no_barred_judge_is_active(competition)
}

pub spec fn categories_exist(competition: Competition) -> Bool {
  categories = competition.settings.categories.value
  every _, entry in competition.entries { categories.has(entry.category) }
    and every _, judge in competition.judges {
      every category in judge.entered.value { categories.has(category) }
    }
}

pub spec fn sessions_exist(competition: Competition) -> Bool {
  sessions = competition.settings.sessions.value
  every _, judge in competition.judges {
    every session in judge.away.value { sessions.has(session) }
  }
}

// An entry has one field for its flight, so it can't be in two.
pub spec fn entries_are_placed(competition: Competition) -> Bool {
  every _, entry in competition.entries {
    match entry.flight {
      some(number) => competition.flights.has(number)
      none => competition.flights.is_empty()
    }
  }
}

pub spec fn sizes_fit(competition: Competition) -> Bool {
  every number, _ in competition.flights {
    competition.settings.min_flight
      <= flight_size(competition, number)
      <= competition.settings.max_flight
  }
}

pub spec fn flight_size(competition: Competition, number: Int) -> Int {
  competition.entries.values().count(entry => entry.flight == some(number))
}

// A panel is one or more different people who have signed up to judge.
pub spec fn panels_are_sound(competition: Competition) -> Bool {
  every _, flight in competition.flights {
    panel = flight.panel.value
    not panel.is_empty() and every id in panel {
      competition.judges.has(id) and panel.count(other => other == id) == 1
    }
  }
}

// A flight has one field for its session, so it can't be in two.
pub spec fn flights_are_scheduled(competition: Competition) -> Bool {
  sessions = competition.settings.sessions.value
  every _, flight in competition.flights {
    match flight.session {
      some(session) => sessions.has(session)
      none => sessions.is_empty()
    }
  }
}

pub spec fn no_judge_is_double_booked(competition: Competition) -> Bool {
  every number, flight in competition.flights {
    every other_number, other in competition.flights {
      if number != other_number and flight.session is not none and flight.session == other.session {
        every id in flight.panel.value { not other.panel.value.has(id) }
      }
    }
  }
}

// One of the panel is ranked, and none of them has listed a category that's at the flight. A judge
// can change both after the draw, so this is asked when it's placed and whenever it takes scores.
pub spec fn panel_qualifies(competition: Competition, number: Int) -> Bool {
  competition.flights.get(number) is some(flight)
    and any id in flight.panel.value {
      competition.judges.get(id) is some(judge) and judge.rank.is_ranked
    }
    and every _, entry in competition.entries {
      every id, judge in competition.judges {
        if entry.flight == some(number) and flight.panel.value.has(id) {
          not judge.entered.value.has(entry.category)
        }
      }
    }
}

pub spec fn no_judge_has_entered_their_category(competition: Competition) -> Bool {
  every _, entry in competition.entries {
    every _, rival in competition.entries {
      if rival.category == entry.category { not panel_of(competition, entry).has(rival.member_id) }
    }
  }
}

// An entry has no scores, or one from each of its panel, and those are within the spread.
pub spec fn scores_agree(competition: Competition) -> Bool {
  every _, entry in competition.entries {
    points = entry.scores.value
    (points.is_empty() or points.size == panel_of(competition, entry).size)
      and every high in points {
        every low in points { high - low <= competition.settings.max_spread }
      }
  }
}

// A withdrawn entry counts toward its flight's size, so that flight mustn't be judged as it is.
pub spec fn no_short_flight_is_judged(competition: Competition) -> Bool {
  every _, entry in competition.entries {
    if entry.is_withdrawn and entry.flight is some(number) { not is_judged(competition, number) }
  }
}

pub spec fn no_barred_judge_is_active(competition: Competition) -> Bool {
  every id, _ in competition.bars { not is_active_judge(competition, id) }
}

// A flight that had been judged has the same panel, session and entries.
pub spec fn keeps_judged_flights(before: Competition, after: Competition) -> Bool {
  every number, flight in before.flights {
    if is_judged(before, number) { is_kept_whole(number, flight, before, after) }
  }
}

// A rerun does the same for these, though a withdrawal or a discard may still change them.
pub spec fn keeps_flights_under_way(before: Competition, after: Competition) -> Bool {
  every number, flight in before.flights {
    if is_under_way(before, number) { is_kept_whole(number, flight, before, after) }
  }
}

pub spec fn is_kept_whole(
  number: Int,
  flight: Flight,
  before: Competition,
  after: Competition,
) -> Bool {
  after.flights.get(number) == some(flight)
    and stay_in(number, before, after)
    and stay_in(number, after, before)
}

pub spec fn stay_in(number: Int, from: Competition, to: Competition) -> Bool {
  every id, entry in from.entries {
    if entry.flight == some(number) {
      to.entries.get(id) is some(same) and same.flight == some(number)
    }
  }
}

pub spec fn keeps_scores(before: Competition, after: Competition) -> Bool {
  every id, was in before.entries {
    if after.entries.get(id) is some(now) { now.scores == was.scores }
  }
}

pub spec fn new_panels_are_full(before: Competition, after: Competition) -> Bool {
  every number, flight in after.flights {
    before.flights.get(number) == some(flight) or is_full_panel(after, flight.panel.value)
  }
}

// A flight that gets a new panel or a new entry has a panel that qualifies.
pub spec fn new_placements_qualify(before: Competition, after: Competition) -> Bool {
  every number, flight in after.flights {
    panel_qualifies(after, number)
      or (before.flights.get(number) == some(flight) and stay_in(number, after, before))
  }
}

// A flight that gets a new panel, session or entry is in an open session that its panel can attend,
// if it's in any.
pub spec fn new_placements_suit_sessions(before: Competition, after: Competition) -> Bool {
  every number, flight in after.flights {
    not (has_begun(after.settings, flight.session) or has_absent_judge(after, flight))
      or (before.flights.get(number) == some(flight) and stay_in(number, after, before))
  }
}

// The one change that may seat judges in a session that has begun. It sets one flight's panel, to
// judges who can attend.
pub spec fn is_substitution(before: Competition, after: Competition) -> Bool {
  any number, flight in after.flights {
    changes_only_panel(number, before, after) and not has_absent_judge(after, flight)
  }
}

pub spec fn has_begun(settings: Settings, session: Name?) -> Bool {
  any at, name in settings.sessions.value { at < settings.sessions_begun and session == some(name) }
}

// No session that stays in the list begins or reopens.
pub spec fn keeps_begun_sessions(before: Settings, after: Settings) -> Bool {
  every session in before.sessions.value {
    if after.sessions.value.has(session) { has_begun(after, session) == has_begun(before, session) }
  }
}

pub spec fn has_absent_judge(competition: Competition, flight: Flight) -> Bool {
  flight.session is some(session) and any id in flight.panel.value {
    competition.judges.get(id) is some(judge) and judge.away.value.has(session)
  }
}

// Any flight that the judge sits at has the panel that it had before, and no new entry.
pub spec fn has_no_new_seat(judge_id: Text, before: Competition, after: Competition) -> Bool {
  every number, flight in after.flights {
    if flight.panel.value.has(judge_id) {
      before.flights.get(number) == some(flight) and stay_in(number, after, before)
    }
  }
}

// Scores are keyed in or corrected only at a flight whose panel qualifies at that moment.
pub spec fn new_scores_qualify(before: Competition, after: Competition) -> Bool {
  every id, now in after.entries {
    now.scores.value.is_empty()
      or (before.entries.get(id) is some(was) and was.scores == now.scores)
      or (now.flight is some(number)
        and panel_qualifies(before, number)
        and panel_qualifies(after, number))
  }
}

// Nothing that a judge says about themselves changes a score.
pub spec fn offers_leave_scores(before: Competition, after: Competition) -> Bool {
  identical(after.judges, before.judges) or keeps_scores(before, after)
}

// New settings remove no entry that wasn't withdrawn, and change no score.
pub spec fn settings_leave_entries(before: Competition, after: Competition) -> Bool {
  after.settings == before.settings or every id, was in before.entries {
    match after.entries.get(id) {
      some(now) => now == was
      none => was.is_withdrawn
    }
  }
}

// Every other entry is as it was, with its scores, and so is the rest of the competition.
pub spec fn changes_only_entry(entry_id: Int, before: Competition, after: Competition) -> Bool {
  identical(after, Competition { ..before, entries: after.entries }) and every id: Int {
    id == entry_id or after.entries.get(id) == before.entries.get(id)
  }
}

pub spec fn changes_only_scores(entry_id: Int, before: Competition, after: Competition) -> Bool {
  changes_only_entry(entry_id, before, after)
    and before.entries.get(entry_id) is some(was)
    and after.entries.get(entry_id) is some(now)
    and now == Entry { ..was, scores: now.scores }
}

// Nothing changes but one member's offer and bar.
pub spec fn changes_only_judge(judge_id: Str, before: Competition, after: Competition) -> Bool {
  identical(after, Competition { ..before, judges: after.judges, bars: after.bars })
    and every id: Text {
      id == judge_id
        or (after.judges.get(id) == before.judges.get(id)
          and after.bars.has(id) == before.bars.has(id))
    }
}

// The flight keeps its session, and every other flight and every entry is as it was. So are the
// settings, the bars and the judges, though one who had withdrawn and has no seat may be gone.
pub spec fn changes_only_panel(number: Int, before: Competition, after: Competition) -> Bool {
  identical(after, Competition { ..before, flights: after.flights, judges: after.judges })
    and before.flights.get(number) is some(was)
    and after.flights.get(number) is some(now)
    and now == Flight { ..was, panel: now.panel }
    and every other: Int {
      other == number or after.flights.get(other) == before.flights.get(other)
    }
    and every id, judge in after.judges { before.judges.get(id) == some(judge) }
    and every id, judge in before.judges {
      after.judges.has(id) or (judge.is_withdrawn and not is_seated(after, id))
    }
}

// The withdrawn entries are gone, and nothing of the others has changed but their flights. The
// settings, the bars and the judges are the same, though one who had withdrawn may be gone.
pub spec fn changes_only_flights(before: Competition, after: Competition) -> Bool {
  after.settings == before.settings
    and identical(after.bars, before.bars)
    and every id, _ in after.entries { before.entries.has(id) }
    and every id, entry in before.entries {
      match after.entries.get(id) {
        some(kept) => not entry.is_withdrawn and kept == Entry { ..entry, flight: kept.flight }
        none => entry.is_withdrawn
      }
    }
    and every id, judge in after.judges { before.judges.get(id) == some(judge) }
    and every id, judge in before.judges { judge.is_withdrawn or after.judges.has(id) }
}

// Nothing changes, except that flights may lose withdrawn entries, lowest number first.
pub spec fn only_drops_withdrawn_entries(before: Competition, after: Competition) -> Bool {
  identical(after, Competition { ..before, entries: after.entries })
    and every id, entry in after.entries { before.entries.get(id) == some(entry) }
    and every id, entry in before.entries {
      after.entries.has(id)
        or (entry.is_withdrawn
          and entry.flight is not none
          and every kept_id, kept in after.entries {
            if kept.is_withdrawn and kept.flight == entry.flight { id < kept_id }
          })
    }
}

// A withdrawn entry holds up its flight only if that would be too small without it.
pub spec fn no_withdrawn_entry_is_spare(competition: Competition) -> Bool {
  every _, entry in competition.entries {
    if entry.is_withdrawn and entry.flight is some(number) {
      flight_size(competition, number) <= competition.settings.min_flight
    }
  }
}

// Each flight that has yet to be judged has a panel as a draw has to leave it. One that's under way
// may have been drawn under another panel size.
pub spec fn unjudged_panels_are_ready(competition: Competition) -> Bool {
  every number, flight in competition.flights {
    (is_full_panel(competition, flight.panel.value)
        and panel_qualifies(competition, number)
        and not has_absent_judge(competition, flight))
      or is_judged(competition, number)
      or is_under_way(competition, number)
  }
}

pub spec fn is_full_panel(competition: Competition, panel: [Text]) -> Bool {
  panel.size == competition.settings.panel_size
    and every id in panel { is_active_judge(competition, id) }
}

pub spec fn has_entered(competition: Competition, member_id: Str, category: Str) -> Bool {
  (competition.judges.get(member_id) is some(judge)
      and any listed in judge.entered.value { listed == category })
    or any _, entry in competition.entries {
      entry.member_id == member_id and entry.category == category
    }
}

pub spec fn is_active_judge(competition: Competition, id: Text) -> Bool {
  competition.judges.get(id) is some(judge) and not judge.is_withdrawn
}

pub spec fn is_seated(competition: Competition, id: Text) -> Bool {
  any _, flight in competition.flights { flight.panel.value.has(id) }
}

// The flight has lost an entry that it can't spare. Or before judging began, it lost a judge, one
// of them is away from its session, or its panel ceased to qualify.
pub spec fn needs_rerun(competition: Competition, number: Int) -> Bool {
  any _, entry in competition.entries { entry.flight == some(number) and entry.is_withdrawn }
    or (not is_judged(competition, number)
      and competition.flights.get(number) is some(flight)
      and (not panel_qualifies(competition, number)
        or has_absent_judge(competition, flight)
        or any id in flight.panel.value { not is_active_judge(competition, id) }))
}

// A flight takes scores unless it's disputed or needs a rerun. One that waits only for judges who
// have left takes them from an organizer, unless its session is still open.
pub spec fn takes_scores(competition: Competition, number: Int, caller: Caller) -> Bool {
  not is_disputed(competition, number)
    and (not needs_rerun(competition, number)
      or (caller.is_organizer and may_have_scores_on_paper(competition, number)))
}

// The flight has all of its entries and a panel that qualifies, and isn't in an open session.
spec fn may_have_scores_on_paper(competition: Competition, number: Int) -> Bool {
  competition.flights.get(number) is some(flight)
    and (flight.session is none or has_begun(competition.settings, flight.session))
    and panel_qualifies(competition, number)
    and every _, entry in competition.entries {
      if entry.flight == some(number) { not entry.is_withdrawn }
    }
}

pub spec fn is_under_way(competition: Competition, number: Int) -> Bool {
  competition.flights.get(number) is some(flight)
    and has_begun(competition.settings, flight.session)
    and not needs_rerun(competition, number)
}

pub spec fn is_disputed(competition: Competition, number: Int) -> Bool {
  is_judged(competition, number) and not panel_qualifies(competition, number)
}

pub spec fn is_judged(competition: Competition, number: Int) -> Bool {
  any _, entry in competition.entries {
    entry.flight == some(number) and not entry.scores.value.is_empty()
  }
}

pub spec fn panel_of(competition: Competition, entry: Entry) -> [Text] {
  if entry.flight is some(number) and competition.flights.get(number) is some(flight) {
    flight.panel.value
  } else {
    []
  }
}

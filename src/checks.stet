// Tests a competition against the definitions in rules/ as the program runs.
import ./model { Competition, Entry, Flight }
import ./rules

pub fn hold(competition: Competition) -> Bool {
  claim result == rules.hold(competition)

  categories_exist(competition)
    and sessions_exist(competition)
    and entries_are_placed(competition)
    and sizes_fit(competition)
    and panels_are_sound(competition)
    and flights_are_scheduled(competition)
    and no_judge_is_double_booked(competition)
    and no_judge_has_entered_their_category(competition)
    and scores_agree(competition)
    and no_short_flight_is_judged(competition)
    and no_barred_judge_is_active(competition)
}

pub fn keeps_judged_flights(before: Competition, after: Competition) -> Bool {
  claim result == rules.keeps_judged_flights(before, after)

  every number, flight in before.flights {
    not before.is_judged(number) or is_kept_whole(number, flight, before, after)
  }
}

pub fn keeps_flights_under_way(before: Competition, after: Competition) -> Bool {
  claim result == rules.keeps_flights_under_way(before, after)

  every number, flight in before.flights {
    not before.is_under_way(number) or is_kept_whole(number, flight, before, after)
  }
}

fn is_kept_whole(number: Int, flight: Flight, before: Competition, after: Competition) -> Bool {
  after.flights.get(number) == some(flight)
    and stay_in(number, before, after)
    and stay_in(number, after, before)
}

fn stay_in(number: Int, from: Competition, to: Competition) -> Bool {
  every id, entry in from.entries {
    entry.flight != some(number)
      or (to.entries.get(id) is some(same) and same.flight == some(number))
  }
}

pub fn unjudged_panels_are_ready(competition: Competition) -> Bool {
  claim result == rules.unjudged_panels_are_ready(competition)

  every number, flight in competition.flights {
    panel = flight.panel.value
    is_full = panel.size == competition.settings.panel_size
      and panel.all(id => competition.judges.get(id) is some(judge) and not judge.is_withdrawn)
    (is_full and competition.panel_qualifies(number) and not competition.has_absent_judge(flight))
      or competition.is_judged(number)
      or competition.is_under_way(number)
  }
}

pub fn new_placements_suit_sessions(before: Competition, after: Competition) -> Bool {
  claim result == rules.new_placements_suit_sessions(before, after)

  every number, flight in after.flights {
    not (after.settings.has_begun(flight.session) or after.has_absent_judge(flight))
      or (before.flights.get(number) == some(flight) and stay_in(number, after, before))
  }
}

pub fn new_scores_qualify(before: Competition, after: Competition) -> Bool {
  claim result == rules.new_scores_qualify(before, after)

  every id, now in after.entries {
    not now.is_scored()
      or (before.entries.get(id) is some(was) and was.scores == now.scores)
      or (now.flight is some(number)
        and before.panel_qualifies(number)
        and after.panel_qualifies(number))
  }
}

fn categories_exist(competition: Competition) -> Bool {
  claim result == rules.categories_exist(competition)

  settings = competition.settings
  every _, entry in competition.entries { settings.has_category(entry.category) }
    and every _, judge in competition.judges {
      judge.entered.value.all(category => settings.has_category(category))
    }
}

fn sessions_exist(competition: Competition) -> Bool {
  claim result == rules.sessions_exist(competition)

  settings = competition.settings
  every _, judge in competition.judges {
    judge.away.value.all(session => settings.has_session(session))
  }
}

fn entries_are_placed(competition: Competition) -> Bool {
  claim result == rules.entries_are_placed(competition)

  every _, entry in competition.entries {
    match entry.flight {
      some(number) => competition.flights.has(number)
      none => competition.flights.is_empty()
    }
  }
}

fn sizes_fit(competition: Competition) -> Bool {
  claim result == rules.sizes_fit(competition)

  settings = competition.settings
  every number, _ in competition.flights {
    settings.min_flight <= competition.flight_size(number) <= settings.max_flight
  }
}

fn panels_are_sound(competition: Competition) -> Bool {
  claim result == rules.panels_are_sound(competition)

  every _, flight in competition.flights {
    panel = flight.panel.value
    not panel.is_empty()
      and panel.all(id => competition.judges.has(id) and panel.count(other => other == id) == 1)
  }
}

fn flights_are_scheduled(competition: Competition) -> Bool {
  claim result == rules.flights_are_scheduled(competition)

  settings = competition.settings
  every _, flight in competition.flights {
    match flight.session {
      some(session) => settings.has_session(session)
      none => settings.sessions.value.is_empty()
    }
  }
}

fn no_judge_is_double_booked(competition: Competition) -> Bool {
  claim result == rules.no_judge_is_double_booked(competition)

  // A second flight for the same judge and session would take the first one's place here.
  seats = competition.seats()
  every number, flight in competition.flights {
    match flight.session {
      some(session) => flight.panel.value.all(id => seats.get((id, session)) == some(number))
      none => true
    }
  }
}

fn no_judge_has_entered_their_category(competition: Competition) -> Bool {
  claim result == rules.no_judge_has_entered_their_category(competition)

  var entered = Set<(Text, Text)>()
  for _, entry in competition.entries { entered.put((entry.member_id, entry.category)) }
  prove every _, rival in competition.entries { entered.has((rival.member_id, rival.category)) }
  prove every id: Text, category: Text {
    if entered.has((id, category)) {
      any _, rival in competition.entries { rival.member_id == id and rival.category == category }
    }
  }

  prove every _, entry in competition.entries {
    every _, rival in competition.entries {
      if rival.category == entry.category { entered.has((rival.member_id, entry.category)) }
    }
  }

  every _, entry in competition.entries {
    panel_of(competition, entry).all(id => not entered.has((id, entry.category)))
  }
}

fn scores_agree(competition: Competition) -> Bool {
  claim result == rules.scores_agree(competition)

  every _, entry in competition.entries {
    points = entry.scores.value
    (points.is_empty() or points.size == panel_of(competition, entry).size)
      and points.all(high => points.all(low => high - low <= competition.settings.max_spread))
  }
}

fn no_short_flight_is_judged(competition: Competition) -> Bool {
  claim result == rules.no_short_flight_is_judged(competition)

  every _, entry in competition.entries {
    not (entry.is_withdrawn and entry.flight is some(number) and competition.is_judged(number))
  }
}

fn no_barred_judge_is_active(competition: Competition) -> Bool {
  claim result == rules.no_barred_judge_is_active(competition)

  every id, judge in competition.judges { judge.is_withdrawn or not competition.bars.has(id) }
}

fn panel_of(competition: Competition, entry: Entry) -> [Text] {
  if entry.flight is some(number) and competition.flights.get(number) is some(flight) {
    return flight.panel.value
  }

  []
}

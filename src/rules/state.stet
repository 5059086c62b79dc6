// What must hold of every competition that's saved. checks.stet tests the same as the program runs.
part of rules

pub spec fn hold(competition: Competition) -> Bool {
  categories_exist(competition)
    and sessions_exist(competition)
    and entries_are_placed(competition)
    and sizes_fit(competition)
    and panels_are_sound(competition)
    and flights_are_scheduled(competition)
    and no_judge_is_double_booked(competition)
    and no_judge_has_entered_their_category(competition)
    and scores_agree(competition)
    and no_short_flight_is_judged(competition)
    and no_barred_judge_is_active(competition)
}

pub spec fn categories_exist(competition: Competition) -> Bool {
  categories = competition.settings.categories.value
  every _, entry in competition.entries { categories.has(entry.category) }
    and every _, judge in competition.judges {
      every category in judge.entered.value { categories.has(category) }
    }
}

pub spec fn sessions_exist(competition: Competition) -> Bool {
  sessions = competition.settings.sessions.value
  every _, judge in competition.judges {
    every session in judge.away.value { sessions.has(session) }
  }
}

// An entry has one field for its flight, so it can't be in two.
pub spec fn entries_are_placed(competition: Competition) -> Bool {
  every _, entry in competition.entries {
    match entry.flight {
      some(number) => competition.flights.has(number)
      none => competition.flights.is_empty()
    }
  }
}

pub spec fn sizes_fit(competition: Competition) -> Bool {
  every number, _ in competition.flights {
    competition.settings.min_flight
      <= flight_size(competition, number)
      <= competition.settings.max_flight
  }
}

// A panel is one or more different people who have signed up to judge.
pub spec fn panels_are_sound(competition: Competition) -> Bool {
  every _, flight in competition.flights {
    panel = flight.panel.value
    not panel.is_empty() and every id in panel {
      competition.judges.has(id) and panel.count(other => other == id) == 1
    }
  }
}

// A flight has one field for its session, so it can't be in two.
pub spec fn flights_are_scheduled(competition: Competition) -> Bool {
  sessions = competition.settings.sessions.value
  every _, flight in competition.flights {
    match flight.session {
      some(session) => sessions.has(session)
      none => sessions.is_empty()
    }
  }
}

pub spec fn no_judge_is_double_booked(competition: Competition) -> Bool {
  every number, flight in competition.flights {
    every other_number, other in competition.flights {
      if number != other_number and flight.session is not none and flight.session == other.session {
        every id in flight.panel.value { not other.panel.value.has(id) }
      }
    }
  }
}

pub spec fn no_judge_has_entered_their_category(competition: Competition) -> Bool {
  every _, entry in competition.entries {
    every _, rival in competition.entries {
      if rival.category == entry.category { not panel_of(competition, entry).has(rival.member_id) }
    }
  }
}

// An entry has no scores, or one from each of its panel, and those are within the spread.
pub spec fn scores_agree(competition: Competition) -> Bool {
  every _, entry in competition.entries {
    points = entry.scores.value
    (points.is_empty() or points.size == panel_of(competition, entry).size)
      and every high in points {
        every low in points { high - low <= competition.settings.max_spread }
      }
  }
}

// A withdrawn entry counts toward its flight's size, so that flight mustn't be judged as it is.
pub spec fn no_short_flight_is_judged(competition: Competition) -> Bool {
  every _, entry in competition.entries {
    if entry.is_withdrawn and entry.flight is some(number) { not is_judged(competition, number) }
  }
}

pub spec fn no_barred_judge_is_active(competition: Competition) -> Bool {
  every id, _ in competition.bars { not is_active_judge(competition, id) }
}

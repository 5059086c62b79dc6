// The terms that the rules are stated in: first those about one competition, and then those that
// compare two.
part of rules

pub spec fn has_begun(settings: Settings, session: Name?) -> Bool {
  any at, name in settings.sessions.value { at < settings.sessions_begun and session == some(name) }
}

pub spec fn panel_of(competition: Competition, entry: Entry) -> [Text] {
  if entry.flight is some(number) and competition.flights.get(number) is some(flight) {
    flight.panel.value
  } else {
    []
  }
}

pub spec fn is_active_judge(competition: Competition, id: Text) -> Bool {
  competition.judges.get(id) is some(judge) and not judge.is_withdrawn
}

pub spec fn is_seated(competition: Competition, id: Text) -> Bool {
  any _, flight in competition.flights { flight.panel.value.has(id) }
}

pub spec fn has_entered(competition: Competition, member_id: Str, category: Str) -> Bool {
  (competition.judges.get(member_id) is some(judge)
      and any listed in judge.entered.value { listed == category })
    or any _, entry in competition.entries {
      entry.member_id == member_id and entry.category == category
    }
}

pub spec fn flight_size(competition: Competition, number: Int) -> Int {
  competition.entries.values().count(entry => entry.flight == some(number))
}

pub spec fn is_full_panel(competition: Competition, panel: [Text]) -> Bool {
  panel.size == competition.settings.panel_size
    and every id in panel { is_active_judge(competition, id) }
}

// One of the panel is ranked, and none of them has listed a category that's at the flight. A judge
// can change both after the draw, so this is asked when it's placed and whenever it takes scores.
pub spec fn panel_qualifies(competition: Competition, number: Int) -> Bool {
  competition.flights.get(number) is some(flight)
    and any id in flight.panel.value {
      competition.judges.get(id) is some(judge) and judge.rank.is_ranked
    }
    and every _, entry in competition.entries {
      every id, judge in competition.judges {
        if entry.flight == some(number) and flight.panel.value.has(id) {
          not judge.entered.value.has(entry.category)
        }
      }
    }
}

pub spec fn has_absent_judge(competition: Competition, flight: Flight) -> Bool {
  flight.session is some(session) and any id in flight.panel.value {
    competition.judges.get(id) is some(judge) and judge.away.value.has(session)
  }
}

pub spec fn is_judged(competition: Competition, number: Int) -> Bool {
  any _, entry in competition.entries {
    entry.flight == some(number) and not entry.scores.value.is_empty()
  }
}

pub spec fn is_disputed(competition: Competition, number: Int) -> Bool {
  is_judged(competition, number) and not panel_qualifies(competition, number)
}

// The flight has lost an entry that it can't spare. Or before judging began, it lost a judge, one
// of them is away from its session, or its panel ceased to qualify.
pub spec fn needs_rerun(competition: Competition, number: Int) -> Bool {
  any _, entry in competition.entries { entry.flight == some(number) and entry.is_withdrawn }
    or (not is_judged(competition, number)
      and competition.flights.get(number) is some(flight)
      and (not panel_qualifies(competition, number)
        or has_absent_judge(competition, flight)
        or any id in flight.panel.value { not is_active_judge(competition, id) }))
}

pub spec fn is_under_way(competition: Competition, number: Int) -> Bool {
  competition.flights.get(number) is some(flight)
    and has_begun(competition.settings, flight.session)
    and not needs_rerun(competition, number)
}

// A flight takes scores unless it's disputed or needs a rerun. One that waits only for judges who
// have left takes them from an organizer, unless its session is still open.
pub spec fn takes_scores(competition: Competition, number: Int, caller: Caller) -> Bool {
  not is_disputed(competition, number)
    and (not needs_rerun(competition, number)
      or (caller.is_organizer and may_have_scores_on_paper(competition, number)))
}

// The flight has all of its entries and a panel that qualifies, and isn't in an open session.
spec fn may_have_scores_on_paper(competition: Competition, number: Int) -> Bool {
  competition.flights.get(number) is some(flight)
    and (flight.session is none or has_begun(competition.settings, flight.session))
    and panel_qualifies(competition, number)
    and every _, entry in competition.entries {
      if entry.flight == some(number) { not entry.is_withdrawn }
    }
}

pub spec fn is_kept_whole(
  number: Int,
  flight: Flight,
  before: Competition,
  after: Competition,
) -> Bool {
  after.flights.get(number) == some(flight)
    and stay_in(number, before, after)
    and stay_in(number, after, before)
}

pub spec fn stay_in(number: Int, from: Competition, to: Competition) -> Bool {
  every id, entry in from.entries {
    if entry.flight == some(number) {
      to.entries.get(id) is some(same) and same.flight == some(number)
    }
  }
}

// Any flight that the judge sits at has the panel that it had before, and no new entry.
pub spec fn has_no_new_seat(judge_id: Text, before: Competition, after: Competition) -> Bool {
  every number, flight in after.flights {
    if flight.panel.value.has(judge_id) {
      before.flights.get(number) == some(flight) and stay_in(number, after, before)
    }
  }
}

pub spec fn keeps_scores(before: Competition, after: Competition) -> Bool {
  every id, was in before.entries {
    if after.entries.get(id) is some(now) { now.scores == was.scores }
  }
}

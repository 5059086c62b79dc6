// What any change may do, from the competition before it to the one after. `keep` claims these.
part of rules

pub spec fn are_kept(before: Competition, after: Competition) -> Bool {
  if hold(before) { hold(after) and keeps_judged_flights(before, after) }
}

// A flight that had been judged has the same panel, session and entries.
pub spec fn keeps_judged_flights(before: Competition, after: Competition) -> Bool {
  every number, flight in before.flights {
    if is_judged(before, number) { is_kept_whole(number, flight, before, after) }
  }
}

pub spec fn new_panels_are_full(before: Competition, after: Competition) -> Bool {
  every number, flight in after.flights {
    before.flights.get(number) == some(flight) or is_full_panel(after, flight.panel.value)
  }
}

// A flight that gets a new panel or a new entry has a panel that qualifies.
pub spec fn new_placements_qualify(before: Competition, after: Competition) -> Bool {
  every number, flight in after.flights {
    panel_qualifies(after, number)
      or (before.flights.get(number) == some(flight) and stay_in(number, after, before))
  }
}

// A flight that gets a new panel, session or entry is in an open session that its panel can attend,
// if it's in any.
pub spec fn new_placements_suit_sessions(before: Competition, after: Competition) -> Bool {
  every number, flight in after.flights {
    not (has_begun(after.settings, flight.session) or has_absent_judge(after, flight))
      or (before.flights.get(number) == some(flight) and stay_in(number, after, before))
  }
}

// The one change that may seat judges in a session that has begun. It sets one flight's panel, to
// judges who can attend.
pub spec fn is_substitution(before: Competition, after: Competition) -> Bool {
  any number, flight in after.flights {
    changes_only_panel(number, before, after) and not has_absent_judge(after, flight)
  }
}

// Scores are keyed in or corrected only at a flight whose panel qualifies at that moment.
pub spec fn new_scores_qualify(before: Competition, after: Competition) -> Bool {
  every id, now in after.entries {
    now.scores.value.is_empty()
      or (before.entries.get(id) is some(was) and was.scores == now.scores)
      or (now.flight is some(number)
        and panel_qualifies(before, number)
        and panel_qualifies(after, number))
  }
}

// Nothing that a judge says about themselves changes a score.
pub spec fn offers_leave_scores(before: Competition, after: Competition) -> Bool {
  identical(after.judges, before.judges) or keeps_scores(before, after)
}

// New settings remove no entry that wasn't withdrawn, and change no score.
pub spec fn settings_leave_entries(before: Competition, after: Competition) -> Bool {
  after.settings == before.settings or every id, was in before.entries {
    match after.entries.get(id) {
      some(now) => now == was
      none => was.is_withdrawn
    }
  }
}

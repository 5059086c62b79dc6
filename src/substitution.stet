// Sets one flight's panel by hand, as when a judge doesn't turn up.
import error
import json
import ./model { Competition, Name }
import ./rules

// Gives a flight this panel, in this order, whether or not its session has begun.
pub fn set_panel(edit competition: Competition, number: Int, panel: [Text]) {
  spec before = old competition
  claim if succeeds { rules.are_kept(before, competition) }
  claim if succeeds { rules.changes_only_panel(number, before, competition) }
  claim if succeeds { competition.flights[number].panel.value == panel }
  claim if fails { identical(competition, before) }
  claim succeeds == is_fair(before, number, panel)

  // The table can get on with its judging, unless it's short of entries.
  claim if succeeds {
    rules.needs_rerun(competition, number)
      == any _, entry in before.entries { entry.flight == some(number) and entry.is_withdrawn }
  }

  // Nobody's scores pass to another judge.
  claim every _, entry in competition.entries {
    entry.scores.value.is_empty()
      or rules.panel_of(competition, entry) == rules.panel_of(before, entry)
  }

  // Of its old panel, those who had withdrawn leave with their last seat.
  claim if succeeds {
    every id in before.flights[number].panel.value {
      if competition.judges.has(id) {
        rules.is_active_judge(before, id) or rules.is_seated(competition, id)
      }
    }
  }

  flight = error.found(competition.flights.get(number))
  size = competition.settings.panel_size
  if panel.size != size or panel.any(id => panel.count(other => other == id) > 1) {
    fail error.bad_request("send the ids of {size} different judges", code: "wrong_panel")
  }

  if not panel.all(
    id => competition.judges.get(id) is some(judge) and judge.can_attend(flight.session)
  ) {
    fail error.conflict(
      "one of them has no offer, has withdrawn, or is away from the flight's session",
      code: "unavailable",
    )
  }

  if not panel.any(id => competition.judges[id].rank.is_ranked) {
    fail error.conflict("a panel needs a ranked judge", code: "no_ranked_judge")
  }

  // Scores are stored in the panel's order, so even a new order would give them to other judges.
  if competition.is_judged(number) {
    if panel == flight.panel.value { return }
    fail error.conflict("flight {number} has scores, so it keeps its panel", code: "judged")
  }

  if panel.any(id => has_conflict(competition, id, number)) {
    fail error.conflict("one of them entered a category at flight {number}", code: "own_category")
  }

  if panel.any(id => is_busy(competition, id, number, flight.session)) {
    fail error.conflict("one of them sits at another flight in that session", code: "double_booked")
  }

  competition.flights[number].panel = json.AsText(copy panel)

  // Nobody who has a seat is released. Without this step, the proof of sound panels is slow.
  spec seated = competition
  competition.release_withdrawn_judges()
  prove every _, other in competition.flights {
    every id in other.panel.value { competition.judges.has(id) == seated.judges.has(id) }
  }

  prove rules.changes_only_panel(number, before, competition)
  prove rules.panel_qualifies(competition, number)
  prove if rules.hold(before) { rules.panels_are_sound(competition) }
  prove if rules.hold(before) { rules.no_judge_is_double_booked(competition) } by {
    stays_singly_booked(number, before, competition)
  }

  prove if rules.hold(before) { rules.no_judge_has_entered_their_category(competition) }
  prove if rules.hold(before) { rules.scores_agree(competition) }
}

// The panel is full, can attend and has a ranked judge. If the flight has scores, it's the one that
// gave them, and otherwise none of it has a conflict or another seat in that session.
spec fn is_fair(competition: Competition, number: Int, panel: [Text]) -> Bool {
  competition.flights.get(number) is some(flight)
    and rules.is_full_panel(competition, panel)
    and every id in panel {
      panel.count(other => other == id) == 1
        and not (flight.session is some(session) and competition.judges[id].away.value.has(session))
    }
    and any id in panel { competition.judges[id].rank.is_ranked }
    and if rules.is_judged(competition, number) {
      panel == flight.panel.value
    } else {
      every id in panel {
        every _, entry in competition.entries {
          if entry.flight == some(number) { not rules.has_entered(competition, id, entry.category) }
        } and not sits_elsewhere(competition, id, number, flight.session)
      }
    }
}

proof fn stays_singly_booked(number: Int, before: Competition, after: Competition) {
  require rules.no_judge_is_double_booked(before), rules.changes_only_panel(number, before, after)
  require every id in after.flights[number].panel.value {
    not sits_elsewhere(before, id, number, before.flights[number].session)
  }

  claim rules.no_judge_is_double_booked(after)
}

spec fn sits_elsewhere(
  competition: Competition,
  judge_id: Text,
  number: Int,
  session: Name?,
) -> Bool {
  session is not none and any other_number, other in competition.flights {
    other_number != number and other.session == session and other.panel.value.has(judge_id)
  }
}

fn has_conflict(competition: Competition, judge_id: Text, number: Int) -> Bool {
  claim result == any _, entry in competition.entries {
    entry.flight == some(number) and rules.has_entered(competition, judge_id, entry.category)
  }

  entered = competition.entered_by(judge_id)
  competition.entries.any(
    (_, entry) => entry.flight == some(number) and entered.has(entry.category)
  )
}

// Whether the judge sits at another flight in this one's session.
fn is_busy(competition: Competition, judge_id: Text, number: Int, session: Name?) -> Bool {
  claim result == sits_elsewhere(competition, judge_id, number, session)

  session is not none and competition.flights.any((other_number, other) => {
    other_number != number and other.session == session and other.panel.value.has(judge_id)
  })
}

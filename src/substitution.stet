// Sets one flight's panel by hand, as when a judge doesn't turn up.
import error
import json
import ./model { Competition, Name }

// Gives a flight this panel, in this order, whether or not its session has begun.
pub fn set_panel(edit competition: Competition, number: Int, panel: [Text]) {
  flight = error.found(competition.flights.get(number))
  size = competition.settings.panel_size
  if panel.size != size or panel.any(id => panel.count(other => other == id) > 1) {
    fail error.bad_request("send the ids of {size} different judges", code: "wrong_panel")
  }

  if not panel.all(id => is_available(competition, id, flight.session)) {
    fail error.conflict(
      "one of them has no offer, has withdrawn, or is away from the flight's session",
      code: "unavailable",
    )
  }

  if not panel.any(id => competition.judges[id].rank.is_ranked) {
    fail error.conflict("a panel needs a ranked judge", code: "no_ranked_judge")
  }

  // Scores are stored in the panel's order, so even a new order would give them to other judges.
  if competition.is_judged(number) {
    if panel == flight.panel.value { return }
    fail error.conflict("flight {number} has scores, so it keeps its panel", code: "judged")
  }

  if panel.any(id => has_conflict(competition, id, number)) {
    fail error.conflict("one of them entered a category at flight {number}", code: "own_category")
  }

  if panel.any(id => is_busy(competition, id, number, flight.session)) {
    fail error.conflict("one of them sits at another flight in that session", code: "double_booked")
  }

  competition.flights[number].panel = json.AsText(copy panel)
  competition.release_withdrawn_judges()
}

fn is_available(competition: Competition, judge_id: Text, session: Name?) -> Bool {
  judge = competition.judges.get(judge_id) else return false
  not judge.is_withdrawn and not (session is some(name) and judge.away.value.has(name))
}

fn has_conflict(competition: Competition, judge_id: Text, number: Int) -> Bool {
  entered = competition.entered_by(judge_id)
  competition.entries.any(
    (_, entry) => entry.flight == some(number) and entered.has(entry.category)
  )
}

// Whether the judge sits at another flight in this one's session.
fn is_busy(competition: Competition, judge_id: Text, number: Int, session: Name?) -> Bool {
  session is not none and competition.flights.any((other_number, other) => {
    other_number != number and other.session == session and other.panel.value.has(judge_id)
  })
}

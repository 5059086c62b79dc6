// Keying in scores. A panel agrees on an entry first, and then its scores are keyed in together.
import error
import json { Json }
import server/db { Tx }
import server/http { MaybeStaff, Staff }
import server/verbs { Verbs }
import ./accounts
import ./model { Caller, Competition, Points }
import ./rights
import ./rules
import ./storage

pub fn add_routes(edit router: http.Router<Text>) {
  router.change("PUT /competitions/:id/entries/:entry/scores", put_scores)
  router.change("DELETE /competitions/:id/entries/:entry/scores", delete_scores)
}

pub data ScoreSheet is Json { scores: List<JudgeScore> }
pub data JudgeScore { judge: Text, points: Points }
data Recorded is Json { score: Int }

fn put_scores(
  user: MaybeStaff<Text>,
  edit tx: Tx,
  id: Int,
  entry: Int,
  sheet: ScoreSheet,
) -> Recorded {
  saved = storage.update(edit tx, id, accounts.caller(user), (competition, caller) => {
    record(edit competition, caller, entry, sheet)
  })

  Recorded { score: saved.entries[entry].score() else panic("a panel has at least one judge") }
}

fn delete_scores(staff: Staff<Text>, edit tx: Tx, id: Int, entry: Int) {
  storage.update_as_organizer(edit tx, id, staff, (competition, caller) => {
    erase(edit competition, caller.id, entry)
  })
}

// The organizer or one of the panel may key in an entry's scores. Only the organizer corrects them.
pub fn record(edit competition: Competition, caller: Caller, entry_id: Int, sheet: ScoreSheet) {
  spec before = old competition
  claim if succeeds { rules.are_kept(before, competition) }
  claim if succeeds { rules.changes_only_scores(entry_id, before, competition) }
  claim if succeeds {
    before.entries[entry_id].flight is some(own) and rules.takes_scores(before, own, caller)
  }

  // The flight is then judged like any other, so the rest of its scores aren't held up.
  claim if succeeds and rules.hold(before) {
    competition.entries[entry_id].flight is some(own)
      and rules.is_judged(competition, own)
      and not rules.needs_rerun(competition, own)
  }

  // Anyone else can at most send the same scores again.
  claim if succeeds and competition.entries[entry_id] != before.entries[entry_id] {
    rights.may_set_scores(before, caller, before.entries[entry_id])
  }

  // A panel's agreed scores are always accepted from someone who may key them in.
  claim if before.entries.get(entry_id) is some(tasted)
      and tasted.flight is some(own)
      and rules.takes_scores(before, own, caller)
      and rights.may_set_scores(before, caller, tasted)
      and is_agreed(sheet, rules.panel_of(before, tasted), before.settings.max_spread) {
    succeeds
  }

  // Each judge's stored score is the one that was sent for them.
  claim if succeeds {
    scored = competition.entries[entry_id]
    every seat, id in rules.panel_of(competition, scored) {
      sheet.scores.has(JudgeScore { judge: id, points: scored.scores.value[seat] })
    }
  }

  entry = error.found(competition.entries.get(entry_id))
  number = entry.flight else fail error.conflict("there are no flights yet", code: "no_flights")
  panel = competition.flights[number].panel.value
  is_on_panel = panel.has(caller.id) and not competition.judges[caller.id].is_withdrawn
  if not (caller.is_organizer or is_on_panel) {
    fail error.forbidden("you aren't on this entry's panel", code: "not_on_panel")
  }

  check_impartial(competition, caller.id, entry.category)
  if competition.is_disputed(number) {
    fail error.conflict(
      "flight {number}'s panel no longer qualifies, so it takes no scores",
      code: "disputed",
    )
  }

  if not competition.takes_scores(number, caller) {
    fail error.conflict("flight {number} has to be redrawn first", code: "needs_rerun")
  }

  points = in_panel_order(sheet, panel)
  max_spread = competition.settings.max_spread
  if points.any(high => points.any(low => high - low > max_spread)) {
    fail error.conflict("the scores may differ by {max_spread} at most", code: "spread_too_wide")
  }

  if entry.is_scored() and entry.scores.value != points and not caller.is_organizer {
    fail error.conflict("only the organizer can correct scores", code: "already_scored")
  }

  competition.entries[entry_id].scores = json.AsText(points)
}

spec fn is_agreed(sheet: ScoreSheet, panel: [Text], max_spread: Int) -> Bool {
  sheet.scores.size == panel.size
    and every id in panel {
      any score in sheet.scores { score.judge == id }
    }
    and every high in sheet.scores {
      every low in sheet.scores { high.points - low.points <= max_spread }
    }
}

// Undoes `record`, as when scores were keyed in for the wrong bottle.
pub fn erase(edit competition: Competition, organizer_id: Str, entry_id: Int) {
  spec before = old competition
  claim if succeeds { rules.are_kept(before, competition) }
  claim if succeeds { rules.changes_only_scores(entry_id, before, competition) }
  claim if succeeds { competition.entries[entry_id].scores.value.is_empty() }
  claim succeeds
    == (before.entries.get(entry_id) is some(tasted)
      and not rules.has_entered(before, organizer_id, tasted.category))

  entry = error.found(competition.entries.get(entry_id))
  check_impartial(competition, organizer_id, entry.category)
  competition.entries[entry_id].scores = json.AsText([])
}

// The draw sees to this for judges, but an organizer may be an entrant too.
fn check_impartial(competition: Competition, member_id: Str, category: Str) {
  claim fails == rules.has_entered(competition, member_id, category)

  if competition.entered_by(member_id).has(category) {
    fail error.forbidden("you entered this category", code: "own_category")
  }
}

fn in_panel_order(sheet: ScoreSheet, panel: [Text]) -> List<Points> {
  wrong_panel = error.bad_request("send one score for each judge on the panel", code: "wrong_panel")
  if sheet.scores.size != panel.size { fail wrong_panel }
  panel.map(
    id => (sheet.scores.first_where(score => score.judge == id) else fail copy wrong_panel).points
  )
}

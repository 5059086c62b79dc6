// The rules, stated exactly. `keep` runs on every change, and its claims are what hold each route
// to them. The parts have only definitions for proofs, which never run:
// - rules/state.stet says what holds of one competition.
// - rules/changes.stet says what any change may do, and rights.stet who may do it.
// - rules/outcomes.stet says what each kind of change does.
// - rules/terms.stet has the terms that they share.
part rules/state, rules/changes, rules/outcomes, rules/terms

import error
import ./model { Caller, Competition, Entry, Flight, Name, Settings }
import ./rights

// This only calls `change`. But every change to a competition goes through here, so these claims
// are proved of each route.
pub fn keep(
  edit competition: Competition,
  caller: Caller,
  change: pure fn(edit Competition, Caller) fails error.Error,
) {
  spec before = old competition
  claim if succeeds { are_kept(before, competition) }
  claim if succeeds and hold(before) { new_panels_are_full(before, competition) }
  claim if succeeds and hold(before) { new_placements_qualify(before, competition) }
  claim if succeeds and hold(before) {
    new_placements_suit_sessions(before, competition) or is_substitution(before, competition)
  }

  claim if succeeds and hold(before) { new_scores_qualify(before, competition) }
  claim if succeeds { offers_leave_scores(before, competition) }
  claim if succeeds { settings_leave_entries(before, competition) }
  claim if succeeds and hold(before) { rights.entries_are_respected(caller, before, competition) }
  claim if succeeds { rights.scores_are_respected(caller, before, competition) }
  claim if succeeds { rights.offers_are_respected(caller, before, competition) }
  claim if succeeds { rights.bars_are_respected(caller, before, competition) }
  claim if succeeds and hold(before) { rights.the_barred_stay_out(caller, before, competition) }
  claim if succeeds { rights.only_organizers_arrange(caller, before, competition) }

  change(edit competition, caller)
}

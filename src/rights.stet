// Who may change or see what. rules.keep claims the rules on changes of every one, whichever route
// makes it. They're for proofs, and never run.
import ./model { Caller, Competition, Entry, Judge }
import ./rules

// A beer never changes, and only its entrant or an organizer withdraws it. Nobody enters one in
// another's name.
pub spec fn entries_are_respected(caller: Caller, before: Competition, after: Competition) -> Bool {
  every id, was in before.entries {
    match after.entries.get(id) {
      some(now) => is_same_beer(was, now)
        and (now.is_withdrawn == was.is_withdrawn or acts_for(caller, was.member_id))
      none => acts_for(caller, was.member_id) and was.scores.value.is_empty()
    }
  }
    and every id, now in after.entries {
      before.entries.has(id) or (now.member_id == caller.id and now.scores.value.is_empty())
    }
}

spec fn is_same_beer(was: Entry, now: Entry) -> Bool {
  now == Entry { ..was, flight: now.flight, scores: now.scores, is_withdrawn: now.is_withdrawn }
}

pub spec fn scores_are_respected(caller: Caller, before: Competition, after: Competition) -> Bool {
  every id, was in before.entries {
    if after.entries.get(id) is some(now) and now.scores != was.scores {
      may_set_scores(before, caller, was)
    }
  }
}

// Only an organizer changes scores. A judge of the panel who hasn't withdrawn keys in the first.
pub spec fn may_set_scores(competition: Competition, caller: Caller, entry: Entry) -> Bool {
  not rules.has_entered(competition, caller.id, entry.category)
    and (caller.is_organizer
      or (entry.scores.value.is_empty()
        and rules.panel_of(competition, entry).has(caller.id)
        and rules.is_active_judge(competition, caller.id)))
}

// Only a judge makes or edits their offer. An organizer can withdraw it, and nothing more.
pub spec fn offers_are_respected(caller: Caller, before: Competition, after: Competition) -> Bool {
  every id: Text {
    if id != caller.id and after.judges.get(id) != before.judges.get(id) {
      caller.is_organizer
        and before.judges.get(id) is some(was)
        and (not after.judges.has(id) or after.judges[id] == Judge { ..was, is_withdrawn: true })
    }
  }
}

// Only an organizer makes or lifts a bar. A judge whom someone else removes is barred, and a new
// bar is always on someone else who had offered to judge.
pub spec fn bars_are_respected(caller: Caller, before: Competition, after: Competition) -> Bool {
  every id: Text {
    was_removed = rules.is_active_judge(before, id) and not rules.is_active_judge(after, id)
    if after.bars.has(id) {
      before.bars.has(id) or (caller.is_organizer and id != caller.id and before.judges.has(id))
    } else {
      (caller.is_organizer or not before.bars.has(id)) and (id == caller.id or not was_removed)
    }
  }
}

// A barred member makes no offer, gets no new seat, and sets no scores except as an organizer. That
// covers the change that lifts their bar too, so lifting restores nothing.
pub spec fn the_barred_stay_out(caller: Caller, before: Competition, after: Competition) -> Bool {
  every id, _ in before.bars {
    (not after.judges.has(id) or after.judges.get(id) == before.judges.get(id))
      and rules.has_no_new_seat(id, before, after)
      and (id != caller.id or caller.is_organizer or rules.keeps_scores(before, after))
  }
}

// Nobody else moves an entry to a flight, or puts a new one in any.
pub spec fn only_organizers_arrange(
  caller: Caller,
  before: Competition,
  after: Competition,
) -> Bool {
  if not caller.is_organizer {
    after.settings == before.settings
      and identical(after.flights, before.flights)
      and every id, now in after.entries { now.flight == before.entries.get(id)?.flight }
  }
}

// An organizer is shown every flight, and a judge their own unless they're barred.
pub spec fn may_see_flight(competition: Competition, caller: Caller, number: Int) -> Bool {
  competition.flights.get(number) is some(flight)
    and (caller.is_organizer
      or (flight.panel.value.has(caller.id) and not competition.bars.has(caller.id)))
}

pub spec fn acts_for(caller: Caller, member_id: Str) -> Bool {
  caller.is_organizer or caller.id == member_id
}

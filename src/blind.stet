// Proves that judging is blind: nothing that a member is told depends on whose the other beers are,
// or on what they're called. Nothing calls this code.
part blind_lemmas

import error
import ./entries { NewEntry }
import ./flights
import ./judges { JudgeForm }
import ./model { Caller, Competition, Entry, Flight }
import ./rules
import ./scores { ScoreSheet }

// The competitions differ at most in the entrants, brewers and names of other people's beers.
pub spec fn look_alike(member_id: Str, one: Competition, other: Competition) -> Bool {
  other == Competition { ..one, entries: other.entries }
    and every id, _ in other.entries { one.entries.has(id) }
    and every id, entry in one.entries {
      other.entries.get(id) is some(twin) and are_twins(member_id, entry, twin)
    }
}

// Their rows are in the same order too. Storage sorts them, and never by what's hidden.
pub spec fn are_loaded_alike(member_id: Str, one: Competition, other: Competition) -> Bool {
  look_alike(member_id, one, other)
    and identical(other, Competition { ..one, entries: other.entries })
    and one.entries.keys() == other.entries.keys()
}

spec fn are_twins(member_id: Str, one: Entry, other: Entry) -> Bool {
  if one.member_id == member_id or other.member_id == member_id {
    other == one
  } else {
    other == Entry { ..one, member_id: other.member_id, brewer: other.brewer, beer: other.beer }
  }
}

// These are the three lists that a member can ask for. Both runs get the same addresses, so a leak
// through those is left to the tests.
pub proof fn lists_are_blind(
  member: Caller,
  one: Competition,
  other: Competition,
  addresses: Map<Text, Text>,
) {
  require not member.is_organizer and are_loaded_alike(member.id, one, other)

  claim if flights.seen_by(member, one) returns a and flights.seen_by(member, other) returns b {
    a == b
  }

  claim if entries.seen_by(member, one, addresses) returns a
      and entries.seen_by(member, other, addresses) returns b {
    a == b
  }

  claim if judges.seen_by(member, one, addresses) returns a
      and judges.seen_by(member, other, addresses) returns b {
    a == b
  }

  same_views(member.id, one, other, flights.visible_to(member, one))
  same_visible_entries(member, one, other)
}

// A change is refused in the same words in both competitions, or else it's made in both, and they
// still look alike. Each change that a member can ask for has a function below, so add one for a
// new route.
pub spec fn end_alike(
  member_id: Str,
  first: error.Error?,
  second: error.Error?,
  one: Competition,
  other: Competition,
) -> Bool {
  identical(first, second) and (first is not none or look_alike(member_id, one, other))
}

pub fn entering_is_blind(
  member: Caller,
  id: Int,
  new: NewEntry,
  edit one: Competition,
  edit other: Competition,
) -> ProofOnly<Bool> fails nothing {
  proved require not member.is_organizer and are_loaded_alike(member.id, one, other)
  claim result

  proof same_quota(member.id, one, other)
  first = refusal_of(() => entries.register(edit one, member.id, id, new))
  second = refusal_of(() => entries.register(edit other, member.id, id, new))
  proof_only(end_alike(member.id, first, second, one, other))
}

pub fn withdrawing_an_entry_is_blind(
  member: Caller,
  id: Int,
  edit one: Competition,
  edit other: Competition,
) -> ProofOnly<Bool> fails nothing {
  proved require not member.is_organizer and are_loaded_alike(member.id, one, other)
  claim result

  prove every number: Int {
    rules.flight_size(one, number) == rules.flight_size(other, number)
  } by {
    same_size(member.id, one, other, number)
  }

  first = refusal_of(() => entries.withdraw(edit one, member, id))
  second = refusal_of(() => entries.withdraw(edit other, member, id))
  proof_only(end_alike(member.id, first, second, one, other))
}

pub fn offering_is_blind(
  member: Caller,
  form: JudgeForm,
  edit one: Competition,
  edit other: Competition,
) -> ProofOnly<Bool> fails nothing {
  proved require not member.is_organizer and are_loaded_alike(member.id, one, other)
  claim result

  first = refusal_of(() => judges.register(edit one, member.id, form))
  second = refusal_of(() => judges.register(edit other, member.id, form))
  proof_only(end_alike(member.id, first, second, one, other))
}

pub fn withdrawing_a_judge_is_blind(
  member: Caller,
  id: Str,
  edit one: Competition,
  edit other: Competition,
) -> ProofOnly<Bool> fails nothing {
  proved require not member.is_organizer and are_loaded_alike(member.id, one, other)
  claim result

  first = refusal_of(() => judges.withdraw(edit one, member, id))
  second = refusal_of(() => judges.withdraw(edit other, member, id))
  proof_only(end_alike(member.id, first, second, one, other))
}

pub fn keying_in_is_blind(
  member: Caller,
  id: Int,
  sheet: ScoreSheet,
  edit one: Competition,
  edit other: Competition,
) -> ProofOnly<Bool> fails nothing {
  proved require not member.is_organizer and are_loaded_alike(member.id, one, other)
  claim result

  // These are all that keying in reads of the other entries. Without them the proof is slow.
  prove every category: Text {
    rules.has_entered(one, member.id, category) == rules.has_entered(other, member.id, category)
  }

  prove every number: Int {
    rules.needs_rerun(one, number) == rules.needs_rerun(other, number)
  }

  prove every number: Int {
    rules.is_disputed(one, number) == rules.is_disputed(other, number)
  }

  first = refusal_of(() => scores.record(edit one, member, id, sheet))
  second = refusal_of(() => scores.record(edit other, member, id, sheet))
  prove identical(first, second)
  prove if first is none { one.entries[id].scores == other.entries[id].scores }
  proof_only(end_alike(member.id, first, second, one, other))
}

fn refusal_of(change: fn() fails error.Error) -> error.Error? {
  change() catch refusal { return refusal }
  none
}

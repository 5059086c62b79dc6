// Proves that judging is blind: nothing that a member is told depends on whose the other beers are,
// or on what they're called. Nothing calls this code.
import ./entries { NewEntry }
import ./flights
import ./judges { JudgeForm }
import ./model { Caller, Competition, Entry, Flight }

// The competitions differ at most in the entrants, brewers and names of other people's beers.
pub spec fn look_alike(member_id: Str, one: Competition, other: Competition) -> Bool {
  identical(other, Competition { ..one, entries: other.entries })
    and one.entries.keys() == other.entries.keys()
    and every id, entry in one.entries {
      other.entries.get(id) is some(twin) and are_twins(member_id, entry, twin)
    }
}

spec fn are_twins(member_id: Str, one: Entry, other: Entry) -> Bool {
  if one.member_id == member_id or other.member_id == member_id {
    other == one
  } else {
    other == Entry { ..one, member_id: other.member_id, brewer: other.brewer, beer: other.beer }
  }
}

// These are the three lists that a member can ask for. Each is given everybody's addresses.
pub proof fn lists_are_blind(
  member: Caller,
  one: Competition,
  other: Competition,
  addresses: Map<Text, Text>,
) {
  require not member.is_organizer and look_alike(member.id, one, other)

  claim if flights.seen_by(member, one) returns a and flights.seen_by(member, other) returns b {
    a == b
  }

  claim if entries.seen_by(member, one, addresses) returns a
      and entries.seen_by(member, other, addresses) returns b {
    a == b
  }

  claim if judges.seen_by(member, one, addresses) returns a
      and judges.seen_by(member, other, addresses) returns b {
    a == b
  }

  same_views(member.id, one, other)
  same_visible_entries(member, one, other)
}

proof fn same_views(member_id: Str, one: Competition, other: Competition) {
  require look_alike(member_id, one, other)
  claim if flights.views(one) returns a and flights.views(other) returns b { a == b }

  prove every number, flight in one.flights {
    if flights.view(one, number, flight) returns a
        and flights.view(other, number, flight) returns b {
      a == b
    }
  } by {
    same_view(member_id, one, other, number, flight)
  }
}

proof fn same_view(
  member_id: Str,
  one: Competition,
  other: Competition,
  number: Int,
  flight: Flight,
) {
  require look_alike(member_id, one, other)
  claim if flights.view(one, number, flight) returns a
      and flights.view(other, number, flight) returns b {
    a == b
  }

  same_bottles(member_id, one, other, number)
}

proof fn same_bottles(member_id: Str, one: Competition, other: Competition, number: Int) {
  require look_alike(member_id, one, other)
  claim flights.bottles_at(one, number) == flights.bottles_at(other, number)

  rows_line_up(member_id, one, other)
  prove one.entries.entry_list().map(row => flights.bottle_at(number, row.key, row.value))
    == other.entries.entry_list().map(row => flights.bottle_at(number, row.key, row.value))
}

proof fn same_visible_entries(member: Caller, one: Competition, other: Competition) {
  require not member.is_organizer and look_alike(member.id, one, other)
  claim entries.visible_to(member, one) == entries.visible_to(member, other)

  rows_line_up(member.id, one, other)
  prove one.entries.entry_list().map(row => if member.may_act_for(row.value.member_id) {
    some((row.key, row.value))
  } else {
    none
  })
    == other.entries.entry_list().map(row => if member.may_act_for(row.value.member_id) {
      some((row.key, row.value))
    } else {
      none
    })
}

proof fn rows_line_up(member_id: Str, one: Competition, other: Competition) {
  require look_alike(member_id, one, other)

  spec twins = other.entries.entry_list()
  claim one.entries.size == twins.size and every at, row in one.entries.entry_list() {
    twins[at].key == row.key and are_twins(member_id, row.value, twins[at].value)
  }
}

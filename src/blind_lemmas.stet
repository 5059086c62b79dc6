// The lemmas behind blind.stet's claims.
part of blind

proof fn same_views(member_id: Str, one: Competition, other: Competition, shown: Map<Int, Flight>) {
  require are_loaded_alike(member_id, one, other)
  claim if flights.views(one, shown) returns a and flights.views(other, shown) returns b { a == b }

  prove every number, flight in shown {
    if flights.view(one, number, flight) returns a
        and flights.view(other, number, flight) returns b {
      a == b
    }
  } by {
    same_view(member_id, one, other, number, flight)
  }
}

proof fn same_view(
  member_id: Str,
  one: Competition,
  other: Competition,
  number: Int,
  flight: Flight,
) {
  require are_loaded_alike(member_id, one, other)
  claim if flights.view(one, number, flight) returns a
      and flights.view(other, number, flight) returns b {
    a == b
  }

  same_bottles(member_id, one, other, number)
}

proof fn same_bottles(member_id: Str, one: Competition, other: Competition, number: Int) {
  require are_loaded_alike(member_id, one, other)
  claim flights.bottles_at(one, number) == flights.bottles_at(other, number)

  rows_line_up(member_id, one, other)
  prove one.entries.entry_list().map(row => flights.bottle_at(number, row.key, row.value))
    == other.entries.entry_list().map(row => flights.bottle_at(number, row.key, row.value))
}

proof fn same_visible_entries(member: Caller, one: Competition, other: Competition) {
  require not member.is_organizer and are_loaded_alike(member.id, one, other)
  claim entries.visible_to(member, one) == entries.visible_to(member, other)

  rows_line_up(member.id, one, other)
  prove one.entries.entry_list().map(row => if member.may_act_for(row.value.member_id) {
    some((row.key, row.value))
  } else {
    none
  })
    == other.entries.entry_list().map(row => if member.may_act_for(row.value.member_id) {
      some((row.key, row.value))
    } else {
      none
    })
}

proof fn rows_line_up(member_id: Str, one: Competition, other: Competition) {
  require are_loaded_alike(member_id, one, other)

  spec twins = other.entries.entry_list()
  claim one.entries.size == twins.size and every at, row in one.entries.entry_list() {
    twins[at].key == row.key and are_twins(member_id, row.value, twins[at].value)
  }
}

proof fn same_quota(member_id: Str, one: Competition, other: Competition) {
  require are_loaded_alike(member_id, one, other)
  claim one.entries.size == other.entries.size
  claim one.entries.values().count(entry => entry.member_id == member_id)
    == other.entries.values().count(entry => entry.member_id == member_id)

  rows_line_up(member_id, one, other)
}

proof fn same_size(member_id: Str, one: Competition, other: Competition, number: Int) {
  require are_loaded_alike(member_id, one, other)
  claim rules.flight_size(one, number) == rules.flight_size(other, number)

  rows_line_up(member_id, one, other)
}

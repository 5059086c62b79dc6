// Registering and withdrawing beers.
import error
import json { Json }
import maps
import server/db { Tx }
import server/http { Created, MaybeStaff }
import server/verbs { Verbs }
import ./accounts
import ./model { Added, Caller, Competition, Entry, Name }
import ./rights
import ./rules
import ./storage

const max_entries = 2_000
const max_entries_each = 100

pub fn add_routes(edit router: http.Router<Text>) {
  router.change("POST /competitions/:id/entries", post_entry)
  router.query("GET /competitions/:id/entries", get_entries)
  router.change("DELETE /competitions/:id/entries/:entry", delete_entry)
}

pub data NewEntry is Json { brewer: Name, beer: Name, category: Name }

fn post_entry(user: MaybeStaff<Text>, edit tx: Tx, id: Int, new: NewEntry) -> Created<Added> {
  entry_id = storage.next_entry_id(edit tx)
  _ = storage.update(edit tx, id, accounts.caller(user), (competition, caller) => {
    register(edit competition, caller.id, entry_id, new)
  })

  Created(Added { id: entry_id })
}

pub fn register(edit competition: Competition, member_id: Str, entry_id: Int, new: NewEntry) {
  spec before = old competition
  claim if succeeds { rules.are_kept(before, competition) }
  claim if succeeds { rules.changes_only_entry(entry_id, before, competition) }

  // The beer is there as it was sent, and is its sender's.
  claim if succeeds {
    competition.entries.get(entry_id) is some(added)
      and added.member_id == member_id
      and NewEntry { brewer: added.brewer, beer: added.beer, category: added.category } == new
      and not added.is_withdrawn
      and added.scores.value.is_empty()
  }

  // It's accepted in a known category, before the draw and within the quotas, and never in place of
  // another entry.
  claim succeeds
    == (before.settings.categories.value.has(new.category)
      and before.flights.is_empty()
      and before.entries.size < 2_000
      and before.entries.values().count(other => other.member_id == member_id) < 100
      and not before.entries.has(entry_id))

  if not competition.settings.has_category(new.category) {
    fail error.bad_request("this competition has no such category", code: "unknown_category")
  }

  if competition.is_grouped() {
    fail error.conflict("entries closed when the flights were drawn", code: "entries_closed")
  }

  if competition.entries.size >= max_entries {
    fail error.conflict("a competition takes {max_entries} entries at most", code: "full")
  }

  if maps.count(competition.entries, entry => entry.member_id == member_id) >= max_entries_each {
    fail error.conflict("an entrant may have {max_entries_each} entries at most", code: "full")
  }

  entry = Entry { member_id, brewer: new.brewer, beer: new.beer, category: new.category }
  maps.insert(edit competition.entries, entry_id, entry)
}

fn delete_entry(user: MaybeStaff<Text>, edit tx: Tx, id: Int, entry: Int) {
  _ = storage.update(edit tx, id, accounts.caller(user), (competition, caller) => {
    withdraw(edit competition, caller, entry)
  })
}

pub fn withdraw(edit competition: Competition, caller: Caller, entry_id: Int) {
  spec before = old competition
  claim if succeeds { rules.are_kept(before, competition) }
  claim if succeeds { rules.changes_only_entry(entry_id, before, competition) }

  // The entry is gone, or is only marked if its flight can't spare it.
  claim if succeeds {
    leaving = before.entries[entry_id]
    if leaving.flight is some(own)
        and rules.flight_size(before, own) <= before.settings.min_flight {
      competition.entries.get(entry_id) == Entry { ..leaving, is_withdrawn: true }
    } else {
      not competition.entries.has(entry_id)
    }
  }

  // Its entrant or an organizer can withdraw it until its flight is judged, and nobody else can.
  claim succeeds
    == (before.entries.get(entry_id) is some(leaving)
      and rights.acts_for(caller, leaving.member_id)
      and not (leaving.flight is some(own) and rules.is_judged(before, own)))

  entry = error.found(competition.entries.get(entry_id))
  if not caller.may_act_for(entry.member_id) { fail error.not_found() }
  if entry.flight is some(number) {
    if competition.is_judged(number) {
      fail error.conflict("judging of this entry's flight has begun", code: "judged")
    }

    if not competition.can_spare_entry(number) {
      competition.entries[entry_id].is_withdrawn = true
      return
    }
  }

  _ = competition.entries.swap_remove(entry_id)
}

pub data EntryView {
  id: Int,
  email: Text,
  brewer: Text,
  beer: Text,
  category: Text,
  is_withdrawn: Bool,
  score: Int?,
}

pub data EntryList is Json { items: List<EntryView> }

fn get_entries(user: MaybeStaff<Text>, edit tx: Tx, id: Int) -> EntryList {
  competition = storage.load(edit tx, id)
  seen_by(accounts.caller(user), competition, storage.addresses(edit tx, id))
}

pub fn seen_by(caller: Caller, competition: Competition, addresses: Map<Text, Text>) -> EntryList {
  EntryList {
    items: visible_to(caller, competition).map(((id, entry)) => EntryView {
      id,
      email: addresses[entry.member_id],
      brewer: entry.brewer,
      beer: entry.beer,
      category: entry.category,
      is_withdrawn: entry.is_withdrawn,
      score: entry.score(),
    }),
  }
}

// Judging is blind, so only its entrant and the organizer know whose an entry is.
pub fn visible_to(caller: Caller, competition: Competition) -> List<(Int, Entry)> {
  competition.entries.filter_map((id, entry) => {
    if caller.may_act_for(entry.member_id) { some((id, entry)) } else { none }
  })
}

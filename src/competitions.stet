// The routes for competitions and their settings.
import error
import json
import server/db { Tx }
import server/http { Anyone, Created, Staff }
import server/owned
import server/verbs { Verbs }
import ./checks
import ./model { Added, Competition, Settings }
import ./rules
import ./storage

pub fn add_routes(edit router: http.Router<Text>) {
  router.read("GET /competitions", get_competitions)
  router.change("POST /competitions", post_competition)
  router.query("GET /competitions/:id", get_settings)
  router.change("PATCH /competitions/:id", patch_settings)
}

fn get_competitions(_: Anyone, paging: owned.Wanted<100>) -> db.Page<storage.Listed> {
  storage.list(paging.page())
}

fn post_competition(_: Staff<Text>, edit tx: Tx, new: Settings) -> Created<Added> {
  Created(Added { id: storage.create(edit tx, new) })
}

fn get_settings(_: Anyone, edit tx: Tx, id: Int) -> Settings { storage.settings(edit tx, id) }

fn patch_settings(
  staff: Staff<Text>,
  edit tx: Tx,
  id: Int,
  patch: http.Patch<Settings>,
  body: http.Later<json.Doc>,
) {
  storage.update_as_organizer(edit tx, id, staff, (competition, _) => {
    settings = patch.applied_to(competition.settings)
    gives_begun = body.read().at("sessions_begun").has_value()
    change_settings(edit competition, settings, gives_begun)
  })
}

// The panel size is for new panels. The rest apply at once, so what's there has to fit them.
// `gives_begun` says whether the request gave `sessions_begun`, or left it as it was.
pub fn change_settings(edit competition: Competition, take settings: Settings, gives_begun: Bool) {
  spec wanted = Competition { ..old competition, settings: old settings }
  claim if succeeds { rules.are_kept(old competition, competition) }
  claim if succeeds { rules.only_drops_withdrawn_entries(wanted, competition) }
  claim succeeds
    == (rules.hold(wanted)
      and (gives_begun or rules.keeps_begun_sessions((old competition).settings, wanted.settings)))
  claim if succeeds {
    if wanted.settings.min_flight < (old competition).settings.min_flight {
      rules.no_withdrawn_entry_is_spare(competition)
    } else {
      identical(competition, wanted)
    }
  }

  changed = Competition { ..competition, settings }
  if not checks.hold(changed) {
    fail error.conflict(
      "the categories or sessions in use, the flights or the scores don't fit those settings",
      code: "in_use",
    )
  }

  if not (gives_begun or competition.settings.keeps_begun_sessions(changed.settings)) {
    fail error.conflict(
      "that list would begin or reopen a session, so send sessions_begun with it",
      code: "sessions_begun_needed",
    )
  }

  is_lowered = changed.settings.min_flight < competition.settings.min_flight
  competition = changed
  if is_lowered { drop_spare_entries(edit competition) }
}

// Each flight loses as many of its withdrawn entries as it can spare, lowest number first.
fn drop_spare_entries(edit competition: Competition) {
  spec before = old competition
  claim rules.only_drops_withdrawn_entries(before, competition)
  claim rules.no_withdrawn_entry_is_spare(competition)
  claim if rules.sizes_fit(before) { rules.sizes_fit(competition) }

  ids = competition.entries.keys().sorted()
  for at, id in ids {
    invariant rules.only_drops_withdrawn_entries(before, competition)
    invariant if rules.sizes_fit(before) { rules.sizes_fit(competition) }
    invariant every kept_id, kept in competition.entries {
      if kept.is_withdrawn and kept.flight is some(own) {
        rules.flight_size(competition, own) <= competition.settings.min_flight
          or ids[at..].has(kept_id)
      }
    }

    entry = competition.entries[id]
    if entry.is_withdrawn and entry.flight is some(number) and competition.can_spare_entry(number) {
      prove every later in ids[at..] { id <= later }
      spec was = competition
      _ = competition.entries.swap_remove(id)
      prove every other: Int {
        rules.flight_size(competition, other)
          == rules.flight_size(was, other) - Int(other == number)
      }
    }
  }
}

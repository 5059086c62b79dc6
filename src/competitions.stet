// The routes for competitions and their settings.
import error
import json { Json }
import server/db { Tx }
import server/http { Anyone, Created, Staff }
import server/owned
import server/verbs { Verbs }
import ./accounts
import ./checks
import ./model { Competition, Settings }
import ./rules
import ./storage

pub fn add_routes(edit router: http.Router<Text>) {
  router.read("GET /competitions", list)
  router.change("POST /competitions", create)
  router.query("GET /competitions/:id", show)
  router.change("PATCH /competitions/:id", patch_settings)
}

fn list(_: Anyone, paging: owned.Wanted<100>) -> db.Page<storage.Listed> {
  storage.list(paging.page())
}

data Added is Json { id: Int }

fn create(_: Staff<Text>, edit tx: Tx, new: Settings) -> Created<Added> {
  Created(Added { id: storage.create(edit tx, new) })
}

fn show(_: Anyone, edit tx: Tx, id: Int) -> Settings { storage.settings(edit tx, id) }

fn patch_settings(staff: Staff<Text>, edit tx: Tx, id: Int, patch: http.Patch<Settings>) {
  _ = storage.update(edit tx, id, accounts.organizer(staff), (competition, caller) => {
    caller.check_organizer()
    change_settings(edit competition, patch.applied_to(competition.settings))
  })
}

// The panel size is for new panels. The rest apply at once, so what's there has to fit them.
pub fn change_settings(edit competition: Competition, take settings: Settings) {
  spec wanted = Competition { ..old competition, settings: old settings }
  claim if succeeds { rules.are_kept(old competition, competition) }
  claim if succeeds { rules.only_drops_withdrawn_entries(wanted, competition) }
  claim succeeds == rules.hold(wanted)
  claim if succeeds {
    if wanted.settings.min_flight < (old competition).settings.min_flight {
      rules.no_withdrawn_entry_is_spare(competition)
    } else {
      identical(competition, wanted)
    }
  }

  changed = Competition { ..competition, settings }
  if not checks.hold(changed) {
    fail error.conflict(
      "the categories or sessions in use, the flights or the scores don't fit those settings",
      code: "in_use",
    )
  }

  competition = changed
}

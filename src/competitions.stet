// The routes for competitions and their settings.
import json { Json }
import server/db { Tx }
import server/http { Anyone, Created, Staff }
import server/owned
import server/verbs { Verbs }
import ./model { Settings }
import ./storage

pub fn add_routes(edit router: http.Router<Text>) {
  router.read("GET /competitions", list)
  router.change("POST /competitions", create)
  router.query("GET /competitions/:id", show)
}

fn list(_: Anyone, paging: owned.Wanted<100>) -> db.Page<storage.Listed> {
  storage.list(paging.page())
}

data Added is Json { id: Int }

fn create(_: Staff<Text>, edit tx: Tx, new: Settings) -> Created<Added> {
  Created(Added { id: storage.create(edit tx, new) })
}

fn show(_: Anyone, edit tx: Tx, id: Int) -> Settings { storage.settings(edit tx, id) }

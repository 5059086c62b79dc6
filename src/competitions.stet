// The routes for competitions and their settings.
import server/db
import server/http { Anyone }
import server/owned
import server/verbs { Verbs }
import ./storage

pub fn add_routes(edit router: http.Router<Text>) { router.read("GET /competitions", list) }

fn list(_: Anyone, paging: owned.Wanted<100>) -> db.Page<storage.Listed> {
  storage.list(paging.page())
}

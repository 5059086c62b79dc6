// Every SQL statement is here.
import error
import json { Json }
import sql { Row }
import server/db { Tx }
import server/row
import ./model { Settings }

pub data Listed is Json, Row { id: Int, name: Text }

pub fn list(page: db.PageRequest) -> db.Page<Listed> {
  rows: sql.Rows<Listed> = "select id, name from competition"
  db.page<Listed>(rows, "id", page)
}

// Returns the new competition's id.
pub fn create(edit tx: Tx, new: Settings) -> Int {
  row.required(tx.execute_one<Int>("""
    insert into competition (name, categories, min_flight, max_flight, panel_size, max_spread)
    values ({new.name}, {new.categories}::text[], {new.min_flight}, {new.max_flight},
      {new.panel_size}, {new.max_spread})
    returning id
    """))
}

pub fn settings(edit tx: Tx, id: Int) -> Settings {
  error.found(tx.one<Settings>("select * from competition where id = {id}"))
}

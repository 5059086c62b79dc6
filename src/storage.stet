// Every SQL statement is here.
import json { Json }
import sql { Row }
import server/db

pub data Listed is Json, Row { id: Int, name: Text }

pub fn list(page: db.PageRequest) -> db.Page<Listed> {
  rows: sql.Rows<Listed> = "select id, name from competition"
  db.page<Listed>(rows, "id", page)
}

// The tables.
import server/db
import server/idempotency_sql
import server/jobs_sql
import server/members_sql
import server/session_sql

pub type Migrations {}

// At startup the server runs any of these that it hasn't run before. To change a table, add a step
// at the end, and never edit one that has run.
pub Migrations is db.Schema {
  steps = [
    db.app_id("db20bd2c92a2ecf0"),
    db.step(
      "create_competition",
      """
        create table competition (
          id bigserial primary key,
          name text not null,
          categories text[] not null,
          min_flight bigint not null check (min_flight >= 1),
          max_flight bigint not null check (max_flight >= min_flight),
          panel_size bigint not null check (panel_size >= 1),
          max_spread bigint not null check (max_spread >= 0))
        """,
    ),
    members_sql.create_table,
    members_sql.create_email_code_table,
    session_sql.create_table,
    idempotency_sql.create_table,
    jobs_sql.create_calls_table,
  ]
}

// The tables.
import server/db
import server/db_group
import server/idempotency_sql
import server/jobs_sql
import server/members_sql
import server/session_sql

pub type Migrations {}

// At startup the server runs any of these that it hasn't run before. To change a table, add a step
// at the end, and never edit one that has run.
pub Migrations is db.Schema {
  steps = [
    db.app_id("db20bd2c92a2ecf0"),
    db.step(
      "create_competition",
      """
        create table competition (
          id bigserial primary key,
          name text not null,
          categories jsonb not null,
          min_flight bigint not null check (min_flight >= 1),
          max_flight bigint not null check (max_flight >= min_flight),
          panel_size bigint not null check (panel_size >= 1),
          max_spread bigint not null check (max_spread >= 0))
        """,
    ),
    members_sql.create_table,
    members_sql.create_email_code_table,
    session_sql.create_table,
    idempotency_sql.create_table,
    jobs_sql.create_calls_table,
    db_group.create_table,
    db.step(
      "create_entry",
      """
        create table entry (
          id bigserial primary key,
          competition_id bigint not null references competition,
          member_id text not null references st_member,
          brewer text not null,
          beer text not null,
          category text not null);
        create index entry_by_competition on entry (competition_id, id)
        """,
    ),
    db.step(
      "create_judge",
      """
        create table judge (
          competition_id bigint not null references competition,
          member_id text not null references st_member,
          name text not null,
          rank text not null,
          qualifications text not null,
          entered jsonb not null,
          primary key (competition_id, member_id))
        """,
    ),
    db.step(
      "create_flight",
      """
        create table flight (
          competition_id bigint not null references competition,
          number bigint not null,
          panel jsonb not null,
          primary key (competition_id, number));
        alter table entry add column flight bigint,
          add foreign key (competition_id, flight) references flight deferrable initially deferred
        """,
    ),
    db.step("add_entry_scores", "alter table entry add column scores jsonb not null default '[]'"),
    db.step(
      "add_withdrawals",
      """
        alter table entry add column is_withdrawn boolean not null default false;
        alter table judge add column is_withdrawn boolean not null default false
        """,
    ),
    // An older build would let a barred member judge.
    db.step(
      "create_bar",
      """
        create table bar (
          competition_id bigint not null references competition,
          member_id text not null references st_member,
          primary key (competition_id, member_id))
        """,
    ).block_rollback(),
    db.step(
      "add_sessions",
      """
        alter table competition add column sessions jsonb not null default '[]',
          add column sessions_begun bigint not null default 0 check (sessions_begun >= 0);
        alter table judge add column away jsonb not null default '[]'
        """,
    ),
    // An older build would draw flights that have no session.
    db.step("add_flight_session", "alter table flight add column session text").block_rollback(),
  ]
}

// The tables.
import server/db
import server/idempotency_sql

pub type Migrations {}

// At startup the server runs any of these that it hasn't run before. To change a table, add a step
// at the end, and never edit one that has run.
pub Migrations is db.Schema {
  steps = [
    db.app_id("4879ff8df9298210"),
    idempotency_sql.create_table,
    db.step(
      "create_person",
      """
        create table person (
          id bigserial primary key,
          name text not null,
          role text not null check (role in ('employee', 'administrator', 'director')),
          token_hash bytea unique)
        """,
    ),
    db.step(
      "create_grant",
      """
        create table option_grant (
          id bigserial primary key,
          person_id bigint not null references person,
          options bigint not null check (options > 0),
          starts_on date not null,
          waiting_months int not null check (waiting_months between 0 and vesting_months),
          vesting_months int not null check (vesting_months > 0),
          installment_months int not null check (installment_months > 0));
        create index grant_by_person on option_grant (person_id)
        """,
    ),
    db.step(
      "create_change_log",
      """
        create table change_log (
          id bigserial primary key,
          person_id bigint references person,
          change jsonb not null,
          added_id bigint,
          made_by bigint not null references person,
          made_at timestamptz not null default now());
        create index change_by_person on change_log (person_id, id)
        """,
    ),
    db.step(
      "create_arrangement",
      """
        create table arrangement (
          id bigserial primary key,
          person_id bigint not null references person,
          kind text not null check (kind in ('unpaid_leave', 'part_time')),
          percent int check (percent between 1 and 99),
          starts_on date not null,
          ends_on date check (ends_on >= starts_on),
          check ((kind = 'part_time') = (percent is not null)));
        create index arrangement_by_person on arrangement (person_id)
        """,
    ),
    db.step(
      "create_departure",
      """
        create table departure (
          person_id bigint primary key references person,
          left_on date not null)
        """,
    ),
    db.step(
      "create_milestone",
      """
        create table milestone (id bigserial primary key, name text not null unique);
        create table certification (
          milestone_id bigint primary key references milestone,
          achieved_on date not null)
        """,
    ),
    db.step(
      "create_acceleration",
      """
        create table acceleration (
          grant_id bigint not null references option_grant on delete cascade,
          milestone_id bigint not null references milestone,
          options bigint not null check (options > 0),
          primary key (grant_id, milestone_id));
        create index acceleration_by_milestone on acceleration (milestone_id)
        """,
    ),
    db.step(
      "create_exercise",
      """
        create table exercise (
          id bigserial primary key,
          grant_id bigint not null references option_grant on delete cascade,
          exercised_on date not null,
          options bigint not null check (options > 0));
        create index exercise_by_grant on exercise (grant_id)
        """,
    ),
    db.step(
      "hold_changes",
      """
        alter table change_log
          add status text not null default 'applied'
            check (status in ('applied', 'held', 'approved', 'rejected')),
          add undoes jsonb not null default '[]',
          add decided_by bigint references person,
          add decided_at timestamptz,
          add check ((status in ('approved', 'rejected')) = (decided_by is not null));
        create index change_by_status on change_log (status, id)
        """,
    ),
  ]
}

// The tables.
import server/db
import server/db_rules
import server/idempotency_sql

pub type Migrations {}

// At startup the server runs any of these that it hasn't run before. To change a table, add a step
// at the end, and never edit one that has run.
pub Migrations is db.Schema {
  steps = [
    db.app_id("4879ff8df9298210"),
    idempotency_sql.create_table,
    db.step(
      "create_person",
      """
        create table person (
          id bigserial primary key,
          name text not null,
          role text not null check (role in ('employee', 'administrator', 'director')),
          token_hash bytea unique)
        """,
    ),
    db.step(
      "create_grant",
      """
        create table option_grant (
          id bigserial primary key,
          person_id bigint not null references person,
          options bigint not null check (options > 0),
          starts_on date not null,
          waiting_months int not null check (waiting_months between 0 and vesting_months),
          vesting_months int not null check (vesting_months > 0),
          installment_months int not null check (installment_months > 0));
        create index grant_by_person on option_grant (person_id)
        """,
    ),
    db.step(
      "create_change_log",
      """
        create table change_log (
          id bigserial primary key,
          person_id bigint references person,
          change jsonb not null,
          added_id bigint,
          made_by bigint not null references person,
          made_at timestamptz not null default now());
        create index change_by_person on change_log (person_id, id)
        """,
    ),
    db.step(
      "create_arrangement",
      """
        create table arrangement (
          id bigserial primary key,
          person_id bigint not null references person,
          kind text not null check (kind in ('unpaid_leave', 'part_time')),
          percent int check (percent between 1 and 99),
          starts_on date not null,
          ends_on date check (ends_on >= starts_on),
          check ((kind = 'part_time') = (percent is not null)));
        create index arrangement_by_person on arrangement (person_id)
        """,
    ),
    db.step(
      "create_departure",
      """
        create table departure (
          person_id bigint primary key references person,
          left_on date not null)
        """,
    ),
    db.step(
      "create_milestone",
      """
        create table milestone (id bigserial primary key, name text not null unique);
        create table certification (
          milestone_id bigint primary key references milestone,
          achieved_on date not null)
        """,
    ),
    db.step(
      "create_acceleration",
      """
        create table acceleration (
          grant_id bigint not null references option_grant on delete cascade,
          milestone_id bigint not null references milestone,
          options bigint not null check (options > 0),
          primary key (grant_id, milestone_id));
        create index acceleration_by_milestone on acceleration (milestone_id)
        """,
    ),
    db.step(
      "create_exercise",
      """
        create table exercise (
          id bigserial primary key,
          grant_id bigint not null references option_grant on delete cascade,
          exercised_on date not null,
          options bigint not null check (options > 0));
        create index exercise_by_grant on exercise (grant_id)
        """,
    ),
    db.step(
      "hold_changes",
      """
        alter table change_log
          add status text not null default 'applied'
            check (status in ('applied', 'held', 'approved', 'rejected')),
          add undoes jsonb not null default '[]',
          add decided_by bigint references person,
          add decided_at timestamptz,
          add check ((status in ('approved', 'rejected')) = (decided_by is not null));
        create index change_by_status on change_log (status, id)
        """,
    ),

    // Postgres checks each rule at every commit, whoever writes. They cover what a proof can't: a
    // slip in a statement, or another program. What's earned is only worked out by the server.

    // This one is dropped below. Today's rule on new exercises is `exercise_is_in_time_and_fits`.
    db_rules.on_insert(
      "exercise_fits_grant",
      "exercise",
      """
        exists (
          select 1 from option_grant g
          where g.id = new.grant_id and g.starts_on <= new.exercised_on
            and g.options >= (select sum(e.options) from exercise e where e.grant_id = new.grant_id))
        """,
    ).ignorable(),

    // These are in force.
    db_rules.on_update("exercise_is_final", "exercise", "false").ignorable(),
    db_rules.on_delete(
      "exercise_removal_is_approved",
      "exercise",
      """
        exists (
          select 1 from change_log c
          where c.status = 'approved'
            and (c.change ->> 'type', c.change ->> 'id')
              in (('remove_exercise', old.id::text), ('remove_grant', old.grant_id::text)))
        """,
    ).ignorable(),
    db_rules.on_insert(
      "loss_is_held",
      "change_log",
      "new.status = case when new.undoes = '[]' then 'applied' else 'held' end",
    ).ignorable(),
    db_rules.on_insert(
      "change_is_by_officer",
      "change_log",
      """
        new.made_by is distinct from new.person_id
          and (select p.role from person p where p.id = new.made_by) = case
            when new.change ->> 'type' in ('set_certification', 'remove_certification')
            then 'director' else 'administrator' end
        """,
    ).ignorable(),
    db_rules.on_update(
      "hold_is_decided_once",
      "change_log",
      """
        old.status = 'held' and new.status in ('approved', 'rejected')
          and (new.id, new.person_id, new.change, new.undoes, new.made_by, new.made_at)
            is not distinct from
            (old.id, old.person_id, old.change, old.undoes, old.made_by, old.made_at)
        """,
    ).ignorable(),
    db_rules.on_update(
      "decision_is_by_director",
      "change_log",
      """
        new.decided_by is distinct from new.person_id
          and (select p.role from person p where p.id = new.decided_by) = 'director'
        """,
    ).ignorable(),
    db_rules.on_delete("log_is_kept", "change_log", "false").ignorable(),

    // A decision records the newest hold that was waiting, which tells the holds that came before
    // it from those that came after. Earlier builds leave it null.
    db.step("order_decisions", "alter table change_log add newest_hold_id bigint").ignorable(),
    db_rules.on_update(
      "approval_is_by_another",
      "change_log",
      """
        new.status <> 'approved' or new.decided_by <> new.made_by
          or new.change ->> 'type' in ('set_certification', 'remove_certification')
        """,
    ).ignorable(),

    // An earlier build would offer options that have lapsed, so these aren't ignorable.
    db.step(
      "add_grant_deadlines",
      """
        alter table option_grant
          add expires_on date check (expires_on >= starts_on),
          add window_days int check (window_days between 0 and 3653)
        """,
    ),
    db.step(
      "add_agreed_deadline",
      "alter table departure add exercise_until date check (exercise_until >= left_on)",
    ),

    // This replaced `exercise_fits_grant`, and is dropped in its turn below.
    db_rules.on_insert(
      "exercise_fits_grant_in_time",
      "exercise",
      """
        exists (
          select 1 from option_grant g left join departure d on d.person_id = g.person_id
          where g.id = new.grant_id and g.starts_on <= new.exercised_on
            and new.exercised_on <= least(
              g.expires_on, coalesce(d.exercise_until, d.left_on + g.window_days), 'infinity')
            and g.options >= (
              select sum(e.options) from exercise e
              where e.grant_id = new.grant_id and e.exercised_on <= least(
                g.expires_on, coalesce(d.exercise_until, d.left_on + g.window_days), 'infinity')))
        """,
    ),
    db_rules.drop("exercise_fits_grant"),

    // This is today's rule on new exercises. One that a correction has made late still counts
    // toward the grant's size.
    db_rules.on_insert(
      "exercise_is_in_time_and_fits",
      "exercise",
      """
        exists (
          select 1 from option_grant g left join departure d on d.person_id = g.person_id
          where g.id = new.grant_id and g.starts_on <= new.exercised_on
            and new.exercised_on <= least(
              g.expires_on, coalesce(d.exercise_until, d.left_on + g.window_days), 'infinity')
            and g.options >= (select sum(e.options) from exercise e where e.grant_id = new.grant_id))
        """,
    ),
    db_rules.drop("exercise_fits_grant_in_time"),
  ]
}

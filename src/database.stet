// The tables, and how people's accounts are kept.
import server/api_keys_sql
import server/db
import server/db_rules
import server/members
import server/members_sql
import server/session_sql

pub const accounts: members_sql.Accounts = members_sql.Accounts {
  options: members.Options { lifetime: 12h, idle_timeout: 12h },
}

pub type Migrations {}

// At startup the server runs any of these that it hasn't run before. To change a table, add a step
// at the end, and never edit one that has run.
pub Migrations is db.Schema {
  steps = [
    db.app_id("3cb0e9fa97d15fd3"),
    members_sql.create_table,
    session_sql.create_table,
    db.step(
      "create_workstation",
      """
        create type trust as enum ('untrusted', 'limited', 'trusted');
        create table workstation (id bigserial primary key, name text not null unique);
        create table port (
          workstation_id bigint not null references workstation,
          name text not null,
          trust trust not null,
          set_by text not null references st_member,
          set_at timestamptz not null,
          primary key (workstation_id, name))
        """,
    ),
    api_keys_sql.create_table,
    db.step(
      "create_rule",
      """
        create table rule (
          id bigserial primary key,
          trust trust not null,
          class text not null,
          added_by text not null references st_member,
          added_at timestamptz not null default now(),
          removed_by text references st_member,
          removed_at timestamptz,
          check ((removed_by is null) = (removed_at is null)));
        create unique index rule_in_force on rule (trust, class) where removed_at is null
        """,
    ),
    db_rules.on_update(
      "rule_is_only_removed",
      "rule",
      """
        old.removed_at is null and new.trust = old.trust and new.class = old.class
          and new.added_by = old.added_by and new.added_at = old.added_at
        """,
    ),
  ]
}

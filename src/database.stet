// The tables, and how people's accounts are kept.
import server/api_keys_sql
import server/db
import server/members
import server/members_sql
import server/session_sql

pub const accounts: members_sql.Accounts = members_sql.Accounts {
  options: members.Options { lifetime: 12h, idle_timeout: 12h },
}

pub type Migrations {}

// At startup the server runs any of these that it hasn't run before. To change a table, add a step
// at the end, and never edit one that has run.
pub Migrations is db.Schema {
  steps = [
    db.app_id("3cb0e9fa97d15fd3"),
    members_sql.create_table,
    session_sql.create_table,
    db.step(
      "create_workstation",
      """
        create type trust as enum ('untrusted', 'limited', 'trusted');
        create table workstation (id bigserial primary key, name text not null unique);
        create table port (
          workstation_id bigint not null references workstation,
          name text not null,
          trust trust not null,
          set_by text not null references st_member,
          set_at timestamptz not null,
          primary key (workstation_id, name))
        """,
    ),
    api_keys_sql.create_table,
  ]
}

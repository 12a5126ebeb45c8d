// The tables, and how people's accounts are kept.
import server/db
import server/members
import server/members_sql
import server/session_sql

pub const accounts: members_sql.Accounts = members_sql.Accounts {
  options: members.Options { lifetime: 12h, idle_timeout: 12h },
}

pub type Migrations {}

// At startup the server runs any of these that it hasn't run before. To change a table, add a step
// at the end, and never edit one that has run.
pub Migrations is db.Schema {
  steps = [db.app_id("3cb0e9fa97d15fd3"), members_sql.create_table, session_sql.create_table]
}

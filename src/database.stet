// The tables.
import server/api_keys_sql
import server/db
import server/idempotency_sql
import server/members
import server/members_sql
import server/session_sql

pub const accounts: members_sql.Accounts = members_sql.Accounts {
  options: members.Options { lifetime: 24h, idle_timeout: 24h },
}

pub type Migrations {}

// At startup the server runs any of these that it hasn't run before. To change a table, add a step
// at the end, and never edit one that has run.
pub Migrations is db.Schema {
  steps = [
    // Another app has another id, so neither starts on the other's database.
    db.app_id("cd127f17ad611526"),
    idempotency_sql.create_table,
    members_sql.create_table,
    session_sql.create_table,
    api_keys_sql.create_table,
    db.step(
      "create_host",
      "create table host (name text primary key, created_at timestamptz not null default now())",
    ),
  ]
}

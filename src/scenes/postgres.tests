// How the scenes reach the database behind the server's back, to read it, change it or trouble it.
import sql
import server/db
import server/scenarios { set_peer, wait }
import server/test_db

// ## Reading and writing

pub fn count_tasks_at(stage: Str) -> Int {
  test_db.rows("select id from task where stage = {stage}").size
}

// Sends the statements in one transaction, as someone in psql might.
pub fn is_saved(statements: [Sql]) -> Bool {
  with db.Pool = db.new_pool(), db.Db = test_db.of_scene() {
    db.transaction(tx => {
      for statement in statements { tx.execute(db.unchecked(statement)) }
    }) catch _ {
      return false
    }
  }

  true
}

// Changes rows with the database's rules turned off, as a bad restore might.
pub fn force(statement: Sql) {
  expect is_saved([
    "alter table task disable trigger user",
    statement,
    "alter table task enable trigger user",
  ])
}

pub fn move_to(stage: Str, number: Int) -> Sql {
  "update task set stage = {stage}, change_count = {number}"
}

// Adds healthy tasks named "PREFIX 1" and so on. The nth is due at `due` plus n times `gap`.
pub fn add_tasks(
  host: Str,
  prefix: Str,
  count: Int,
  due: Moment,
  gap: Duration = 0s,
  interval_seconds: Int = 600,
  stage_seconds: Int? = none,
) {
  expect is_saved([
    """
      insert into task (host, name, sequence, interval_seconds, stage_seconds, deadline)
      select {host}, {prefix}::text || ' ' || n, 1, {interval_seconds}, {stage_seconds}::int8,
        {due}::timestamptz + n * {gap}::interval
      from generate_series(1, {count}::int) n
      """,
  ])
}

// ## Locks and outages

// Leaves a transaction open for as long as `scene` runs, as someone in psql might.
pub fn while_holding(statement: Sql, scene: fn()) {
  var database = test_db.of_scene()
  database.idle_transaction_timeout = none
  with db.Pool = db.new_pool(), db.Db = database {
    db.transaction_no_retry(tx => {
      _ = tx.execute_and_count(db.unchecked(statement))
      scene()
      tx.rollback()
    })
  }
}

// The ways to hold the tasks whose names begin with "held ".
pub type Hold = share_locked | locked | edited

pub table holding(hold: Hold) -> Sql {
  :share_locked => "select id from task where name like 'held %' for share"
  :locked       => "select id from task where name like 'held %' for update"
  :edited       => "update task set sequence = sequence where name like 'held %'"
}

// Locks on the other rows that a checkpoint needs.
pub table RowLock | statement: Sql {
  key_locked      | "select id from st_key for update"
  key_shared      | "select id from st_key for share"
  key_edited      | "update st_key set name = 'renamed'"
  key_deleted     | "delete from st_key"
  host_locked     | "select name from host for update"
}

// Has the database give `response` for `time`, and then work again.
pub fn interrupt(response: scenarios.PeerResponse, time: Duration) {
  set_peer("sql", response, optional: true)
  wait(time)
  set_peer("sql", :ok)
}

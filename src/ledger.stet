// Tasks as they're stored. Every change to one is made here, with its row locked.
import sql { Row }
import server/db { Tx }
import server/db_group
import server/row
import server/row_ids
import server/tables
import ./escalation { Checkpoint, Event, Task }

pub type Tasks {}

Tasks is tables.Shared {
  name = "task"
  fixed = ["host", "name"]
}

pub Tasks is row_ids.Table {
  Key = Int
  fn column() -> row_ids.Column { Tasks.whole().ids_in("id") }
}

pub fn tasks() -> sql.Rows<Tasks> { Tasks.rows().read_only() }

// A task whose row this transaction has locked.
data Locked is Row { id: Int, task: Task }

pub data Reported { id: Int, is_accepted: Bool, task: Task }

// A task comes into being with its first checkpoint.
pub fn report(edit tx: Tx, host: Str, name: Str, checkpoint: Checkpoint) -> Reported {
  locked = lock_or_add(edit tx, host, name)
  task = apply(edit tx, locked, :checkpoint(checkpoint), database_time(edit tx))
  Reported { id: locked.id, is_accepted: locked.task.accepts(checkpoint), task }
}

fn lock_or_add(edit tx: Tx, host: Str, name: Str) -> Locked {
  lock: sql.Statement<Locked> =
    "select * from {Tasks.rows()} where host = {host} and name = {name} for update"
  if tx.one<Locked>(lock) is some(locked) { return locked }

  // If another request is adding the same task, this waits for it.
  tx.execute(
    "insert into {Tasks.rows()} (host, name) values ({host}, {name}) on conflict (host, name) do nothing"
  )
  row.required(tx.one<Locked>(lock))
}

// Deadlines go by the database's clock, which all copies of the server share.
fn database_time(edit tx: Tx) -> Moment { row.required(tx.one<Moment>("select clock_timestamp()")) }

fn task_table(edit task: Task, edit stored: db_group.Tables) {
  stored.required_row("task (id)", edit task)
}

fn apply(edit tx: Tx, locked: Locked, event: Event, now: Moment) -> Task {
  key = db_group.key(["{locked.id}"])
  (_, saved) = db_group.update(edit tx, key, Task {}, task_table, Task.is_valid, task => {
    task = escalation.step(task, event, now).task
  })

  saved
}

// Tasks and their histories, as they're stored. Every change to them is made here, with the task's
// row locked.
import error
import sql { Row }
import server/db { Tx }
import server/db_group
import server/jobs_sql
import server/row
import server/row_ids
import server/tables
import ./escalation { Change, Checkpoint, Event, Task }

// ## Reading

pub type Tasks {}

Tasks is tables.Shared {
  name = "task"
  fixed = ["host", "name"]
}

pub Tasks is row_ids.Table {
  Key = Int
  fn column() -> row_ids.Column { Tasks.whole().ids_in("id") }
}

pub type Changes {}
Changes is tables.Shared { name = "stage_change" }

pub fn tasks() -> sql.Rows<Tasks> { Tasks.rows().read_only() }

pub fn history_of(id: Int) -> sql.Rows<Changes> {
  Changes.rows().where("task_id = {id}").read_only()
}

// ## What can happen to a task

pub data Reported { id: Int, is_accepted: Bool, task: Task }

// A task comes into being with its first checkpoint.
pub fn report(edit tx: Tx, host: Str, name: Str, checkpoint: Checkpoint) -> Reported {
  var locked = lock_or_add(edit tx, host, name)
  is_accepted = locked.head.task.accepts(checkpoint)
  handle(edit tx, edit locked, :checkpoint(checkpoint))
  Reported { id: locked.id, is_accepted, task: locked.head.task }
}

pub fn clear(edit tx: Tx, id: Int, operator_id: Str) {
  var locked = lock(edit tx, id)
  handle(edit tx, edit locked, :clear(operator_id))
}

// Escalates each task whose deadline passes, until the server stops.
pub fn watch_deadlines() {
  jobs_sql.times(Tasks.whole(), "deadline", key: "id").when_due(check_deadline)
}

fn check_deadline(_: Text, edit tx: Tx, id: Str) {
  var locked = lock(edit tx, id.to_int() else panic("a task's id is an integer"))
  handle(edit tx, edit locked, :deadline_check)
}

// ## Locking

// The part of a task's row that changes. Its history is numbered from 1 to `change_count`.
data Head is Row { task: Task = Task {}, change_count: Size = 0 }

// A task whose row this transaction has locked.
data Locked is Row { id: Int, host: Text, name: Text, head: Head }

fn lock(edit tx: Tx, id: Int) -> Locked {
  error.found(tx.find_for_update<Locked>(Tasks.rows(), id))
}

fn lock_or_add(edit tx: Tx, host: Str, name: Str) -> Locked {
  by_name: sql.Statement<Locked> =
    "select * from {Tasks.rows()} where host = {host} and name = {name} for update"
  if tx.one<Locked>(by_name) is some(locked) { return locked }

  // If another request is adding the same task, this waits for it.
  tx.execute(
    "insert into {Tasks.rows()} (host, name) values ({host}, {name}) on conflict (host, name) do nothing"
  )
  row.required(tx.one<Locked>(by_name))
}

// ## Saving

fn handle(edit tx: Tx, edit locked: Locked, event: Event) {
  // All copies of the server share the database's clock. It's read once the lock is held, so that a
  // history's times are in order.
  now = row.required(tx.one<Moment>("select clock_timestamp()"))

  // A deadline has been missed even if a checkpoint or a clear gets here before the job does.
  if event is not :deadline_check and locked.head.task.is_overdue(now) {
    save(edit tx, edit locked, :deadline_check, now)
  }

  save(edit tx, edit locked, event, now)
}

// A task with the end of its history: the latest entry, and the place for the next. A history has
// no limit, so loading all of it would make a troubled task slower at every checkpoint.
data Recent { head: Head = Head {}, latest: Change? = none, next: Change? = none }

fn Recent.is_consistent(self) -> Bool {
  @next is none
    and (@latest is none) == (@head.change_count == 0)
    and @head.task.stage == (@latest?.to_stage else :healthy)
}

fn Recent.record(edit self, event: Event, now: Moment) {
  // What's saved is just what the rules give, and the entries that were there stay as they are.
  spec outcome = escalation.step((old @head).task, event, now)
  claim succeeds == (old self).is_consistent()
  claim if succeeds {
    @head.task == outcome.task
      and @next == outcome.change
      and @latest == old @latest
      and @head.change_count == (old @head).change_count + if @next is none { 0 } else { 1 }
  }

  if not @is_consistent() { fail error.other("a task's stage doesn't match its history") }
  escalation.Outcome { task, change } = escalation.step(@head.task, event, now)
  @head.task = task
  if change is not none { @head.change_count += 1 }
  @next = change
}

fn head_table(edit head: Head, edit stored: db_group.Tables) {
  stored.required_row("task (id)", edit head)
}

fn change_table(edit change: Change?, edit stored: db_group.Tables) {
  stored.row("stage_change (task_id, number)", edit change)
  stored.lock_by(["task_id"])
}

fn save(edit tx: Tx, edit locked: Locked, event: Event, now: Moment) {
  (id, count) = (locked.id, locked.head.change_count)
  (_, saved) = db_group.update_several(
    edit tx,
    Recent {},
    (recent, groups) => {
      groups.add(db_group.key(["{id}"]), edit recent.head, head_table, head => head.task.is_valid())
      groups.add(db_group.key(["{id}", "{count}"]), edit recent.latest, change_table, _ => true)
      groups.add(db_group.key(["{id}", "{count + 1}"]), edit recent.next, change_table, _ => true)
    },
    recent => recent.record(event, now),
  )
  locked.head = saved.head

  if saved.next is some(change) {
    tx.log_after_commit(
      "task {id} ({locked.name} on {locked.host}) is now at {change.to_stage}: {change.cause}"
    )
  }
}

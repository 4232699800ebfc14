// Tasks with their histories and runs, as they're stored. Every change to them is made here, with
// the task's row locked.
import backoff
import error
import logging
import sql { Row }
import server/auth
import server/db { Tx }
import server/db_group
import server/http
import server/marks
import server/owned
import server/row
import server/row_ids
import server/tables
import ./escalation { Change, Checkpoint, Event, Handled, PastRun, Task }
import ./trouble { Clearance }

// ## Reading

pub type Tasks {}

Tasks is tables.Shared {
  name = "task"
  fixed = ["host", "name"]
}

pub Tasks is row_ids.Table {
  Key = Int
  fn column() -> row_ids.Column { Tasks.whole().ids_in("id") }
}

pub type Changes {}
Changes is tables.Shared { name = "stage_change" }

pub type PastRuns {}
PastRuns is tables.Shared { name = "past_run" }

pub fn tasks() -> sql.Rows<Tasks> { Tasks.rows().read_only() }

pub fn changes() -> sql.Rows<Changes> { Changes.rows().read_only() }

pub fn history_of(id: Int) -> sql.Rows<Changes> { changes().where("task_id = {id}") }

pub fn past_runs_of(id: Int) -> sql.Rows<PastRuns> {
  PastRuns.rows().where("task_id = {id}").read_only()
}

// So that the catch-up job can have hosts take turns, a task's owner is its host.
pub type HostKind {}
pub HostKind is auth.TenantKind { name = "host" }
pub type Host = owned.TenantOf<HostKind>

pub type TasksByHost {}

TasksByHost is tables.OfSecondOwner {
  Table = Tasks
  Owner = HostKind
  owner_column = "host"
}

pub fn due_by_host(condition: sql.Where<TasksByHost>) -> owned.Due<TasksByHost, HostKind> {
  TasksByHost.whole(Tasks.whole()).due_when(condition)
}

// ## What can happen to a task
// Each of these fails with `task_busy` if the task is held, so a request calls it inside
// `when_free`.

pub data Reported { id: Int, is_accepted: Bool, task: Task }

// A task comes into being with the first checkpoint under a name that's free.
pub fn report(
  edit tx: Tx,
  host: Str,
  name: Str,
  checkpoint: Checkpoint,
  clearance: Clearance,
) -> Reported {
  claim before save(_, locked, event) {
    event == :checkpoint(checkpoint) and lock_or_add(host: host, name: name) returned locked
  }

  claim if succeeds and save.calls.size > 0 {
    save.calls.size == 1 and any save(_, locked, _) returned handled {
      result == Reported { id: locked.id, is_accepted: handled.is_accepted, task: handled.task }
    }
  }

  // The rules are only skipped while the checks are paused, for a checkpoint that they'd ignore.
  claim if succeeds and save.calls.size == 0 {
    Clearance.is_paused(clearance, _) returned true
      and any lock_or_add(_, on, named) returned locked {
        on == host
          and named == name
          and not locked.head.task.accepts(checkpoint)
          and result == Reported { id: locked.id, is_accepted: false, task: locked.head.task }
      }
  }

  locked = lock_or_add(edit tx, host, name)

  // An ignored checkpoint is just a deadline check, so it's paused with the others. Otherwise one
  // that's sent again after an outage would count a miss, and the task's next could count another.
  if not locked.head.task.accepts(checkpoint) and clearance.is_paused(Clock.monotonic()) {
    return Reported { id: locked.id, is_accepted: false, task: locked.head.task }
  }

  handled = save(edit tx, locked, :checkpoint(checkpoint))
  Reported { id: locked.id, is_accepted: handled.is_accepted, task: handled.task }
}

pub fn clear(edit tx: Tx, id: Int, operator_id: Str) {
  claim before save(_, locked, event) {
    event is :clear(by) and by == operator_id and lock(id: id) returned locked
  }

  claim before save(_, locked, _) { locked.head.task.retired_at is none }
  claim if succeeds { save returned _ }

  locked = lock(edit tx, id)
  if locked.head.task.is_retired() {
    fail error.conflict("That task has been retired.", code: "task_retired")
  }

  _ = save(edit tx, locked, :clear(operator_id))
}

pub fn retire(edit tx: Tx, id: Int, operator_id: Str) {
  claim before save(_, locked, event) {
    event is :retire(by) and by == operator_id and lock(id: id) returned locked
  }

  claim if succeeds { save returned _ }

  locked = lock(edit tx, id)
  _ = save(edit tx, locked, :retire(operator_id))
}

pub fn check_deadline(edit tx: Tx, id: Int) {
  claim before save(_, locked, event) { event is :deadline_check and lock(id: id) returned locked }
  claim if succeeds { save returned _ }

  locked = lock(edit tx, id)
  _ = save(edit tx, locked, :deadline_check)
}

// ## What can happen to a batch of tasks

// The ids of the tasks that a batch took, how many got the new deadline, and which were stuck.
pub data PostponedBatch { taken: Set<Int>, postponed: Int = 0, stuck: List<Int> = [] }

// Takes the most urgent of these tasks that nobody else holds.
pub fn postpone_batch(edit tx: Tx, ids: [Int], until: Moment) -> PostponedBatch {
  claim before save_each(_, locked, event) {
    event == :postpone(until) and lock_batch_among(ids: ids) returned locked
  }

  locked = lock_batch_among(edit tx, ids)
  var batch = PostponedBatch { taken: Set.of(locked.map(it => it.id)) }
  for i, saved in save_each(edit tx, locked, :postpone(until)) {
    match saved {
      :done(handled) => if handled.task.deadline == until
          and locked[i].head.task.deadline != until {
        batch.postponed += 1
      }
      :stuck => batch.stuck.push(locked[i].id)
    }
  }

  batch
}

pub data CheckedBatch { is_full: Bool, failed: List<Int> = [] }

// Checks the earliest deadlines up to `heard_until`, except those of held or `skipped` tasks.
pub fn check_batch(edit tx: Tx, heard_until: Moment, skipped: [Int]) -> CheckedBatch {
  claim before save_each(_, locked, event) {
    event is :deadline_check and lock_batch returned locked
  }

  claim if succeeds {
    any lock_batch returned locked { save_each returned _ or result.failed.size == locked.size }
  }

  locked = lock_batch(
    edit tx,
    Tasks.rows()
      .where("deadline <= {heard_until} and id not in (select unnest({skipped}::int8[]))"),
  )
  var checked = CheckedBatch { is_full: locked.size == batch_size }
  if locked.is_empty() { return checked }
  results = tx.savepoint(same => save_each(edit same, locked, :deadline_check)) catch e {
    checked.failed = locked.map(it => it.id)
    logging.error("the deadlines of tasks {checked.failed} couldn't be checked: {e}")
    return checked
  }

  for i, saved in results {
    if saved is :stuck {
      logging.error("a deadline couldn't be checked: {task_stuck(locked[i].id)}")
      checked.failed.push(locked[i].id)
    }
  }

  checked
}

// ## Locking

// The part of a task's row that changes. Its history is numbered from 1 to `change_count`.
data Head is Row { task: Task = Task {}, change_count: Size = 0 }

// A task whose row this transaction has locked.
data Locked is Row { id: Int, host: Text, name: Text, head: Head }

// A request keeps trying a task that someone else holds, for about five seconds in all.
const max_attempts = 18
const first_delay = 10ms
const max_delay = 500ms

pub fn retries_while_held() -> backoff.Backoff {
  backoff.Backoff(max_attempts, first_delay, max_delay)
}

// Runs `change` in a transaction, and again while it finds its task held. If the task stays held,
// this fails with 503.
pub fn when_free<R>(change: marks.Change<Tx, R>) -> R {
  backoff.retry(
    () => db.transaction(change),
    should_retry: e => e.code == "task_busy",
    max_attempts,
    first_delay,
    max_delay,
  )
}

// For the routes that call it. With a time limit of their own, their requests don't take up the
// server's 512 ordinary slots while they wait.
pub const may_wait: http.Options = http.Options { time_limit: 30s }

pub fn task_busy() -> error.Error {
  error.unavailable("a task's row is locked", code: "task_busy")
}

// Returns none if there's no such task. It never waits for the lock, since that would keep one of
// the server's few connections, and other tasks' checkpoints would queue until they were late.
fn try_lock(edit tx: Tx, task: sql.Writable<Tasks, sql.Everyone>) -> Locked? {
  if tx.one<Locked>("select * from {task} for update skip locked") is some(locked) { return locked }
  if tx.one<Int>("select id from {task}") is not none { fail task_busy() }
  none
}

fn lock(edit tx: Tx, id: Int) -> Locked {
  error.found(try_lock(edit tx, Tasks.rows().where("id = {id}")))
}

// Tasks in one transaction. More would keep their checkpoints waiting for longer.
pub const batch_size = 100

// Locks a batch of those tasks that nobody else holds, earliest deadline first.
fn lock_batch(edit tx: Tx, among: sql.Writable<Tasks, sql.Everyone>) -> List<Locked> {
  tx.all<Locked>(
    "select * from {among} order by deadline, id limit {batch_size} for update skip locked"
  )
}

fn lock_batch_among(edit tx: Tx, ids: [Int]) -> List<Locked> {
  lock_batch(edit tx, Tasks.rows().where("id = any({ids})"))
}

fn lock_or_add(edit tx: Tx, host: Str, name: Str) -> Locked {
  by_name = Tasks.rows().where("host = {host} and name = {name} and retired_at is null")
  if try_lock(edit tx, by_name) is some(locked) { return locked }

  // If another request is adding the same task, this waits for it.
  tx.execute("""
    insert into {Tasks.rows()} (host, name) values ({host}, {name})
    on conflict (host, name) where retired_at is null do nothing
    """)

  // That request's task may have been retired already. The next try then adds a new one.
  try_lock(edit tx, by_name) else fail task_busy()
}

// ## Saving

// A task with the end of its history: the latest entry, and the places for the next two. A history
// has no limit, so loading all of it would make a troubled task slower at every checkpoint.
data Recent {
  head: Head = Head {},
  latest: Change? = none,
  first: Change? = none,
  second: Change? = none,
  past_run: PastRun? = none,  // the place for its run's record, if a higher run may begin
}

fn Recent.is_consistent(self) -> Bool {
  @first is none
    and @second is none
    and (@latest is none) == (@head.change_count == 0)
    and @head.task.stage == (@latest?.to_stage else :healthy)
}

// A task is stuck if its stage doesn't match its history. It's then left as it is.
type Saved = done(Handled) | stuck

pub fn task_stuck(id: Int) -> error.Error {
  error.other("task {id}'s stage doesn't match its history")
}

fn Recent.record(edit self, event: Event, now: Moment) -> Saved {
  claim (result is :stuck) == not (old self).is_consistent()
  claim if result is :stuck { self == old self }

  // What's saved and what's returned are both just what the rules give. The new entries are in
  // order with no gap, and those that were there stay as they are.
  claim if result is :done(handled) {
    handled == escalation.handle((old @head).task, event, now)
      and @head.task == handled.task
      and @past_run == handled.past_run
      and listed(@first) + listed(@second) == listed(handled.miss) + listed(handled.recovery)
      and (@first is not none or @second is none)
      and @latest == old @latest
      and @head.change_count
        == (old @head).change_count + listed(@first).size + listed(@second).size
  }

  // The history ends at the task's stage.
  claim if result is :done(_) {
    @head.task.stage == ((@second else @first else @latest)?.to_stage else :healthy)
  }

  if not @is_consistent() { return :stuck }
  handled = escalation.handle(@head.task, event, now)
  @head.task = handled.task
  @past_run = handled.past_run
  if handled.miss is some(miss) { @add_entry(miss) }
  if handled.recovery is some(recovery) { @add_entry(recovery) }
  :done(handled)
}

fn Recent.add_entry(edit self, change: Change) {
  if @first is none { @first = change } else { @second = change }
  @head.change_count += 1
}

spec fn listed(entry: Change?) -> [Change] {
  if entry is some(change) { [change] } else { [] }
}

fn head_table(edit head: Head, edit stored: db_group.Tables) {
  stored.required_row("task (id)", edit head)
}

fn change_table(edit change: Change?, edit stored: db_group.Tables) {
  stored.row("stage_change (task_id, number)", edit change)
  stored.lock_by(["task_id"])
}

fn past_run_table(edit past_run: PastRun?, edit stored: db_group.Tables) {
  stored.row("past_run (task_id, run)", edit past_run)
  stored.lock_by(["task_id"])
}

fn Recent.add_groups(
  edit self,
  edit groups: db_group.Groups,
  locked: Locked,
  event: Event,
  now: Moment,
) {
  (id, count, run) = (locked.id, locked.head.change_count, locked.head.task.run)
  groups.add(db_group.key(["{id}"]), edit @head, head_table, head => head.task.is_valid())
  groups.add(db_group.key(["{id}", "{count}"]), edit @latest, change_table, _ => true)
  groups.add(db_group.key(["{id}", "{count + 1}"]), edit @first, change_table, _ => true)

  // Only a late request can add two entries, so no other event pays to read the second place.
  // The same goes for a higher run, and the place for the last one's record.
  if event is not :deadline_check and locked.head.task.is_overdue(now) {
    groups.add(db_group.key(["{id}", "{count + 2}"]), edit @second, change_table, _ => true)
  }

  if event is :checkpoint(checkpoint) and checkpoint.run > run {
    groups.add(db_group.key(["{id}", "{run}"]), edit @past_run, past_run_table, _ => true)
  }
}

// Applies the rules to each task, and stores what they decide.
fn save_each(edit tx: Tx, all_locked: [Locked], event: Event) -> List<Saved> {
  claim before Recent.record(_, recorded, at) {
    recorded == event and last Tx.one<Moment> returned some(at)
  }

  // All copies of the server share the database's clock. It's read once the locks are held, so that
  // a history's times are in order.
  now = row.required(tx.one<Moment>("select clock_timestamp()"))
  results = db_group.update_each(
    edit tx,
    all_locked,
    Recent {},
    (recent, groups, locked) => recent.add_groups(edit groups, locked, event, now),
    (recent, _) => {
      // The library stores what this leaves, and reads it back to check. The proofs stop there.
      claim if result is :done(handled) {
        handled == escalation.handle((old recent).head.task, event, now)
          and recent.head.task == handled.task
          and recent.past_run == handled.past_run
      } else {
        recent == old recent and not recent.is_consistent()
      }

      recent.record(event, now)
    },
  )

  for i, saved in results {
    if saved is :done(handled) { log_changes(edit tx, all_locked[i], handled) }
  }

  results
}

// For a request or a check that's about one task, and so can't go on if that one is stuck.
fn save(edit tx: Tx, locked: Locked, event: Event) -> Handled {
  claim before Recent.record(_, recorded, at) {
    recorded == event and last Tx.one<Moment> returned some(at)
  }

  claim if succeeds { last Recent.record returned :done(result) }

  :done(handled) = save_each(edit tx, [locked], event)[0] else fail task_stuck(locked.id)
  handled
}

fn log_changes(edit tx: Tx, locked: Locked, handled: Handled) {
  for entry in [handled.miss, handled.recovery] {
    change = entry else continue
    tx.log_after_commit(
      "task {locked.id} ({locked.name} on {locked.host}) is now at {change.to_stage}: {change.cause}"
    )
  }
}

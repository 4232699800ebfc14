// Notices trouble with the database, during which a task may be reporting without being heard.
//
// Each copy of the server takes a `Look` twice a second, and records it in its one `Clearance`.
// That lets the deadline checks go only as far as the latest look that was clear, so they stop as
// trouble begins, and not once it has been noticed.
//
// Nothing here counts slow or failed requests, or a host could get the checks paused by sending
// them.
import logging
import sql { Row }
import tasks
import server/db { Db }
import ./health

const look_interval = 500ms

// It's trouble if a look takes longer than this, or if a lock that was waited for lasts as long.
const patience = 2s

// How long the checks stay paused after trouble. A checkpoint may wait on a silent connection for
// all of its 30 seconds, here or on another copy, and then has to be sent again.
const settling_time = 45s

// ## How far the deadline checks may go

pub type Clearance {
  clear_at: MonotonicTime = MonotonicTime.distant_past(),  // the latest look that was clear
  database_time: Moment = Moment.epoch(),                  // at that look
  troubled_at: MonotonicTime = MonotonicTime.distant_past(),
}

// The checks are paused for a while after trouble, and whenever the latest clear look is too old.
pub fn Clearance.is_paused(self, now: MonotonicTime) -> Bool {
  now - @troubled_at < settling_time or now - @clear_at > look_interval + patience
}

// Returns the time up to which hosts could be heard, by the database's clock, or none if the checks
// are paused.
fn Clearance.heard_until(self, now: MonotonicTime) -> Moment? {
  claim (result is none) == @is_paused(now)

  if @is_paused(now) { none } else { @database_time }
}

fn Clearance.get(self) -> Clearance { self }
fn Clearance.set(edit self, latest: Clearance) { self = latest }

pub locked port OfCopy = Clearance { get, set }
default OfCopy = Clearance {}

pub fn clearance() -> Clearance { OfCopy.get() }

pub fn heard_until() -> Moment? { clearance().heard_until(Clock.monotonic()) }

// ## Looking at the database

pub type Look = saw(Snapshot) | read_only | no_answer

// Transactions go by Postgres's virtual ids.
pub data Snapshot is Row {
  database_time: Moment,
  blocking: List<Text> = [],  // the transactions that any copy of the server is waiting for
  open: List<Text> = [],
}

// A wait for a task's row is left out, since only `deadlines.catch_up_by_host` waits for one, and
// that holds up no checkpoint. A commit that waits for a standby blocks itself. A database that
// can't be written to gives no row.
//
// A prepared transaction has no process. Its `pid` is null in pg_locks but 0 in `pg_blocking_pids`,
// so without the `coalesce` its locks would never count.
fn what_is_blocking() -> sql.Statement<Snapshot> {
  """
    with locks as (select * from pg_locks),
    ours as (select * from pg_stat_activity where datname = current_database() and usename = session_user),
    blockers as (
      select unnest(pg_blocking_pids(pid)) as pid from locks join ours using (pid)
      where not granted
        and pid not in (select pid from locks where locktype = 'tuple' and relation = to_regclass('task'))
      union select pid from ours where wait_event = 'SyncRep')
    select now() as database_time,
      array(select distinct virtualtransaction from locks where coalesce(pid, 0) in (select pid from blockers)) as blocking,
      array(select distinct virtualtransaction from locks) as open
    where not pg_is_in_recovery() and current_setting('default_transaction_read_only') = 'off'
    """
}

fn take_look() -> Look {
  found = tasks.limit_waits(patience, () => db.one<Snapshot>(what_is_blocking())) catch _ {
    return :no_answer
  }

  if found is some(snapshot) { :saw(snapshot) } else { :read_only }
}

// ## What a look means

// On a busy server, someone is nearly always waiting for a moment. So a look that finds
// transactions blocking is pending, and counts as clear once they've all ended.
pub data PendingLook { snapshot: Snapshot, at: MonotonicTime }

fn Clearance.record(edit self, edit pending: PendingLook?, look: Look, now: MonotonicTime) {
  :saw(snapshot) = look else {
    @troubled_at = now
    return
  }

  if pending is some(earlier) {
    if not earlier.snapshot.blocking.any(it => snapshot.open.has(it)) {
      @mark_clear(earlier.snapshot, earlier.at)
    } else if now - earlier.at < patience {
      return
    } else {
      @troubled_at = now
    }
  }

  if snapshot.blocking.is_empty() {
    @mark_clear(snapshot, now)
    pending = none
  } else {
    pending = PendingLook { snapshot, at: now }
  }
}

fn Clearance.mark_clear(edit self, snapshot: Snapshot, at: MonotonicTime) {
  @clear_at = at
  @database_time = snapshot.database_time
}

// ## Looking twice a second

const look_ended = tasks.Notify.new()

// Returns false if the server is stopping.
pub fn wait_for_look() -> Bool { look_ended.wait() is :woke }

// A copy only takes one look at a time, so nothing else sets its clearance meanwhile.
fn look_and_record(edit pending: PendingLook?) -> Look {
  look = take_look()
  if look is not :saw(_) { health.note_database_lost() }
  var updated = clearance()
  updated.record(edit pending, look, Clock.monotonic())
  OfCopy.set(updated)
  look_ended.wake_all()
  look
}

pub fn look_once() {
  var pending: PendingLook? = none
  _ = look_and_record(edit pending)
}

// This has a connection of its own, so that a queue for the others isn't taken for trouble. A pool
// would keep a read-only connection, so it's then replaced. Otherwise it has to be kept, since it
// remembers which of the address's servers didn't answer.
pub fn keep_looking(database: db.Database) {
  var pending: PendingLook? = none, was_paused = false
  loop {
    with db.Pool = db.new_pool(), Db = database {
      loop {
        look = look_and_record(edit pending)
        is_paused = clearance().is_paused(Clock.monotonic())
        if is_paused != was_paused { log_change(is_paused) }
        was_paused = is_paused
        if tasks.sleep(look_interval) is not :woke { return }
        if look is :read_only { break }
      }
    }
  }
}

fn log_change(is_paused: Bool) {
  if is_paused {
    logging.warn("deadline checks are paused, because of trouble with the database")
  } else {
    logging.info("deadline checks have resumed")
  }
}

// ## What's proved
// The times here are the ones in README.md, and not the constants above.

spec fn Clearance.after(self, pending: PendingLook?, look: Look, now: MonotonicTime) -> Clearance {
  var updated = self, still_pending = pending
  updated.record(edit still_pending, look, now)
  updated
}

// Trouble is a look that fails, or a lock that was waited for and is still held two seconds later.
// No other look begins a pause, or changes when one ends.
pub proof fn trouble_is_noticed(
  current: Clearance,
  pending: PendingLook?,
  look: Look,
  now: MonotonicTime,
) {
  spec is_trouble = if look is :saw(snapshot) {
    pending is some(earlier)
      and now - earlier.at >= 2s
      and earlier.snapshot.blocking.any(it => snapshot.open.has(it))
  } else {
    true
  }

  claim current.after(pending, look, now).troubled_at
    == if is_trouble { now } else { current.troubled_at }
}

// The checks stay paused for 45 seconds, and then the first look that finds nobody waiting ends
// that.
pub proof fn pause_lasts_45_seconds(current: Clearance, snapshot: Snapshot, now: MonotonicTime) {
  spec is_settled = now - current.troubled_at >= 45s
  claim if not is_settled { current.is_paused(now) }
  claim if is_settled and snapshot.blocking.is_empty() {
    current.after(none, :saw(snapshot), now).heard_until(now) == snapshot.database_time
  }
}

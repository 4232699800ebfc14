// Notices trouble with the database, during which a task may be reporting without being heard.
//
// Each copy of the server takes a look twice a second. The deadline checks only go as far as the
// latest look that was clear, so they stop as trouble begins, and not once it has been noticed.
// Nothing here counts slow or failed requests, or a host could get the checks paused by sending
// them.
import logging
import sql { Row }
import tasks
import server/db { Db }
import ./health

const look_interval = 500ms

// It's trouble if a look takes longer than this, or if a lock that was waited for lasts as long.
const patience = 2s

// How long the checks stay paused after trouble. A checkpoint may wait on a silent connection for
// all of its 30 seconds, here or on another copy, and then has to be sent again.
const settling_time = 45s

// ## What this copy knows

pub type Outlook {
  clear_at: MonotonicTime = MonotonicTime.distant_past(),  // the latest look that was clear
  database_time: Moment = Moment.epoch(),                  // at that look
  troubled_at: MonotonicTime = MonotonicTime.distant_past(),
}

// Returns the time up to which hosts could be heard, by the database's clock, or none if the
// deadline checks are paused.
pub fn Outlook.heard_until(self, now: MonotonicTime) -> Moment? {
  if now - @troubled_at < settling_time or now - @clear_at > look_interval + patience {
    return none
  }

  @database_time
}

fn Outlook.get(self) -> Outlook { self }
fn Outlook.set(edit self, latest: Outlook) { self = latest }

pub locked port Latest = Outlook { get, set }
default Latest = Outlook {}

pub fn outlook() -> Outlook { Latest.get() }

pub fn heard_until() -> Moment? { outlook().heard_until(Clock.monotonic()) }

const looked = tasks.Notify.new()

// Returns false if the server is stopping.
pub fn wait_for_look() -> Bool { looked.wait() is :woke }

// ## Looking

// What one look finds. Transactions go by Postgres's virtual ids.
pub data Sight is Row {
  database_time: Moment,
  blocking: List<Text> = [],  // the transactions that any copy of the server is waiting for
  open: List<Text> = [],
}

// A wait for a task's row is left out, since only `deadlines.catch_up_by_host` waits for one, and
// that holds up no checkpoint. A commit that waits for a standby blocks itself. A database that
// can't be written to gives no row.
fn what_is_blocking() -> sql.Statement<Sight> {
  """
    with locks as (select * from pg_locks),
    ours as (select * from pg_stat_activity where datname = current_database() and usename = session_user),
    blockers as (
      select unnest(pg_blocking_pids(pid)) as pid from locks join ours using (pid)
      where not granted
        and pid not in (select pid from locks where locktype = 'tuple' and relation = to_regclass('task'))
      union select pid from ours where wait_event = 'SyncRep')
    select now() as database_time,
      array(select distinct virtualtransaction from locks where coalesce(pid, 0) in (select pid from blockers)) as blocking,
      array(select distinct virtualtransaction from locks) as open
    where not pg_is_in_recovery() and current_setting('default_transaction_read_only') = 'off'
    """
}

// On a busy server, someone is nearly always waiting for a moment. So a look that finds
// transactions blocking is pending, and counts as clear once they've all ended.
pub type Lookout {
  outlook: Outlook,
  pending: (Sight, MonotonicTime)? = none,
  was_paused: Bool = false,
}

// `seen` is none if the look failed.
fn Lookout.record(edit self, seen: Sight?, now: MonotonicTime) {
  sight = seen else {
    @outlook.troubled_at = now
    return
  }

  if @pending is some((earlier, at)) {
    if not earlier.blocking.any(it => sight.open.has(it)) {
      @outlook.mark_clear(earlier, at)
    } else if now - at < patience {
      return
    } else {
      @outlook.troubled_at = now
    }
  }

  if sight.blocking.is_empty() {
    @outlook.mark_clear(sight, now)
    @pending = none
  } else {
    @pending = (sight, now)
  }
}

fn Outlook.mark_clear(edit self, sight: Sight, at: MonotonicTime) {
  @clear_at = at
  @database_time = sight.database_time
}

type Reached = usable | read_only | nothing

fn Lookout.look(edit self) -> Reached {
  (seen, reached) = try_to_see()
  if seen is none { health.note_database_lost() }
  @record(seen, Clock.monotonic())
  Latest.set(@outlook)
  looked.wake_all()
  reached
}

fn try_to_see() -> (Sight?, Reached) {
  seen = tasks.limit_waits(patience, () => db.one<Sight>(what_is_blocking())) catch _ {
    return (none, :nothing)
  }

  if seen is none { (none, :read_only) } else { (seen, :usable) }
}

fn Lookout.log_any_change(edit self) {
  is_paused = heard_until() is none
  if is_paused and not @was_paused {
    logging.warn("deadline checks are paused, because of trouble with the database")
  } else if @was_paused and not is_paused {
    logging.info("deadline checks have resumed")
  }

  @was_paused = is_paused
}

pub fn look_once() {
  var lookout = Lookout { outlook: outlook() }
  _ = lookout.look()
}

// This has a connection of its own, so that a queue for the others isn't taken for trouble. A pool
// would keep a read-only connection, so it's then replaced. Otherwise it has to be kept, since it
// remembers which of the address's servers didn't answer.
pub fn keep_looking(database: db.Database) {
  var lookout = Lookout { outlook: outlook() }
  loop {
    with db.Pool = db.new_pool(), Db = database {
      loop {
        reached = lookout.look()
        lookout.log_any_change()
        if tasks.sleep(look_interval) is not :woke { return }
        if reached == :read_only { break }
      }
    }
  }
}

// ## What's proved
// The times here are the ones in README.md, and not the constants above.

spec fn Lookout.after(self, seen: Sight?, now: MonotonicTime) -> Lookout {
  var lookout = self
  lookout.record(seen, now)
  lookout
}

// Trouble is a look that fails, or a lock that was waited for and is still held two seconds later.
// No other look begins a pause, or changes when one ends.
pub proof fn trouble_is_noticed(lookout: Lookout, seen: Sight?, now: MonotonicTime) {
  spec is_trouble = if seen is some(sight) {
    lookout.pending is some((earlier, at))
      and now - at >= 2s
      and earlier.blocking.any(it => sight.open.has(it))
  } else {
    true
  }

  claim lookout.after(seen, now).outlook.troubled_at
    == if is_trouble { now } else { lookout.outlook.troubled_at }
}

// The checks stay paused for 45 seconds, and then the first look that finds nobody waiting ends
// that.
pub proof fn pause_lasts_45_seconds(lookout: Lookout, sight: Sight, now: MonotonicTime) {
  spec is_settled = now - lookout.outlook.troubled_at >= 45s
  claim if not is_settled { lookout.outlook.heard_until(now) is none }
  claim if is_settled and lookout.pending is none and sight.blocking.is_empty() {
    lookout.after(sight, now).outlook.heard_until(now) == sight.database_time
  }
}

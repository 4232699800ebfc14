// Notices trouble with the database, during which a task may be reporting without being heard.
//
// Each copy of the server takes a look twice a second. The deadline checks only go as far as the
// latest look, so they stop the moment that trouble begins, and not once it has been noticed.
// Nothing here goes by how hosts' requests fare, so no host can get the checks paused.
import logging
import tasks
import server/db { Db }

const look_interval = 500ms

// A look that takes longer than this has failed.
const patience = 2s

// How long the checks stay paused after trouble. A checkpoint may wait on a silent connection for
// all of its 30 seconds, here or on another copy, and then has to be sent again.
const settling_time = 45s

// What this copy knows of the database.
pub type Outlook {
  looked_at: MonotonicTime = MonotonicTime.distant_past(),  // the latest look that got through
  database_time: Moment = Moment.epoch(),                   // at that look
  troubled_at: MonotonicTime = MonotonicTime.distant_past(),
}

// Returns the time up to which hosts could be heard, by the database's clock, or none if the
// deadline checks are paused.
pub fn Outlook.heard_until(self, now: MonotonicTime) -> Moment? {
  if now - @troubled_at < settling_time or now - @looked_at > look_interval + patience {
    return none
  }

  @database_time
}

const looked = tasks.Notify.new()

// `seen` is none if the look failed.
fn Outlook.record(edit self, seen: Moment?, now: MonotonicTime) {
  if seen is some(database_time) {
    @looked_at = now
    @database_time = database_time
  } else {
    @troubled_at = now
  }
}

fn Outlook.current(self) -> Outlook { self }

pub locked port Lookout = Outlook { record, current }
default Lookout = Outlook {}

pub fn outlook() -> Outlook { Lookout.current() }

pub fn heard_until() -> Moment? { outlook().heard_until(Clock.monotonic()) }

// Returns false if the server is stopping.
pub fn wait_for_look() -> Bool { looked.wait() is :woke }

pub fn look() {
  seen = tasks.limit_waits(patience, () => db.one<Moment>("select clock_timestamp()")) catch _ {
    none
  }

  Lookout.record(seen, Clock.monotonic())
  looked.wake_all()
}

// This has a connection of its own, so that a queue for the others isn't taken for trouble.
pub fn keep_looking(database: db.Database) {
  with db.Pool = db.new_pool(), Db = database {
    var was_paused = false
    loop {
      look()
      is_paused = heard_until() is none
      if is_paused and not was_paused {
        logging.warn("deadline checks are paused, because of trouble with the database")
      } else if was_paused and not is_paused {
        logging.info("deadline checks have resumed")
      }

      was_paused = is_paused
      if tasks.sleep(look_interval) is not :woke { return }
    }
  }
}

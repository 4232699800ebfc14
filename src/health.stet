// Says whether this copy can use the database, so that a load balancer can send hosts elsewhere.
//
// A lock or a queue for connections doesn't count against it. Those would fail every copy alike.
import tasks
import server/db

type Health {
  // when it last failed to reach the database, unless it has recovered
  lost_at: MonotonicTime? = none,
}

const was_lost = tasks.Notify.new()

fn Health.is_good(self) -> Bool { @lost_at is none }

fn Health.lose(edit self, now: MonotonicTime) {
  @lost_at = now
  was_lost.wake_all()
}

fn Health.recover(edit self, tried_at: MonotonicTime) {
  if @lost_at is some(lost_at) and lost_at < tried_at { @lost_at = none }
}

pub locked port OfCopy = Health { is_good, lose, recover }
default OfCopy = Health {}

pub fn is_good() -> Bool { OfCopy.is_good() }

pub fn note_database_lost() { OfCopy.lose(Clock.monotonic()) }

// The requests' connections may still be silent once trouble.stet's is working again. So a copy is
// only healthy when a transaction has got through on those. Each try is long enough for the library
// to notice silent ones, and replace them.
pub fn keep_recovering() {
  while was_lost.wait_until(() => not is_good()) and tasks.sleep(500ms) is :woke {
    tried_at = Clock.monotonic()
    _ = tasks.limit_waits(15s, () => db.transaction(tx => tx.one<Int>("select 1"))) catch _ {
      continue
    }

    OfCopy.recover(tried_at)
  }
}
